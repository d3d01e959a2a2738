// What saving a file of reviews would do.
import fields
import extra/data_table { Query, column }
import ../../src/imports { ModuleCount, Preview }
import ../../src/judging { BadRow, Skip, SkipReason }

pub view PreviewDetails(preview: Preview) {
  counts = preview.counts

  <dl class="stats">
    <div><dt>"New"</dt><dd>{counts.new.with_commas()}</dd></div>
    <div><dt>"Repeats"</dt><dd>{counts.repeats.with_commas()}</dd></div>
    <div>
      <dt>"Skipped"</dt><dd class.warning={counts.skipped > 0}>{counts.skipped.with_commas()}</dd>
    </div>
    <div><dt>"Bad"</dt><dd class.danger={counts.bad > 0}>{counts.bad.with_commas()}</dd></div>
  </dl>
  if counts.bad > 0 { <BadRows first={preview.first_bad} total={counts.bad}/> }
  <div class="columns">
    if counts.new > 0 { <NewRows modules={preview.new_by_module}/> }
    if counts.skipped > 0 { <SkippedRows skips={preview.skips}/> }
  </div>
}

view BadRows(first: [BadRow], total: Int) {
  <div class="bad-rows stack">
    <p class="alert danger" role="alert">
      "One bad row stops the whole import. Mend the file, and preview it again."
      if total > first.size {
        " These are the first {first.size} of {total.with_commas()}."
      }
    </p>
    <ul>
      for row in first { <li><b>"Line {row.line}:"</b>" {row.reason}"</li> }
    </ul>
  </div>
}

// A table that fits on its first page needs no footer.
const one_page = Query {}.page_size

view NewRows(modules: List<ModuleCount>) {
  live columns = [column("module", "Module"), column("rows", "New rows")]
  live table = data_table.table(modules, it => it.module, @columns)

  <div class="new-rows stack">
    <h3>"New reviews"</h3>
    <data_table.Table table={@table} label="New reviews" cards={false}/>
    if modules.size > one_page { <data_table.Footer table={@table}/> }
  </div>
}

table in_words(reason: SkipReason) -> Str {
  :unknown_reviewer => "No account has this address"
  :closed_reviewer  => "This account is closed"
  :unknown_module   => "No module has this name"
  :archived_module  => "This module is archived"
}

data SkipRow { name: Text, reason: Text, rows: Int }

SkipRow is fields.Fields

view SkippedRows(skips: [Skip]) {
  live rows = skips.map(skip => SkipRow {
    name: if skip.name.is_empty() { "(blank)" } else { skip.name },
    reason: in_words(skip.reason),
    rows: skip.rows,
  })

  live columns = [
    column("name", "Reviewer or module", cell_class: "wrap"),
    column("reason", "Why", cell_class: "wrap"),
    column("rows", "Rows"),
  ]
  live table = data_table.table(@rows, it => "{it.reason} {it.name}", @columns)

  <div class="skipped-rows stack">
    <h3>"Skipped"</h3>
    <data_table.Table table={@table} label="Skipped" cards={false}/>
    if skips.size > one_page { <data_table.Footer table={@table}/> }
  </div>
}
