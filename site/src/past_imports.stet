// The imports that leads have saved, each of which can be undone.
import locale
import extra/data_table { column }
import widgets/dialog
import widgets/toasts
import ../../src/imports { PastImport }

pub view PastImports(past: List<PastImport>) {
  live columns = [
    column("at", "When", sortable: false),
    column("lead", "Imported by", sortable: false),
    column("remaining", "Reviews left", sortable: false),
    data_table.actions_column("Actions", width: 88),
  ]
  live table = data_table.table(past, it => it.id, @columns)

  <section class="past-imports">
    <h2>"Past imports"</h2>
    <data_table.Table table={@table} label="Past imports" empty="Nothing has been imported yet.">
      view cell(record, field) {
        match field {
          "at" => "{locale.date_time(record.at)}"
          "lead" => "{record.lead}"
          "remaining" => "{record.remaining.with_commas()} of {record.added.with_commas()}"
          else => if record.is_undone {
            <span class="badge">"Undone"</span>
          } else {
            <UndoButton record={record}/>
          }
        }
      }
    </data_table.Table>
    <data_table.Footer table={@table}/>
  </section>
}

view UndoButton(record: PastImport) {
  live label = "Undo {record.lead}'s import of {locale.date_time(record.at)}"

  action undo() {
    skip if running

    reviews = record.remaining.with_noun("remaining review", "remaining reviews")
    detail = "This deletes its {reviews}. It reverses no return, and restarts no retirement."
    if await dialog.confirm(
      "{@label}?",
      detail: detail,
      accept: "Undo the import",
      is_destructive: true,
    ) {
      await Server.imports.undo(record.id)
      toasts.show("The import is undone.", kind: :success)
    }
  }

  <button class="small" aria-label={@label} on.click={undo()}>"Undo"</button>
}
