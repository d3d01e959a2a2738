// Every place in the project, in one table that shows who has gone idle where.
import avatar { Avatar }
import fields
import locale
import time { Date }
import extra/data_table { DataTable, FilterOption, column }
import ../../src/holders { Holder, Standing }
import ../../src/roster { Roster }
import ./activity_parts { WeeklyBars }
import ./layout { Shell }
import ./person_link { PersonLink }
import ./standings { ClosedMark, StandingBadge, counted_as, label_of }

data PlaceRow {
  holder: Holder,

  // What the columns are searched, sorted and filtered by.
  person: Text,
  module: Text,
  counted_as: Standing?,
  last_review: Date?,
  recent_reviews: Int,
}

PlaceRow is fields.Fields

fn row_for(module: Roster, holder: Holder) -> PlaceRow {
  PlaceRow {
    holder,
    person: holder.name,
    module: module.settings.name,
    counted_as: counted_as(holder),
    last_review: holder.last_review,
    recent_reviews: holder.recent_reviews,
  }
}

view MaintainersScreen() at "/maintainers" in Shell {
  live modules = await Server.roster.all()
  live rows = @modules.flat_map(
    module => (module.maintainers + module.emeriti).map(holder => row_for(module, holder))
  )
  live choices = Standing.all.map(it => FilterOption { value: it.name, label: label_of(it) })
  live columns = [
    column("person", "Person"),
    column("module", "Module", filter: true),
    column("counted_as", "Standing", options: @choices, cell_class: "card-top"),
    column("last_review", "Last review"),
    column("weeks", "Last 26 weeks", cell_class: "wide-only", has_data: false),
    column("recent_reviews", "Recent reviews"),
  ]
  live table = data_table.table(
    @rows,
    row => "{row.holder.seat.module_id} {row.holder.seat.person_id}",
    @columns,
    default_sort: "counted_as",
  )

  <title>"Maintainers · Emeritus"</title>
  <main class="flow">
    <header>
      <hgroup>
        <h1>"Maintainers"</h1>
        <p>
          "Someone can be active in one module and idle in another, so each of their places has a row."
        </p>
      </hgroup>
    </header>
    <DataTable table={@table} label="Maintainers" empty="Nobody has been appointed yet.">
      view cell(row, field) { <PlaceCell row={row} field={field}/> }
    </DataTable>
  </main>
}

view PlaceCell(row: PlaceRow, field: Str) {
  match field {
    "person" => <span class="with-avatar">
      <Avatar name={row.person}/><PersonLink id={row.holder.seat.person_id} name={row.person}/>
      if row.holder.is_account_closed { <small><ClosedMark/></small> }
    </span>
    "module" => <a class="module-name" href="/modules/{row.holder.seat.module_id}">{row.module}</a>
    "counted_as" => <StandingBadge holder={row.holder}/>
    "last_review" => if row.last_review is some(day) {
      {locale.date(day)}
    } else {
      <span class="muted">"None"</span>
    }
    "weeks" => <WeeklyBars counts={row.holder.weekly_reviews}/>
    else => "{row.recent_reviews}"
  }
}
