// Every place in the project, in one table that shows who has gone idle where.
import avatar { Avatar }
import fields
import locale
import time { Date }
import extra/data_table { DataTable, FilterOption, column }
import ../../src/holders { Holder, Standing }
import ../../src/roster { Roster }
import ./activity_parts { ClosedMark, StandingBadge, WeeklyBars, label_of }
import ./layout { Shell }
import ./person_link { PersonLink }

data PlaceRow {
  person_id: Text,
  person: Text,
  module_id: Text,
  module: Text,
  is_account_closed: Bool,
  badge: Standing,
  // What the filter counts it as. A closed account is never counted as active or able to return.
  standing: Standing?,
  days_left: Int,
  last_review: Date?,
  recent_reviews: Int,
  weekly_reviews: List<Int>,
}

PlaceRow is fields.Fields

fn row_for(module: Roster, holder: Holder) -> PlaceRow {
  PlaceRow {
    person_id: holder.seat.person_id,
    person: holder.name,
    module_id: module.id,
    module: module.settings.name,
    is_account_closed: holder.is_account_closed,
    badge: holder.seat.standing,
    standing: match holder.seat.standing {
      :active | :fading if holder.is_account_closed => none
      :may_return if holder.is_account_closed => :emeritus
      else => holder.seat.standing
    },
    days_left: holder.days_left,
    last_review: holder.last_review,
    recent_reviews: holder.recent_reviews,
    weekly_reviews: holder.weekly_reviews,
  }
}

view MaintainersScreen() at "/maintainers" in Shell {
  live modules = await Server.roster.all()
  live rows = @modules.flat_map(
    module => (module.maintainers + module.emeriti).map(holder => row_for(module, holder))
  )
  live standings = Standing.all.map(it => FilterOption { value: it.name, label: label_of(it) })
  live columns = [
    column("person", "Person"),
    column("module", "Module", filter: true),
    column("standing", "Standing", options: @standings, cell_class: "card-top"),
    column("last_review", "Last review"),
    column("weeks", "Last 26 weeks", cell_class: "wide-only", has_data: false),
    column("recent_reviews", "Recent reviews"),
  ]
  live table = data_table.table(
    @rows,
    row => "{row.module_id} {row.person_id}",
    @columns,
    default_sort: "standing",
  )

  <title>"Maintainers · Emeritus"</title>
  <main class="flow">
    <header>
      <hgroup>
        <h1>"Maintainers"</h1>
        <p>
          "Someone can be active in one module and idle in another, so each of their places has a row."
        </p>
      </hgroup>
    </header>
    <DataTable table={@table} label="Maintainers" empty="Nobody has been appointed yet.">
      view cell(row, field) { <PlaceCell row={row} field={field}/> }
    </DataTable>
  </main>
}

view PlaceCell(row: PlaceRow, field: Str) {
  match field {
    "person" => <span class="with-avatar">
      <Avatar name={row.person}/><PersonLink id={row.person_id} name={row.person}/>
      if row.is_account_closed { <small><ClosedMark/></small> }
    </span>
    "module" => <a class="module-name" href="/modules/{row.module_id}">{row.module}</a>
    "standing" => <StandingBadge
      standing={row.badge}
      is_account_closed={row.is_account_closed}
      days_left={row.days_left}
    />
    "last_review" => if row.last_review is some(day) {
      {locale.date(day)}
    } else {
      <span class="muted">"None"</span>
    }
    "weeks" => <WeeklyBars counts={row.weekly_reviews}/>
    else => "{row.recent_reviews}"
  }
}
