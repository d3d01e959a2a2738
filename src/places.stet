// Appointing maintainers, and taking an appointment back.
import calls { Seen }
import time { Date }
import server/backend { Staff, Tx }
import ./access
import ./account { name_of }
import ./activity { Window }
import ./history
import ./holders { Seat }
import ./settling
import ./state { Place, PlaceKey, State }

// `since` is for someone who was already a maintainer before they were listed here.
export mutation appoint(
  _lead: Staff,
  edit db: State,
  edit tx: Tx,
  module_id: Text,
  person_id: Text,
  since: Date?,
) {
  module = access.open_module(db, module_id)
  name = access.person_name(db, person_id)
  if db.closed_accounts.has(person_id) { fail calls.invalid("{name}'s account is closed.") }

  match db.places.get((module_id, person_id))?.status {
    some(:emeritus(_)) =>
      fail calls.invalid("{name} is emeritus here, and can return by logging a new review.")
    some(_) => fail calls.invalid("{name} already maintains {module.settings.name}.")
    none => {}
  }

  today = time.date(tx.now)
  first_day = since else today
  if first_day > today {
    fail calls.invalid("Choose today or an earlier day.", field: "since")
  }

  db.places.insert((module_id, person_id), Place { since: first_day, seated_on: first_day })
  history.record(edit db, edit tx, module_id, :moved(person_id, :appointed))
  settling.settle(edit db, edit tx, module_id)
}

// Takes back an appointment that was a mistake. Only a fresh one may leave a vacancy.
export mutation remove(_lead: Staff, edit db: State, edit tx: Tx, seen: Seen<Seat>) {
  Seat { module_id, person_id, .. } = seen.value
  settings = access.open_module(db, module_id).settings
  place = holders.place_as_seen(db, seen, Window(settings, tx.now))
  if place.status is :emeritus(_) { fail calls.invalid("An emeritus title can't be taken away.") }

  ids: PlaceKey = (module_id, person_id)
  if not db.can_spare(ids, settings.minimum) and not is_fresh(db, ids, tx.now) {
    fail calls.invalid(
      "That would leave {settings.name} below its minimum of {settings.minimum}. Appoint someone else first."
    )
  }

  spec start = db
  db.places.remove(ids)
  history.record(edit db, edit tx, module_id, :moved(person_id, :removed))
  proof state.one_leaver_costs_one(start, db, ids)
}

// Today, and the six days before.
const fresh_days = 7

// Says whether an appointment was saved in the last week, and no retirement may have relied on it.
// This goes by the history, since a place's own dates can be set back.
pub fn is_fresh(db: State, ids: PlaceKey, now: Moment) -> Bool {
  claim result == any id: Text {
    db.history.row(id) is some(event)
      and event.module_id == ids.0
      and event.what == :moved(ids.1, :appointed)
      and time.date(event.at).day_number() >= time.date(now).day_number() - 6
      and has_no_emeritus_after(db, ids.0, id)
  }

  events = db.history.all_with_key(it => it.module, ids.0).to_list()
  last_title =
    events.find_last_where(((_, event)) => event.what is :moved(_, move) and move.makes_emeritus())
  first_later = if last_title is some(position) { position + 1 } else { 0 }
  prove every (id, _) in events[first_later..] { has_no_emeritus_after(db, ids.0, id) }
  events[first_later..].any(
    ((_, event)) => event.what == :moved(ids.1, :appointed)
      and time.date(now).day_number() - time.date(event.at).day_number() < fresh_days
  )
}

// Ids sort in the order of saving, even within one change. This has its own list of moves, so that
// it checks `makes_emeritus`.
spec fn has_no_emeritus_after(db: State, module_id: Text, event_id: Text) -> Bool {
  every id: Text {
    if id > event_id and db.history.row(id) is some(event) and event.module_id == module_id {
      event.what is not :moved(_, :retired | :relieved | :closed_out | :stepped_down)
    }
  }
}
