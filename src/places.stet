// Appointing maintainers, and taking an appointment back.
import calls { Seen }
import time { Date }
import server/backend { Staff, Tx }
import ./access
import ./account { name_of }
import ./activity { Window }
import ./history
import ./holders { Seat }
import ./retirement
import ./state { Place, State }

// `since` is for someone who was already a maintainer before they were listed here.
export mutation appoint(
  _lead: Staff,
  edit db: State,
  edit tx: Tx,
  module_id: Text,
  person_id: Text,
  since: Date?,
) {
  module = access.open_module(db, module_id)
  name = access.person_name(db, person_id)
  if db.closed_accounts.has(person_id) { fail calls.invalid("{name}'s account is closed.") }

  match db.places.get((module_id, person_id))?.status {
    some(:emeritus(_)) =>
      fail calls.invalid("{name} is emeritus here, and can return by logging a new review.")
    some(_) => fail calls.invalid("{name} already maintains {module.settings.name}.")
    none => {}
  }

  today = time.date(tx.now)
  first_day = since else today
  if first_day > today {
    fail calls.invalid("Choose today or an earlier day.", field: "since")
  }

  db.places.insert((module_id, person_id), Place { since: first_day, seated_on: first_day })
  history.record(edit db, edit tx, module_id, :moved(person_id, :appointed))
  retirement.settle(edit db, edit tx, module_id)
}

// Takes back an appointment that was a mistake.
export mutation remove(_lead: Staff, edit db: State, edit tx: Tx, seen: Seen<Seat>) {
  Seat { module_id, person_id, .. } = seen.value
  settings = access.open_module(db, module_id).settings
  place = holders.place_as_seen(db, seen, Window(settings, tx.now))
  if place.status is :emeritus(_) { fail calls.invalid("An emeritus title can't be taken away.") }
  if not db.can_spare((module_id, person_id), settings.minimum) {
    fail calls.invalid(
      "That would leave {settings.name} below its minimum of {settings.minimum}. Appoint someone else first."
    )
  }

  db.places.remove((module_id, person_id))
  history.record(edit db, edit tx, module_id, :moved(person_id, :removed))
}
