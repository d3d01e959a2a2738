// Changes to who maintains a module.
import calls { Seen }
import time { Date }
import server/backend { Staff, Tx }
import ./access
import ./account { name_of }
import ./holders { Seat }
import ./state { Place, State }

// `since` is for someone who was already a maintainer before they were listed here.
export mutation appoint(
  _lead: Staff,
  edit db: State,
  edit tx: Tx,
  module_id: Text,
  person_id: Text,
  since: Date?,
) {
  module = access.module(db, module_id)
  name = access.person_name(db, person_id)
  if db.places.has((module_id, person_id)) {
    fail calls.invalid("{name} already maintains {module.settings.name}.")
  }

  today = time.date(tx.now)
  first_day = since else today
  if first_day > today {
    fail calls.invalid("Choose today or an earlier day.", field: "since")
  }

  db.places.insert((module_id, person_id), Place { since: first_day })
}

// Takes back an appointment that was a mistake.
export mutation remove(_lead: Staff, edit db: State, seen: Seen<Seat>) {
  Seat { module_id, person_id, .. } = seen.value
  settings = access.module(db, module_id).settings
  _ = access.place(db, module_id, person_id)
  if db.maintainer_count(module_id) <= settings.minimum {
    fail calls.invalid(
      "That would leave {settings.name} below its minimum of {settings.minimum}. Appoint someone else first."
    )
  }

  db.places.remove((module_id, person_id))
}
