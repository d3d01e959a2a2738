// A module as the page shows it.
import time { Date }
import server/backend { User }
import ./access
import ./account { name_of }
import ./state { Settings, State }

// A place as someone saw it when they made a decision about it.
pub data Seat { module_id: Text, person_id: Text }

// Someone who has a place in a module.
pub data Holder { seat: Seat, name: Text, since: Date }

pub data Roster {
  key id: Text,
  settings: Settings,
  maintainers: List<Holder>,  // The longest serving comes first.
}

export query one(_user: User, db: State, id: Text) -> Roster {
  settings = access.module(db, id).settings
  holders = db.places.all().under(id).to_list().map((((_, person_id), place)) => Holder {
    seat: Seat { module_id: id, person_id },
    name: name_of(db, person_id),
    since: place.since,
  })

  Roster { id, settings, maintainers: holders.sorted_by(it => (it.since, it.name[..])) }
}
