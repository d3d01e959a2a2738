// A module as the page shows it.
import server/backend { Now, User }
import ./access
import ./activity { Window }
import ./holders { Holder, holder }
import ./state { Settings, State }

pub data Roster {
  key id: Text,
  settings: Settings,
  maintainers: List<Holder>,  // The longest serving comes first.
}

export query one(_user: User, now: Now, db: State, id: Text) -> Roster {
  settings = access.module(db, id).settings
  window = Window(settings, now)
  places = db.places.all().under(id).to_list()
  everyone = places.map((((_, person_id), place)) => holder(db, id, person_id, place, window))
  Roster { id, settings, maintainers: everyone.sorted_by(it => (it.since, it.name[..])) }
}
