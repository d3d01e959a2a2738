// A module as the page shows it.
import server/backend { User }
import ./access
import ./state { Settings, State }

pub data Roster { key id: Text, settings: Settings }

export query one(_user: User, db: State, id: Text) -> Roster {
  Roster { id, settings: access.module(db, id).settings }
}
