// Who may do what. Everyone who is signed in may read the whole roster, and an export that takes
// `Staff` is only for leads. Every other test of who the user is belongs here.
import calls
import server/backend { User }
import ./roles
import ./state { Module, State }

pub fn is_lead(user: User) -> Bool { roles.with_rank(user.role) is :lead }

pub fn module(db: State, id: Str) -> Module {
  db.modules.get(id) else fail calls.not_found("There's no such module.")
}
