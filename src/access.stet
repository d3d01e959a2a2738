// Who may do what. Everyone who is signed in may read the whole roster, and an export that takes
// `Staff` is only for leads. Every other test of who the user is belongs here.
import server/backend { User }
import ./roles

pub fn is_lead(user: User) -> Bool { roles.with_rank(user.role) is :lead }
