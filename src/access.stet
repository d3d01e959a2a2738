// Who may do what. Everyone who is signed in may read the whole roster, and an export that takes
// `Staff` is only for leads. Every other test of who the user is belongs here.
import calls
import server/backend { User }
import ./roles
import ./state { Module, Place, Review, State, UserName }

pub fn is_lead(user: User) -> Bool { roles.with_rank(user.role) is :lead }

pub fn module(db: State, id: Str) -> Module {
  db.modules.get(id) else fail calls.not_found("There's no such module.")
}

// Returns a module that may still be changed.
pub fn open_module(db: State, id: Str) -> Module {
  found = module(db, id)
  if found.is_archived {
    fail calls.invalid("{found.settings.name} has been archived.")
  }

  found
}

pub fn person_name(db: State, id: Str) -> UserName {
  db.names.get(id) else fail calls.not_found("There's no such person.")
}

pub fn place(db: State, module_id: Str, person_id: Str) -> Place {
  db.places.get((module_id, person_id))
    else fail calls.not_found("They no longer have a place in that module.")
}

// Returns why the user may not delete this review, or none if they may. The log asks this too, so
// the page offers only what the server would allow.
pub fn deletion_refusal(user: User, review: Review) -> Str? {
  if is_lead(user) { return none }
  if review.reviewer_id != user.id { return "That's someone else's review." }
  if review.is_relied_on {
    return "Your place rests on that review, so only a lead can delete it."
  }

  none
}

pub fn check_may_delete(db: State, user: User, review_id: Str) {
  review =
    db.reviews.get(review_id) else fail calls.not_found("That review has already been deleted.")
  if deletion_refusal(user, review) is some(reason) { fail calls.forbidden(reason) }
}
