// Trading an emeritus title back for the old place.
import calls
import time
import server/backend { Tx }
import ./access
import ./history
import ./settling
import ./state { Place, PlaceKey, Review, Reviews, State }

export mutation trade_back(edit db: State, edit tx: Tx, module_id: Text) {
  name = access.open_module(db, module_id).settings.name
  ids: PlaceKey = (module_id, tx.user_id)
  place = db.places.get(ids) else fail calls.forbidden("You aren't emeritus in {name}.")
  if place.status is not :emeritus(_) { fail calls.invalid("You already maintain {name}.") }
  review_id = new_review_id(db.reviews, ids, place)
    else fail calls.invalid("First log a review that you've done in {name} since you retired.")

  review = db.reviews.get(review_id) else panic("it was just found")
  db.reviews.put(review_id, Review { ..review, is_relied_on: true })
  db.places.put(ids, Place { since: place.since, seated_on: time.date(tx.now), step_down: none })
  history.record(edit db, edit tx, module_id, :moved(ids.1, :returned))
  settling.settle(edit db, edit tx, module_id)
}

pub spec fn earns_return(reviews: Reviews, id: Text, ids: PlaceKey, place: Place) -> Bool {
  place.status is :emeritus(retired_at)
    and reviews.row(id) is some(review)
    and review.module_id == ids.0
    and review.reviewer_id == ids.1
    and review.logged_at >= retired_at
    and review.done_on >= time.date(retired_at)
    and not (place.step_down?.last_review_id is some(last_id) and id <= last_id)
}

// Finds a review that lets an emeritus maintainer return.
pub fn new_review_id(reviews: Reviews, ids: PlaceKey, place: Place) -> Text? {
  claim (result is not none) == any id: Text { earns_return(reviews, id, ids, place) }
  claim if result is some(found) { earns_return(reviews, found, ids, place) }

  :emeritus(retired_at) = place.status else return none
  var theirs = reviews.all_with_key(it => it.place, ids).keys()
  if place.step_down?.last_review_id is some(last_id) { theirs.retain(id => id > last_id) }
  theirs.first_where(id => reviews.get(id) is some(review) and is_new(review, retired_at))
}

// Catching up on the log, with work from before the retirement, doesn't count.
fn is_new(review: Review, retired_at: Moment) -> Bool {
  review.logged_at >= retired_at and review.done_on >= time.date(retired_at)
}
