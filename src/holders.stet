// Someone's place in a module, as the page shows it.
import time { Date }
import ./account { name_of }
import ./activity { Window }
import ./state { Place, State }

// Someone who is `fading` is still active, but is in the last quarter of their window.
pub type Standing = idle | fading | active

// A place as someone saw it when they made a decision about it.
pub data Seat { module_id: Text, person_id: Text, standing: Standing }

pub data Holder {
  seat: Seat,
  name: Text,
  since: Date,
  last_review: Date?,
  recent_reviews: Int,
  days_left: Int,
  weekly_reviews: List<Int>,
}

pub fn holder(db: State, module_id: Str, person_id: Str, place: Place, window: Window) -> Holder {
  reviews = activity.reviews_by(db.reviews, module_id, person_id)
  last_review = activity.latest_day(reviews)
  days_left = activity.days_left(place, last_review, window)
  standing: Standing = if activity.is_idle(db, module_id, person_id, place, window) {
    :idle
  } else if days_left * 4 <= window.days {
    :fading
  } else {
    :active
  }

  Holder {
    seat: Seat { module_id, person_id, standing },
    name: name_of(db, person_id),
    since: place.since,
    last_review,
    recent_reviews: reviews.count(review => window.covers(review.done_on)),
    days_left,
    weekly_reviews: activity.weekly_counts(reviews, window),
  }
}
