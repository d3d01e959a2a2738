// Someone's place in a module, as the page shows it.
import calls { Seen }
import time { Date }
import ./access
import ./account { name_of }
import ./activity { Window }
import ./returning { new_review_id }
import ./state { Place, State }
import ./stepping_down

// Someone who is `fading` is still active, but is in the last quarter of their window.
pub type Standing = retiring | idle | fading | active | may_return | emeritus

table in_words(standing: Standing) -> Str {
  :retiring                => "waiting to retire"
  :idle                    => "idle"
  :fading                  => "close to going idle"
  :active                  => "active"
  :may_return or :emeritus => "emeritus"
}

// A place as someone saw it when they made a decision about it.
pub data Seat { module_id: Text, person_id: Text, standing: Standing }

pub data Holder {
  seat: Seat,
  name: Text,
  is_account_closed: Bool,
  since: Date,
  retired_on: Date?,
  has_stepped_down: Bool,
  may_step_down: Bool,  // Its holder may, unless the module is archived.
  last_review: Date?,
  recent_reviews: Int,
  days_left: Int,
  weekly_reviews: List<Int>,
}

// What's shown agrees with the saved place, and with its holder's reviews in that very module.
pub spec fn Holder.is_true_to(self, db: State, window: Window) -> Bool {
  ids = (@seat.module_id, @seat.person_id)
  place = db.places.row(ids) else return false
  has_right_standing = match place.status {
    :serving if activity.has_gone_quiet(db.reviews, ids, place.seated_on, window) =>
      @seat.standing is :idle
    :serving => @seat.standing is :active | :fading
    :retiring(_) => @seat.standing is :retiring
    :emeritus(_) => {
      has_new_review = any id: Text { returning.earns_return(db.reviews, id, ids, place) }
      if has_new_review { @seat.standing is :may_return } else { @seat.standing is :emeritus }
    }
  }

  has_right_standing
    and @since == place.since
    and @is_account_closed == (db.closed_accounts.row(ids.1) is not none)
    and (@retired_on is none) == (place.status is not :emeritus(_))
    and @has_stepped_down == (place.step_down is not none)
    and @may_step_down == stepping_down.may_leave(place, window.today)
}

pub fn holder(db: State, module_id: Str, person_id: Str, place: Place, window: Window) -> Holder {
  claim result.seat.module_id == module_id and result.seat.person_id == person_id
  claim if db.places.row((module_id, person_id)) == place { result.is_true_to(db, window) }

  reviews = activity.reviews_by(db.reviews, module_id, person_id)
  last_review = activity.latest_day(reviews)
  days_left = activity.days_left(place, last_review, window)
  standing: Standing = match place.status {
    :retiring(_) => :retiring
    :emeritus(_) if new_review_id(db.reviews, (module_id, person_id), place) is none => :emeritus
    :emeritus(_) => :may_return
    :serving if activity.is_idle(db.reviews, module_id, person_id, place, window) => :idle
    :serving if days_left * 4 <= window.days => :fading
    :serving => :active
  }

  Holder {
    seat: Seat { module_id, person_id, standing },
    name: name_of(db, person_id),
    is_account_closed: db.closed_accounts.has(person_id),
    since: place.since,
    retired_on: if place.status is :emeritus(retired_at) { time.date(retired_at) } else { none },
    has_stepped_down: place.step_down is not none,
    may_step_down: stepping_down.is_allowed(place, window.today),
    last_review,
    recent_reviews: reviews.count(review => window.covers(review.done_on)),
    days_left,
    weekly_reviews: activity.weekly_counts(reviews, window),
  }
}

// Returns the place that a lead is deciding on, unless their screen was out of date.
pub fn place_as_seen(db: State, seen: Seen<Seat>, window: Window) -> Place {
  Seat { module_id, person_id, .. } = seen.value
  place = access.place(db, module_id, person_id)
  current = holder(db, module_id, person_id, place, window)
  news = "{current.name} is now {in_words(current.seat.standing)} in {db.module_name(module_id)}"
  seen.check_unchanged(current.seat, message: "Nothing was saved, since {news}.")
  place
}
