// Who has gone idle where.
import time { Date }
import ./state { Place, PlaceKey, Review, Reviews, Settings, State, WindowDays }

// The days that count as recent in a module, which end today.
pub data Window { today: Date, days: WindowDays }

pub fn Window.new(settings: Settings, now: Moment) -> Window {
  claim result.today == time.date(now) and result.days == settings.window_days

  Window { today: time.date(now), days: settings.window_days }
}

// A module's own window, which every claim about a screen goes by.
pub spec fn window_in(db: State, module_id: Text, now: Moment) -> Window? {
  module = try db.modules.row(module_id)
  Window { today: time.date(now), days: module.settings.window_days }
}

pub fn Window.age_of(self, day: Date) -> Int { Int(@today.day_number()) - day.day_number() }

pub fn Window.covers(self, day: Date) -> Bool {
  claim result == (day.day_number() > @today.day_number() - @days)

  @age_of(day) < @days
}

pub fn reviews_by(reviews: Reviews, module_id: Str, person_id: Str) -> List<Review> {
  reviews.all_with_key(it => it.place, (module_id, person_id)).values()
}

pub fn latest_day(reviews: [Review]) -> Date? {
  reviews.max_by(review => review.done_on.day_number())?.done_on
}

// Only a recent start, or their own recent review in this very module, keeps someone active.
pub spec fn has_gone_quiet(
  reviews: Reviews,
  ids: PlaceKey,
  seated_on: Date,
  window: Window,
) -> Bool {
  has_reviewed = any id: Text {
    reviews.row(id) is some(review)
      and review.module_id == ids.0
      and review.reviewer_id == ids.1
      and window.covers(review.done_on)
  }

  not (window.covers(seated_on) or has_reviewed)
}

pub fn is_idle(
  reviews: Reviews,
  module_id: Str,
  person_id: Str,
  place: Place,
  window: Window,
) -> Bool {
  claim result == has_gone_quiet(reviews, (module_id, person_id), place.seated_on, window)

  reviewed_on = latest_day(reviews_by(reviews, module_id, person_id))
  days_left(place, reviewed_on, window) <= 0
}

// Returns in how many days a maintainer goes idle, if they log nothing more.
pub fn days_left(place: Place, reviewed_on: Date?, window: Window) -> Int {
  window.days - min(window.age_of(place.seated_on), window.age_of(reviewed_on else place.seated_on))
}

const weeks_shown = 26

// Counts the reviews in each of the last half year's weeks. The last week ends today.
pub fn weekly_counts(reviews: [Review], window: Window) -> List<Int> {
  var counts = List.filled(weeks_shown, 0)
  for review in reviews {
    weeks_ago = window.age_of(review.done_on) / 7
    if 0 <= weeks_ago < weeks_shown { counts[weeks_shown - 1 - weeks_ago] += 1 }
  }

  counts
}
