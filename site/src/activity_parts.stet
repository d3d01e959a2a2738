// Small views that say how active someone is.
import locale
import time { Date }
import ../../src/holders { Holder }
import ./standings { ClosedMark, StandingBadge }

fn month_of(day: Date) -> Text { "{locale.date(day, :short_month)} {day.year}" }

pub view Service(holder: Holder) {
  if holder.retired_on is some(retired_on) {
    "Served {month_of(holder.since)} to {month_of(retired_on)}"
  } else {
    <LastReview day={holder.last_review}/>
    " · since {month_of(holder.since)}"
  }
  if holder.is_account_closed { " · " <ClosedMark/> }
}

pub view ActivityColumns(holder: Holder) {
  <WeeklyBars counts={holder.weekly_reviews}/>
  <RecentCount count={holder.recent_reviews}/>
  <span class="standing-column"><StandingBadge holder={holder}/></span>
}

pub view LastReview(day: Date?) {
  if day is some(reviewed_on) {
    "Last review {locale.date(reviewed_on)}"
  } else {
    "No reviews logged"
  }
}

// Every row has the same scale, so that people can be compared at a glance.
const tallest_week = 4

// A bar for each week, with the latest on the right.
pub view WeeklyBars(counts: [Int]) {
  live label = "{counts.sum().with_noun("review", "reviews")} in the last {counts.size} weeks"

  <span class="weeks wide-only" role="img" aria-label={@label} data-tip={@label}>
    for week, count in counts key week { <span class="week-{min(count, tallest_week)}"></span> }
  </span>
}

pub view RecentCount(count: Int) {
  <span class="recent"><b>"{count}"</b>" recent"</span>
}
