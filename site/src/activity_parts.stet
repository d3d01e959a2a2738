// Small views that say how active someone is.
import locale
import time { Date }
import ../../src/holders { Holder, Standing }

pub table label_of(standing: Standing) -> Str {
  :retiring   => "Waiting to retire"
  :idle       => "Idle"
  :fading     => "Going idle"
  :active     => "Active"
  :may_return => "Can return"
  :emeritus   => "Emeritus"
}

table tone_of(standing: Standing) -> Literal {
  :retiring                => "danger"
  :idle                    => "warning"
  :fading                  => "fading"
  :active                  => "success"
  :may_return or :emeritus => "primary"
}

// A closed account can't be active or return, whatever its reviews say.
pub fn shows_as_closed(standing: Standing, is_account_closed: Bool) -> Bool {
  is_account_closed and standing is :active | :fading | :may_return
}

pub view StandingBadge(standing: Standing, is_account_closed: Bool, days_left: Int = 0) {
  if shows_as_closed(standing, is_account_closed) {
    <span class="badge standing">"Account closed"</span>
    return
  }

  <span class="badge standing {tone_of(standing)}">
    if standing is :fading {
      "Idle in {days_left.with_noun("day", "days")}"
    } else {
      {label_of(standing)}
    }
  </span>
}

fn month_of(day: Date) -> Text { "{locale.date(day, :short_month)} {day.year}" }

pub view Service(holder: Holder) {
  if holder.retired_on is some(retired_on) {
    "Served {month_of(holder.since)} to {month_of(retired_on)}"
  } else {
    <LastReview day={holder.last_review}/>
    " · since {month_of(holder.since)}"
  }
  if holder.is_account_closed { " · " <ClosedMark/> }
}

pub view ClosedMark() { <span class="danger">"account closed"</span> }

pub view ActivityColumns(holder: Holder) {
  <WeeklyBars counts={holder.weekly_reviews}/>
  <RecentCount count={holder.recent_reviews}/>
  <span class="standing-column">
    <StandingBadge
      standing={holder.seat.standing}
      is_account_closed={holder.is_account_closed}
      days_left={holder.days_left}
    />
  </span>
}

pub view LastReview(day: Date?) {
  if day is some(reviewed_on) {
    "Last review {locale.date(reviewed_on)}"
  } else {
    "No reviews logged"
  }
}

// Every row has the same scale, so that people can be compared at a glance.
const tallest_week = 4

// A bar for each week, with the latest on the right.
pub view WeeklyBars(counts: [Int]) {
  live label = "{counts.sum().with_noun("review", "reviews")} in the last {counts.size} weeks"

  <span class="weeks wide-only" role="img" aria-label={@label} data-tip={@label}>
    for week, count in counts key week { <span class="week-{min(count, tallest_week)}"></span> }
  </span>
}

pub view RecentCount(count: Int) {
  <span class="recent"><b>"{count}"</b>" recent"</span>
}
