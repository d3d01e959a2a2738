// What a place's standing reads as, which also depends on whether its holder's account is closed.
import ../../src/holders { Holder, Standing }

pub table label_of(standing: Standing) -> Str {
  :retiring   => "Waiting to retire"
  :idle       => "Idle"
  :fading     => "Going idle"
  :active     => "Active"
  :may_return => "Can return"
  :emeritus   => "Emeritus"
}

table tone_of(standing: Standing) -> Literal {
  :retiring                => "danger"
  :idle                    => "warning"
  :fading                  => "fading"
  :active                  => "success"
  :may_return or :emeritus => "primary"
}

// A closed account can't be active or return, whatever its reviews say, but it keeps its title.
pub fn counted_as(holder: Holder) -> Standing? {
  match holder.seat.standing {
    :active | :fading if holder.is_account_closed => none
    :may_return if holder.is_account_closed => :emeritus
    else => holder.seat.standing
  }
}

// Returns what to show in place of a standing that doesn't count, or none if it does.
fn stand_in_for(holder: Holder) -> Str? {
  if counted_as(holder) == holder.seat.standing { none } else { "Account closed" }
}

const closed_mark = "account closed"

pub view ClosedMark() { <span class="danger">{closed_mark}</span> }

// This is for where there's no room for a badge and a ClosedMark.
pub fn describe(holder: Holder) -> Text {
  if stand_in_for(holder) is some(words) { return words }
  label = label_of(holder.seat.standing)
  if holder.is_account_closed { "{label}, {closed_mark}" } else { label }
}

pub view StandingBadge(holder: Holder) {
  if stand_in_for(holder) is some(words) {
    <span class="badge standing">{words}</span>
    return
  }

  <span class="badge standing {tone_of(holder.seat.standing)}">
    if holder.seat.standing is :fading {
      "Idle in {holder.days_left.with_noun("day", "days")}"
    } else {
      {label_of(holder.seat.standing)}
    }
  </span>
}
