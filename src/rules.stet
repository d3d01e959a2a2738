// The rules about places and invitations, which `State.rules` holds every change to. Each is given
// the saved data as it would be after the change, and most compare that with what it was before.
import time
import server/members { Members }
import ./activity { Window }
import ./places
import ./returning
import ./roles
import ./state { Place, PlaceKey, State }

// Only open accounts count, so losing a closed account's place costs a module nobody. A fresh
// appointment may be taken back whatever that leaves, but never retired.
pub fn keeps_minimums(before: State, after: State, now: Moment) -> Bool {
  after.places.all_changes(before.places, (ids, was, next) => {
    has_left = is_maintainer(was) and not is_maintainer(next)
    not has_left
      or after.closed_accounts.has(ids.1)
      or (after.modules.get(ids.0) is some(module)
        and after.open_count(ids.0) >= module.settings.minimum)
      or (next is none and places.is_fresh(before, ids, now))
  })
}

// `step_downs_are_chosen` covers the one exception, here and in `needs_no_lead`.
pub fn retires_only_the_idle(before: State, after: State, now: Moment) -> Bool {
  after.places.all_changes(before.places, (ids, was, next) => {
    place = next else return true
    if place.status is :serving { return true }
    was?.seated_on == place.seated_on
      and (place.step_down is not none or is_idle(after, ids, place, now))
  })
}

// A contributor's change can settle a retirement that a lead began, but can only begin their own.
pub fn needs_no_lead(before: State, after: State, now: Moment) -> Bool {
  after.places.all_changes(before.places, (ids, was, next) => {
    (some(old_place), some(place)) = (was, next) else return false
    match old_place.status {
      :serving => place.step_down is not none
      :retiring(_) => place.status is :emeritus(_)
        or place.step_down is not none
        or not is_idle(after, ids, place, now)
      :emeritus(_) => true  // `returns_are_earned` covers this.
    }
  })
}

// Only a place's holder marks it as stepped down from, and the mark lasts just until they return.
pub fn step_downs_are_chosen(before: State, after: State, user_id: Str, now: Moment) -> Bool {
  after.places.all_changes(before.places, (ids, was, next) => {
    place = next else return true
    old_place = was else return place.step_down is none
    if place.status is :serving {
      place.step_down is none and (old_place.step_down is none or not is_maintainer(was))
    } else if place.step_down == old_place.step_down {
      true
    } else {
      ids.1 == user_id
        and is_maintainer(was)
        and old_place.step_down is none
        and old_place.since.day_number() <= time.date(now).day_number() - 7
    }
  })
}

pub fn returns_are_earned(before: State, after: State, user_id: Str) -> Bool {
  after.places.all_changes(before.places, (ids, was, next) => {
    old_place = was else return true
    if old_place.status is not :emeritus(_) { return true }
    place = next else return false
    ids.1 == user_id
      and place.status is :serving
      and place.since == old_place.since
      and returning.new_review_id(before.reviews, ids, old_place) is not none
  })
}

// This makes the place that someone returns to the one that they were appointed to.
pub fn keeps_dates(before: State, after: State, now: Moment) -> Bool {
  after.places.all_changes(before.places, (_, was, next) => {
    place = next else return true
    old_place = was else return place.seated_on == place.since and place.since <= time.date(now)
    has_returned = old_place.status is :emeritus(_)
    place.since == old_place.since
      and place.seated_on == if has_returned { time.date(now) } else { old_place.seated_on }
  })
}

// These times decide which reviews are new, and who has waited longest.
pub fn dates_retirements(before: State, after: State, now: Moment) -> Bool {
  after.places.all_new_values(
    before.places,
    place => place.status,
    status => match status {
      :serving => true
      :retiring(at) | :emeritus(at) => at == now
    },
  )
}

pub fn waits_only_if_blocked(before: State, after: State) -> Bool {
  after.places.all_changes(before.places, (ids, _, _) => is_settled(after, ids.0))
    and after.modules.all_changes(before.modules, (id, _, _) => is_settled(after, id))
    and after.closed_accounts.all_changes(before.closed_accounts, (_, _, _) => {
      after.modules.all().keys().all(id => is_settled(after, id))
    })
}

pub fn spares_the_archived(before: State, after: State) -> Bool {
  after.places.all_changes(before.places, (ids, _, _) => is_open(after, ids.0))
    and after.reviews.all_new_values(before.reviews, it => it.module_id, id => is_open(after, id))
}

pub fn invited_leads_are_backed(after: State, accounts: Members) -> Bool {
  after.made_lead_by.all().to_list().all(((id, giver_id)) => {
    not roles.is_invited_lead(accounts.get(id))
      or (roles.is_lead(accounts.get(giver_id)) and not after.closed_accounts.has(giver_id))
  })
}

fn is_open(db: State, module_id: Str) -> Bool { db.modules.get(module_id)?.is_archived == false }

fn is_settled(db: State, module_id: Str) -> Bool {
  module = db.modules.get(module_id) else return false
  waiting = db.places.all_with_key(it => it.blocking_module, module_id).keys()
  module.is_archived or not waiting.any(ids => db.can_spare(ids, module.settings.minimum))
}

fn is_maintainer(place: Place?) -> Bool { place is some(held) and held.status is not :emeritus(_) }

fn is_idle(db: State, ids: PlaceKey, place: Place, now: Moment) -> Bool {
  module = db.modules.get(ids.0) else return false
  activity.is_idle(db.reviews, ids.0, ids.1, place, Window(module.settings, now))
}
