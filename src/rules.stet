// The rules that `State.rules` holds every change to, in the order of its list. Each is given the
// saved data as it was before the change, and as it would be after it. Each is checked at every
// save, and `proved require` has it proved for every change too.
//
// Some read like the code that they check. They're kept apart from it, so that one slip can't
// change both.
import time
import server/saved_state { Tx }
import ./activity { Window }
import ./places
import ./returning
import ./roles { Role }
import ./state { Import, Place, PlaceKey, Review, State }

// Accounts

pub fn only_a_lead_names_others(before: State, after: State, edit tx: Tx) {
  is_own_name = after.names.all_changes(before.names, (person_id, _, _) => person_id == tx.user_id)
  is_kept = tx.keeps_rule("only a lead sets someone else's name", is_by_lead(tx) or is_own_name)
  proved require is_kept
}

pub fn nobody_takes_anothers_name(before: State, after: State, edit tx: Tx) {
  are_distinct = after.names.all_changes(before.names, (person_id, _, next) => {
    name = next else return true
    not after.is_anothers_name(person_id, name)
  })

  is_kept = tx.keeps_rule("nobody takes a name that someone else goes by", are_distinct)
  proved require is_kept
}

pub fn only_a_lead_closes_accounts(before: State, after: State, edit tx: Tx) {
  is_allowed = is_by_lead(tx) or has_same_closures(before, after)
  is_kept = tx.keeps_rule("only a lead closes or reopens an account", is_allowed)
  proved require is_kept
}

// Whoever gives an invitation a lead's role is recorded, and has to remain a lead whose account is
// open. This is the one rule that isn't proved.
pub fn invited_leads_are_backed(before: State, after: State, edit tx: Tx) {
  new_roles = tx.members.new_roles()
  are_credited = new_roles.all(
    it => not roles.is_invited_lead(tx.members.get(it.id))
      or after.made_lead_by.get(it.id) == tx.user_id
  )
  are_backed = (new_roles.is_empty() and has_same_closures(before, after))
    or after.made_lead_by.all().to_list().all(((id, giver_id)) => {
      not roles.is_invited_lead(tx.members.get(id))
        or (roles.is_lead(tx.members.get(giver_id)) and not after.closed_accounts.has(giver_id))
    })

  tx.guard_rule("an invited lead's role comes from a current lead", are_credited and are_backed)
}

// Places

// Only open accounts count, so losing a closed account's place costs a module nobody. A fresh
// appointment may be taken back whatever that leaves, but never retired.
pub fn nobody_leaves_a_module_short(before: State, after: State, edit tx: Tx) {
  are_spared = after.places.all_changes(before.places, (ids, was, next) => {
    has_left = is_maintainer(was) and not is_maintainer(next)
    not has_left
      or after.closed_accounts.has(ids.1)
      or (after.modules.get(ids.0) is some(module)
        and after.open_count(ids.0) >= module.settings.minimum)
      or (next is none and places.is_fresh(before, ids, tx.now))
  })

  is_kept = tx.keeps_rule("nobody leaves a module below its minimum", are_spared)
  proved require is_kept
}

// `step_downs_are_chosen` covers the one exception, here and in the next rule.
pub fn only_the_idle_are_retired(before: State, after: State, edit tx: Tx) {
  are_idle = after.places.all_changes(before.places, (ids, was, next) => {
    place = next else return true
    if place.status is :serving { return true }
    was?.seated_on == place.seated_on
      and (place.step_down is not none or is_idle(after, ids, place, tx.now))
  })

  is_kept = tx.keeps_rule("only an idle maintainer is retired", are_idle)
  proved require is_kept
}

// A contributor's change can settle a retirement that a lead began, but can only begin their own.
pub fn only_a_lead_decides_places(before: State, after: State, edit tx: Tx) {
  is_allowed = is_by_lead(tx) or after.places.all_changes(before.places, (ids, was, next) => {
    (some(old_place), some(place)) = (was, next) else return false
    match old_place.status {
      :serving => place.step_down is not none
      :retiring(_) => place.status is :emeritus(_)
        or place.step_down is not none
        or not is_idle(after, ids, place, tx.now)
      :emeritus(_) => true  // `returns_are_earned` covers this.
    }
  })

  is_kept = tx.keeps_rule("only a lead appoints, removes or retires", is_allowed)
  proved require is_kept
}

// Only a place's holder marks it as stepped down from, and the mark lasts just until they return.
pub fn step_downs_are_chosen(before: State, after: State, edit tx: Tx) {
  are_chosen = after.places.all_changes(before.places, (ids, was, next) => {
    place = next else return true
    old_place = was else return place.step_down is none
    if place.status is :serving {
      place.step_down is none and (old_place.step_down is none or not is_maintainer(was))
    } else if place.step_down == old_place.step_down {
      true
    } else {
      ids.1 == tx.user_id
        and is_maintainer(was)
        and old_place.step_down is none
        and old_place.since.day_number() <= time.date(tx.now).day_number() - 7
    }
  })

  is_kept = tx.keeps_rule("only its holder steps down from a place, after a week", are_chosen)
  proved require is_kept
}

pub fn returns_are_earned(before: State, after: State, edit tx: Tx) {
  are_earned = after.places.all_changes(before.places, (ids, was, next) => {
    old_place = was else return true
    if old_place.status is not :emeritus(_) { return true }
    place = next else return false
    ids.1 == tx.user_id
      and place.status is :serving
      and place.since == old_place.since
      and returning.new_review_id(before.reviews, ids, old_place) is not none
  })

  is_kept = tx.keeps_rule("only its holder trades a title back, for a new review", are_earned)
  proved require is_kept
}

// This makes the place that someone returns to the one that they were appointed to.
pub fn places_keep_their_dates(before: State, after: State, edit tx: Tx) {
  today = time.date(tx.now)
  are_same = after.places.all_changes(before.places, (_, was, next) => {
    place = next else return true
    old_place = was else return place.seated_on == place.since and place.since <= today
    has_returned = old_place.status is :emeritus(_)
    place.since == old_place.since
      and place.seated_on == if has_returned { today } else { old_place.seated_on }
  })

  is_kept = tx.keeps_rule("a place keeps its dates, until a return renews its window", are_same)
  proved require is_kept
}

// These times decide which reviews are new, and who has waited longest.
pub fn retirements_are_dated(before: State, after: State, edit tx: Tx) {
  are_dated = after.places.all_new_values(
    before.places,
    place => place.status,
    status => match status {
      :serving => true
      :retiring(at) | :emeritus(at) => at == tx.now
    },
  )

  is_kept = tx.keeps_rule("a retirement has the time that it's saved", are_dated)
  proved require is_kept
}

// This is proved as `State.is_valid`, since it rests on rows that a change leaves alone.
pub fn retirements_wait_only_if_blocked(before: State, after: State, edit tx: Tx) {
  are_settled = after.places.all_changes(before.places, (ids, _, _) => is_settled(after, ids.0))
    and after.modules.all_changes(before.modules, (id, _, _) => is_settled(after, id))
    and after.closed_accounts.all_changes(before.closed_accounts, (_, _, _) => {
      after.modules.all().keys().all(id => is_settled(after, id))
    })

  tx.guard_rule("a retirement waits only while it's blocked", are_settled)
}

// Modules

pub fn only_a_lead_changes_modules(before: State, after: State, edit tx: Tx) {
  are_same = after.modules.all_changes(before.modules, (_, _, _) => false)
  is_kept = tx.keeps_rule("only a lead changes a module", is_by_lead(tx) or are_same)
  proved require is_kept
}

pub fn archived_rosters_stay(before: State, after: State, edit tx: Tx) {
  are_open = after.places.all_changes(before.places, (ids, _, _) => is_open(after, ids.0))
    and after.reviews.all_new_values(before.reviews, it => it.module_id, id => is_open(after, id))
  is_kept = tx.keeps_rule("an archived module's roster stays as it is", are_open)
  proved require is_kept
}

pub fn history_is_never_rewritten(before: State, after: State, edit tx: Tx) {
  is_intact = after.history.all_old_rows(before.history, _ => false)
  is_kept = tx.keeps_rule("the history is never rewritten", is_intact)
  proved require is_kept
}

// Reviews

pub fn reviews_are_honest(before: State, after: State, edit tx: Tx) {
  are_honest = after.reviews.all_new_values(
    before.reviews,
    review => (review.reviewer_id, review.done_on, review.import_id),
    ((reviewer_id, done_on, import_id)) => done_on <= time.date(tx.now) and match import_id {
      some(id) => after.imports.has(id) and not before.imports.has(id)
      none => reviewer_id == tx.user_id
    },
  )

  is_kept = tx.keeps_rule(
    "nobody logs a review ahead of time, or for someone else but by an import",
    are_honest,
  )
  proved require is_kept
}

pub fn reviews_stay_as_logged(before: State, after: State, edit tx: Tx) {
  are_as_logged = after.reviews.all_changes(before.reviews, (_, was, next) => match (was, next) {
    (none, some(review)) => review.logged_at == tx.now
    (some(old_review), some(review)) => review == Review { ..old_review, is_relied_on: true }
    (_, none) => true
  })

  is_kept = tx.keeps_rule("a review stays as it was logged, and says when that was", are_as_logged)
  proved require is_kept
}

pub fn only_a_lead_deletes_evidence(before: State, after: State, edit tx: Tx) {
  is_allowed = is_by_lead(tx)
    or after.reviews.all_old_rows(
      before.reviews,
      review => review.reviewer_id == tx.user_id and not review.is_relied_on,
    )

  is_kept =
    tx.keeps_rule("only a lead deletes another's review, or one that's relied on", is_allowed)
  proved require is_kept
}

// Imports

pub fn imports_are_signed(before: State, after: State, edit tx: Tx) {
  are_signed = after.imports.all_changes(
    before.imports,
    (_, was, next) => is_by_lead(tx) and match (was, next) {
      (none, some(record)) => record.lead_id == tx.user_id and record.at == tx.now
      (some(old_record), some(record)) => record == Import { ..old_record, is_undone: true }
      (_, none) => false
    },
  )

  is_kept = tx.keeps_rule("only a lead imports, and an import always says who and when", are_signed)
  proved require is_kept
}

pub fn undos_are_exact(before: State, after: State, edit tx: Tx) {
  are_exact = after.imports.all_changes(before.imports, (id, _, next) => {
    if next?.is_undone != true { return true }
    after.reviews.all_with_key(it => it.import_id, id).keys().is_empty()
      and after.reviews.all_old_rows(before.reviews, review => review.import_id == id)
  })

  is_kept = tx.keeps_rule("an undo deletes all of its import's reviews, and no others", are_exact)
  proved require is_kept
}

// What the rules ask

fn is_by_lead(tx: Tx) -> Bool { tx.role >= Role.lead.rank() }

fn has_same_closures(before: State, after: State) -> Bool {
  after.closed_accounts.all_changes(before.closed_accounts, (_, _, _) => false)
}

fn is_open(db: State, module_id: Str) -> Bool { db.modules.get(module_id)?.is_archived == false }

fn is_settled(db: State, module_id: Str) -> Bool {
  module = db.modules.get(module_id) else return false
  waiting = db.places.all_with_key(it => it.blocking_module, module_id).keys()
  module.is_archived or not waiting.any(ids => db.can_spare(ids, module.settings.minimum))
}

fn is_maintainer(place: Place?) -> Bool { place is some(held) and held.status is not :emeritus(_) }

fn is_idle(db: State, ids: PlaceKey, place: Place, now: Moment) -> Bool {
  module = db.modules.get(ids.0) else return false
  activity.is_idle(db.reviews, ids.0, ids.1, place, Window(module.settings, now))
}
