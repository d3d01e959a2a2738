// Moving idle maintainers to emeritus status. A retirement that would leave its module short is
// saved as waiting, and shows as a vacancy until `settle` can let it through.
import calls { Seen }
import server/backend { Now, Staff, Tx }
import ./access
import ./account { name_of }
import ./activity { Window }
import ./history
import ./holders { Seat }
import ./state { Minimum, Move, Place, PlaceKey, Review, State }

pub type Outcome = retired | blocked

export mutation retire(_lead: Staff, edit db: State, edit tx: Tx, seen: Seen<Seat>) -> Outcome {
  Seat { module_id, person_id, .. } = seen.value
  settings = access.open_module(db, module_id).settings
  window = Window(settings, tx.now)
  place = holders.place_as_seen(db, seen, window)
  name = name_of(db, person_id)
  if place.status is not :serving {
    fail calls.invalid("{name}'s retirement has already been saved.")
  }

  if not activity.is_idle(db.reviews, module_id, person_id, place, window) {
    fail calls.invalid(
      "{name} is active in {settings.name}, and only an idle maintainer can be retired."
    )
  }

  if db.can_spare((module_id, person_id), settings.minimum) {
    spec start = db
    db.places.put((module_id, person_id), Place { ..place, status: :emeritus(tx.now) })
    history.record(edit db, edit tx, module_id, :moved(person_id, :retired))
    proof state.one_leaver_costs_one(start, db, (module_id, person_id))
    :retired
  } else {
    db.places.put((module_id, person_id), Place { ..place, status: :retiring(tx.now) })
    history.record(edit db, edit tx, module_id, :moved(person_id, :blocked))
    :blocked
  }
}

export mutation call_off(_lead: Staff, edit db: State, edit tx: Tx, seen: Seen<Seat>) {
  Seat { module_id, person_id, .. } = seen.value
  settings = access.open_module(db, module_id).settings
  place = holders.place_as_seen(db, seen, Window(settings, tx.now))
  if place.status is not :retiring(_) {
    fail calls.invalid("{name_of(db, person_id)} isn't waiting to retire.")
  }

  if place.step_down is not none {
    fail calls.invalid("{name_of(db, person_id)} chose to step down, so that can't be called off.")
  }

  db.places.put((module_id, person_id), Place { ..place, status: :serving })
  history.record(edit db, edit tx, module_id, :moved(person_id, :called_off))
}

// Says whether its reviewer waits to be retired from its module for being idle, and it's recent
// enough to keep them on.
pub fn is_called_off_by(db: State, review: Review, now: Moment) -> Bool {
  db.places.get((review.module_id, review.reviewer_id)) is some(place)
    and place.status is :retiring(_)
    and place.step_down is none
    and db.modules.get(review.module_id) is some(module)
    and Window(module.settings, now).covers(review.done_on)
}

// Says whether closing its holder's account would make this place emeritus at once.
pub spec fn ends_on_closing(db: State, ids: PlaceKey, now: Moment) -> Bool {
  module = db.modules.row(ids.0) else return false
  place = db.places.row(ids) else return false
  not module.is_archived
    and place.status is :retiring(_)
    and (place.step_down is not none
      or activity.has_gone_quiet(db.reviews, ids, place.seated_on, Window(module.settings, now)))
}

// Names the modules where that's so, for the question that a lead is asked first.
export query on_closing(_lead: Staff, now: Now, db: State, person_id: Text) -> List<Text> {
  claim succeeds and every id: Text {
    if ends_on_closing(db, (id, person_id), now) and db.modules.row(id) is some(module) {
      result.has(module.settings.name)
    }
  }

  claim succeeds and every name in result {
    any id: Text {
      ends_on_closing(db, (id, person_id), now) and db.modules.row(id)?.settings.name == name
    }
  }

  var names = List<Text>()
  for (id, module) in db.modules.all_by(it => it.name).to_list() {
    place = db.places.get((id, person_id)) else continue
    if module.is_archived or place.status is not :retiring(_) { continue }
    if still_stands(db, (id, person_id), place, Window(module.settings, now)) {
      names.push(module.settings.name)
    }
  }

  names
}

// A waiting retirement stands until its maintainer is active again, unless they stepped down.
fn still_stands(db: State, ids: PlaceKey, place: Place, window: Window) -> Bool {
  place.step_down is not none or activity.is_idle(db.reviews, ids.0, ids.1, place, window)
}

// Settles each module outside the archive. Closing or reopening an account can affect any of them.
pub fn settle_all(edit db: State, edit tx: Tx) {
  claim identical(db, State { ..old db, places: db.places, history: db.history })
  claim keeps_history(old db, db)
  claim every ids: PlaceKey {
    db.places.row(ids) == old db.places.row(ids)
      or (db.modules.row(ids.0)?.is_archived == false and was_settled(old db, db, ids, tx.now))
  }

  claim every ids: PlaceKey {
    if succeeds and db.modules.row(ids.0) is not none { db.is_blocked_if_waiting(ids) }
  }

  spec start = db
  modules = db.modules.all().to_list()
  for done, (id, module) in modules {
    invariant identical(db, State { ..start, places: db.places, history: db.history })
    invariant keeps_history(start, db)
    invariant every ids: PlaceKey {
      db.places.row(ids) == start.places.row(ids)
        or (db.modules.row(ids.0)?.is_archived == false and was_settled(start, db, ids, tx.now))
    }

    invariant every i in 0..done {
      every person_id: Text { db.is_blocked_if_waiting((modules[i].0, person_id)) }
    }

    if not module.is_archived { settle(edit db, edit tx, id) }
  }
}

// Calls off the waiting retirements of those who are active again, unless they stepped down, and
// lets through as many of the rest as the module can spare. Call this after any change that could
// affect one.
pub fn settle(edit db: State, edit tx: Tx, module_id: Str) {
  claim identical(db, State { ..old db, places: db.places, history: db.history })
  claim keeps_history(old db, db)
  claim every ids: PlaceKey {
    db.places.row(ids) == old db.places.row(ids)
      or (ids.0 == module_id and was_settled(old db, db, ids, tx.now))
  }

  // Nobody is left waiting who could have gone.
  claim every ids: PlaceKey {
    if (succeeds and ids.0 == module_id) or (old db).is_blocked_if_waiting(ids) {
      db.is_blocked_if_waiting(ids)
    }
  }

  spec start = db
  waiting = waiting_in_order(db, module_id)
  for done, person_id in waiting {
    invariant every i in 0..done { db.is_blocked_if_waiting((module_id, waiting[i])) }
    invariant every ids: PlaceKey {
      if start.is_blocked_if_waiting(ids) { db.is_blocked_if_waiting(ids) }
    }

    invariant identical(db, State { ..start, places: db.places, history: db.history })
    invariant keeps_history(start, db)
    invariant every ids: PlaceKey {
      db.places.row(ids) == start.places.row(ids)
        or (ids.0 == module_id and was_settled(start, db, ids, tx.now))
    }

    settle_one(edit db, edit tx, (module_id, person_id))
  }
}

fn settle_one(edit db: State, edit tx: Tx, ids: PlaceKey) {
  claim identical(db, State { ..old db, places: db.places, history: db.history })
  claim keeps_history(old db, db)
  claim db.places.differs_only_at(old db.places, ids)
  claim db.places.row(ids) == old db.places.row(ids) or was_settled(old db, db, ids, tx.now)
  claim every other: PlaceKey {
    if (succeeds and other == ids) or (old db).is_blocked_if_waiting(other) {
      db.is_blocked_if_waiting(other)
    }
  }

  settings = access.open_module(db, ids.0).settings
  place = access.place(db, ids.0, ids.1)
  if place.status is not :retiring(_) { return }

  if not still_stands(db, ids, place, Window(settings, tx.now)) {
    db.places.put(ids, Place { ..place, status: :serving })
    history.record(edit db, edit tx, ids.0, :moved(ids.1, :active_again))
  } else if db.can_spare(ids, settings.minimum) {
    spec start = db
    db.places.put(ids, Place { ..place, status: :emeritus(tx.now) })
    move: Move = if db.closed_accounts.has(ids.1) { :closed_out } else { :relieved }
    history.record(edit db, edit tx, ids.0, :moved(ids.1, move))
    proof state.one_leaver_costs_one(start, db, ids)
  }
}

spec fn keeps_history(before: State, after: State) -> Bool {
  every id: Text {
    before.history.row(id) is none or after.history.row(id) == before.history.row(id)
  }
}

// What `settle` does to each place that it changes.
spec fn was_settled(before: State, after: State, ids: PlaceKey, now: Moment) -> Bool {
  settings = before.modules.row(ids.0)?.settings else return false
  was = before.places.row(ids) else return false
  place = after.places.row(ids) else return false
  is_spared = after.closed_accounts.row(ids.1) is not none
    or after.counted_places(ids.0).size() >= settings.minimum
  is_idle = activity.has_gone_quiet(before.reviews, ids, was.seated_on, Window(settings, now))
  was.status is :retiring(_)
    and place == Place { ..was, status: place.status }
    and if is_idle or was.step_down is not none {
      place.status == :emeritus(now) and is_spared
    } else {
      place.status is :serving
    }
}

// Returns the ids of those who wait to retire, starting with whoever has waited longest.
fn waiting_in_order(db: State, module_id: Str) -> List<Text> {
  claim every ids: PlaceKey {
    if ids.0 == module_id and db.places.row(ids)?.status is some(:retiring(_)) { result.has(ids.1) }
  }

  places = db.places.all().under(module_id).to_list()
  var waiting = List<(Moment, Text)>()
  for done, (ids, place) in places {
    invariant every (key, held) in places[..done] {
      if held.status is :retiring(_) {
        any it in waiting { it.1 == key.1 }
      }
    }

    if place.status is :retiring(asked_at) { waiting.push((asked_at, ids.1)) }
  }

  waiting.sorted().map(it => copy it.1)
}

// Its minimum, less the maintainers who count and aren't waiting to retire.
pub spec fn places_to_fill(db: State, module_id: Text, minimum: Minimum) -> Int {
  max(0, minimum - (db.counted_places(module_id).size() - db.waiting_places(module_id).size()))
}

// Returns how many appointments a module needs, to have its minimum once those who wait have gone.
pub fn vacancies(db: State, module_id: Str, minimum: Minimum) -> Int {
  claim result == places_to_fill(db, module_id, minimum)

  // Each blocked retirement is one, as is each maintainer that the module is short of, and nothing
  // else is.
  claim if db.is_valid()
      and db.modules.row(module_id) is some(module)
      and not module.is_archived
      and module.settings.minimum == minimum {
    result
      == max(0, minimum - db.counted_places(module_id).size()) + db.waiting_places(module_id).size()
  }

  spec (waiting, counted) = (db.waiting_places(module_id), db.counted_places(module_id))
  proof pigeonhole(waiting.keys(), ids => ids, counted.keys())

  staying = db.open_count(module_id) - db.waiting_count(module_id)
  max(0, minimum - staying)
}
