// What becomes of a retirement that's waiting. It goes through once the module can spare its
// maintainer, or is called off if they're active again.
import server/backend { Tx }
import ./access
import ./activity { Window }
import ./history
import ./state { Move, Place, PlaceKey, Review, State }

// A waiting retirement stands until its maintainer is active again, unless they stepped down.
pub fn still_stands(db: State, ids: PlaceKey, place: Place, window: Window) -> Bool {
  place.step_down is not none or activity.is_idle(db.reviews, ids.0, ids.1, place, window)
}

// Says whether its reviewer waits to be retired from its module for being idle, and it's recent
// enough to keep them on.
pub fn is_called_off_by(db: State, review: Review, now: Moment) -> Bool {
  db.places.get((review.module_id, review.reviewer_id)) is some(place)
    and place.status is :retiring(_)
    and place.step_down is none
    and db.modules.get(review.module_id) is some(module)
    and Window(module.settings, now).covers(review.done_on)
}

// Settles each module outside the archive. Closing or reopening an account can affect any of them.
pub fn settle_all(edit db: State, edit tx: Tx) {
  claim identical(db, State { ..old db, places: db.places, history: db.history })
  claim keeps_history(old db, db)
  claim every ids: PlaceKey {
    db.places.row(ids) == old db.places.row(ids)
      or (db.modules.row(ids.0)?.is_archived == false and was_settled(old db, db, ids, tx.now))
  }

  claim every ids: PlaceKey {
    if succeeds and db.modules.row(ids.0) is not none { db.is_blocked_if_waiting(ids) }
  }

  spec start = db
  modules = db.modules.all().to_list()
  for done, (id, module) in modules {
    invariant identical(db, State { ..start, places: db.places, history: db.history })
    invariant keeps_history(start, db)
    invariant every ids: PlaceKey {
      db.places.row(ids) == start.places.row(ids)
        or (db.modules.row(ids.0)?.is_archived == false and was_settled(start, db, ids, tx.now))
    }

    invariant every i in 0..done {
      every person_id: Text { db.is_blocked_if_waiting((modules[i].0, person_id)) }
    }

    if not module.is_archived { settle(edit db, edit tx, id) }
  }
}

// Calls off the waiting retirements of those who are active again, unless they stepped down, and
// lets through as many of the rest as the module can spare. Call this after any change that could
// affect one.
pub fn settle(edit db: State, edit tx: Tx, module_id: Str) {
  claim identical(db, State { ..old db, places: db.places, history: db.history })
  claim keeps_history(old db, db)
  claim every ids: PlaceKey {
    db.places.row(ids) == old db.places.row(ids)
      or (ids.0 == module_id and was_settled(old db, db, ids, tx.now))
  }

  // Nobody is left waiting who could have gone.
  claim every ids: PlaceKey {
    if (succeeds and ids.0 == module_id) or (old db).is_blocked_if_waiting(ids) {
      db.is_blocked_if_waiting(ids)
    }
  }

  spec start = db
  waiting = waiting_in_order(db, module_id)
  for done, person_id in waiting {
    invariant every i in 0..done { db.is_blocked_if_waiting((module_id, waiting[i])) }
    invariant every ids: PlaceKey {
      if start.is_blocked_if_waiting(ids) { db.is_blocked_if_waiting(ids) }
    }

    invariant identical(db, State { ..start, places: db.places, history: db.history })
    invariant keeps_history(start, db)
    invariant every ids: PlaceKey {
      db.places.row(ids) == start.places.row(ids)
        or (ids.0 == module_id and was_settled(start, db, ids, tx.now))
    }

    settle_one(edit db, edit tx, (module_id, person_id))
  }
}

fn settle_one(edit db: State, edit tx: Tx, ids: PlaceKey) {
  claim identical(db, State { ..old db, places: db.places, history: db.history })
  claim keeps_history(old db, db)
  claim db.places.differs_only_at(old db.places, ids)
  claim db.places.row(ids) == old db.places.row(ids) or was_settled(old db, db, ids, tx.now)
  claim every other: PlaceKey {
    if (succeeds and other == ids) or (old db).is_blocked_if_waiting(other) {
      db.is_blocked_if_waiting(other)
    }
  }

  settings = access.open_module(db, ids.0).settings
  place = access.place(db, ids.0, ids.1)
  if place.status is not :retiring(_) { return }

  if not still_stands(db, ids, place, Window(settings, tx.now)) {
    db.places.put(ids, Place { ..place, status: :serving })
    history.record(edit db, edit tx, ids.0, :moved(ids.1, :active_again))
  } else if db.can_spare(ids, settings.minimum) {
    spec start = db
    db.places.put(ids, Place { ..place, status: :emeritus(tx.now) })
    move: Move = if db.closed_accounts.has(ids.1) { :closed_out } else { :relieved }
    history.record(edit db, edit tx, ids.0, :moved(ids.1, move))
    proof state.one_leaver_costs_one(start, db, ids)
  }
}

spec fn keeps_history(before: State, after: State) -> Bool {
  every id: Text {
    before.history.row(id) is none or after.history.row(id) == before.history.row(id)
  }
}

// What `settle` does to each place that it changes.
spec fn was_settled(before: State, after: State, ids: PlaceKey, now: Moment) -> Bool {
  settings = before.modules.row(ids.0)?.settings else return false
  was = before.places.row(ids) else return false
  place = after.places.row(ids) else return false
  is_spared = after.closed_accounts.row(ids.1) is not none
    or after.counted_places(ids.0).size() >= settings.minimum
  is_idle = activity.has_gone_quiet(before.reviews, ids, was.seated_on, Window(settings, now))
  was.status is :retiring(_)
    and place == Place { ..was, status: place.status }
    and if is_idle or was.step_down is not none {
      place.status == :emeritus(now) and is_spared
    } else {
      place.status is :serving
    }
}

// Returns the ids of those who wait to retire, starting with whoever has waited longest.
fn waiting_in_order(db: State, module_id: Str) -> List<Text> {
  claim every ids: PlaceKey {
    if ids.0 == module_id and db.places.row(ids)?.status is some(:retiring(_)) { result.has(ids.1) }
  }

  places = db.places.all().under(module_id).to_list()
  var waiting = List<(Moment, Text)>()
  for done, (ids, place) in places {
    invariant every (key, held) in places[..done] {
      if held.status is :retiring(_) {
        any it in waiting { it.1 == key.1 }
      }
    }

    if place.status is :retiring(asked_at) { waiting.push((asked_at, ids.1)) }
  }

  waiting.sorted().map(it => copy it.1)
}
