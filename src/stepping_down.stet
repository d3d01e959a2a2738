// A maintainer retiring themselves from one module, whether or not they're idle. If it can't spare
// them, this waits as a vacancy like any other retirement, but is never called off.
import calls
import time { Date }
import server/backend { Tx }
import ./access
import ./history
import ./retirement { Outcome }
import ./returning
import ./state { Place, PlaceKey, Reviews, State, Status, StepDown }

// It takes no person, so nobody can ask on another's behalf.
export mutation step_down(edit db: State, edit tx: Tx, module_id: Text) -> Outcome {
  spec own = (module_id, (old tx).user_id)
  claim succeeds
    == (old db.modules.row(module_id)?.is_archived == false
      and (old db).places.row(own) is some(was)
      and may_leave(was, time.date(tx.now)))

  // They're emeritus at once, unless that would leave the module short.
  claim if succeeds {
    db.places.row(own) is some(left) and left.step_down is not none and match result {
      :retired => left.status == :emeritus(tx.now)
      :blocked => left.status is :retiring(_)
        and db.modules.row(module_id) is some(module)
        and db.counted_places(module_id).size() <= module.settings.minimum
    }
  }

  // Nothing else changes, apart from this module's history.
  claim identical(db, State { ..old db, places: db.places, history: db.history })
  claim db.places.differs_only_at(old db.places, own)
  claim every id: Text {
    db.history.row(id) == old db.history.row(id) or db.history.row(id)?.module_id == module_id
  }

  // No review that's in the log earns a return, whatever its time, or whenever the title comes.
  claim if succeeds and db.places.row(own) is some(left) {
    every retired_at: Moment {
      every id: Text {
        not returning.earns_return(db.reviews, id, own, Place {
          ..left,
          status: :emeritus(retired_at),
        })
      }
    }
  }

  settings = access.open_module(db, module_id).settings
  ids: PlaceKey = (module_id, tx.user_id)
  place = db.places.get(ids) else fail calls.forbidden("You have no place in {settings.name}.")
  if obstacle_to(place, time.date(tx.now)) is some(obstacle) {
    fail calls.invalid(explain(obstacle, settings.name))
  }

  leaving = Place { ..place, step_down: StepDown { last_review_id: last_logged(db.reviews, ids) } }
  if db.can_spare(ids, settings.minimum) {
    spec start = db
    db.places.put(ids, Place { ..leaving, status: :emeritus(tx.now) })
    history.record(edit db, edit tx, module_id, :moved(ids.1, :stepped_down))
    proof state.one_leaver_costs_one(start, db, own)
    :retired
  } else {
    // A retirement that a lead had already begun keeps its turn.
    status: Status = if place.status is :serving { :retiring(tx.now) } else { place.status }
    db.places.put(ids, Place { ..leaving, status })
    history.record(edit db, edit tx, module_id, :moved(ids.1, :step_down_blocked))
    :blocked
  }
}

pub spec fn may_leave(place: Place, today: Date) -> Bool {
  place.status is not :emeritus(_)
    and place.step_down is none
    and place.since.day_number() < today.day_number() - 6
}

// Today, and the six days before.
const days_too_new = 7

// A screen asks this, so it offers only what the server would allow.
pub fn is_allowed(place: Place, today: Date) -> Bool { obstacle_to(place, today) is none }

type Obstacle = already_emeritus | already_waiting | first_week

// Returns why its holder may not step down from this place, or none if they may.
fn obstacle_to(place: Place, today: Date) -> Obstacle? {
  if place.status is :emeritus(_) { return :already_emeritus }
  if place.step_down is not none { return :already_waiting }
  if today.day_number() - place.since.day_number() < days_too_new { return :first_week }
  none
}

fn explain(obstacle: Obstacle, module: Str) -> Text {
  match obstacle {
    :already_emeritus => "You're already emeritus in {module}."
    :already_waiting => "You're already waiting to step down from {module}."
    :first_week => "You can't step down in your first week in {module}. If the appointment was a mistake, ask a lead to remove you."
  }
}

fn last_logged(reviews: Reviews, ids: PlaceKey) -> Text? {
  reviews.all_with_key(it => it.place, ids).keys().last()
}
