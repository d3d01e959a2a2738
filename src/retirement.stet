// Moving idle maintainers to emeritus status. A retirement that would leave its module short is
// saved as waiting, and shows as a vacancy until settling.stet can let it through.
import calls { Seen }
import server/backend { Now, Staff, Tx }
import ./access
import ./account { name_of }
import ./activity { Window }
import ./closing_warning
import ./history
import ./holders { Seat }
import ./state { Place, State }

pub type Outcome = retired | blocked

export mutation retire(_lead: Staff, edit db: State, edit tx: Tx, seen: Seen<Seat>) -> Outcome {
  Seat { module_id, person_id, .. } = seen.value
  settings = access.open_module(db, module_id).settings
  window = Window(settings, tx.now)
  place = holders.place_as_seen(db, seen, window)
  name = name_of(db, person_id)
  if place.status is not :serving {
    fail calls.invalid("{name}'s retirement has already been saved.")
  }

  if not activity.is_idle(db.reviews, module_id, person_id, place, window) {
    fail calls.invalid(
      "{name} is active in {settings.name}, and only an idle maintainer can be retired."
    )
  }

  if db.can_spare((module_id, person_id), settings.minimum) {
    spec start = db
    db.places.put((module_id, person_id), Place { ..place, status: :emeritus(tx.now) })
    history.record(edit db, edit tx, module_id, :moved(person_id, :retired))
    proof state.one_leaver_costs_one(start, db, (module_id, person_id))
    :retired
  } else {
    db.places.put((module_id, person_id), Place { ..place, status: :retiring(tx.now) })
    history.record(edit db, edit tx, module_id, :moved(person_id, :blocked))
    :blocked
  }
}

export mutation call_off(_lead: Staff, edit db: State, edit tx: Tx, seen: Seen<Seat>) {
  Seat { module_id, person_id, .. } = seen.value
  settings = access.open_module(db, module_id).settings
  place = holders.place_as_seen(db, seen, Window(settings, tx.now))
  if place.status is not :retiring(_) {
    fail calls.invalid("{name_of(db, person_id)} isn't waiting to retire.")
  }

  if place.step_down is not none {
    fail calls.invalid("{name_of(db, person_id)} chose to step down, so that can't be called off.")
  }

  db.places.put((module_id, person_id), Place { ..place, status: :serving })
  history.record(edit db, edit tx, module_id, :moved(person_id, :called_off))
}

// The page asks for the warning here, which is also where a tab from before a deploy looks for it.
export query on_closing(_lead: Staff, now: Now, db: State, person_id: Text) -> List<Text> {
  claim succeeds and closing_warning.is_exact(result, db, person_id, now)

  closing_warning.module_names(db, person_id, now)
}
