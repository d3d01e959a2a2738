// The warning that a lead gets before closing an account, which names the modules where its owner
// would become emeritus at once.
import ./activity { Window }
import ./settling
import ./state { PlaceKey, State }

// Says whether closing its holder's account would make this place emeritus at once.
spec fn ends_on_closing(db: State, ids: PlaceKey, now: Moment) -> Bool {
  module = db.modules.row(ids.0) else return false
  place = db.places.row(ids) else return false
  not module.is_archived
    and place.status is :retiring(_)
    and (place.step_down is not none
      or activity.has_gone_quiet(db.reviews, ids, place.seated_on, Window(module.settings, now)))
}

// The warning names each module where that's so, and no other.
pub spec fn is_exact(names: [Text], db: State, person_id: Text, now: Moment) -> Bool {
  misses_none = every id: Text {
    if ends_on_closing(db, (id, person_id), now) and db.modules.row(id) is some(module) {
      names.has(module.settings.name)
    }
  }

  misses_none and every name in names {
    any id: Text {
      ends_on_closing(db, (id, person_id), now) and db.modules.row(id)?.settings.name == name
    }
  }
}

// Closing an account makes its owner emeritus in just the modules that a lead is warned of.
pub spec fn retires_as_foretold(before: State, after: State, person_id: Text, now: Moment) -> Bool {
  every module_id: Text {
    ids = (module_id, person_id)
    is_retired = before.places.row(ids)?.status is not some(:emeritus(_))
      and after.places.row(ids)?.status is some(:emeritus(_))
    is_retired == ends_on_closing(before, ids, now)
  }
}

pub fn module_names(db: State, person_id: Text, now: Moment) -> List<Text> {
  claim is_exact(result, db, person_id, now)

  var names = List<Text>()
  for (id, module) in db.modules.all_by(it => it.name).to_list() {
    place = db.places.get((id, person_id)) else continue
    if module.is_archived or place.status is not :retiring(_) { continue }
    if settling.still_stands(db, (id, person_id), place, Window(module.settings, now)) {
      names.push(module.settings.name)
    }
  }

  names
}
