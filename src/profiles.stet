// One person's places, and where they rank as a successor.
import server/backend { Now, User }
import ./access
import ./activity { Window }
import ./holders { Holder, holder }
import ./ranking
import ./state { State }

pub data HeldPlace { module: Text, holder: Holder }

pub data Prospect { key module_id: Text, module: Text, rank: Int, out_of: Int, recent_reviews: Int }

pub data Profile { name: Text, places: List<HeldPlace> = [], prospects: List<Prospect> = [] }

// It has each of their places outside the archive and nobody else's, by each module's own window.
pub spec fn Profile.shows_places(self, db: State, person_id: Text, now: Moment) -> Bool {
  are_true = every held in @places {
    held.holder.seat.person_id == person_id
      and activity.window_in(db, held.holder.seat.module_id, now) is some(window)
      and held.holder.is_true_to(db, window)
  }

  are_true and every id: Text {
    if db.modules.row(id)?.is_archived == false and db.places.row((id, person_id)) is not none {
      any held in @places { held.holder.seat.module_id == id }
    }
  }
}

// Each rank is the one that they have on that module's own screen.
pub spec fn Profile.shows_ranks(self, db: State, person_id: Text, now: Moment) -> Bool {
  every prospect in @prospects { prospect.is_rank_of(db, person_id, now) }
}

spec fn Prospect.is_rank_of(self, db: State, person_id: Text, now: Moment) -> Bool {
  window = activity.window_in(db, @module_id, now) else return false
  scores = ranking.successors(db, @module_id, window)
  score = scores.get(@rank - 1) else return false
  score.person_id == person_id and score.reviews == @recent_reviews and scores.size == @out_of
}

export query mine(user: User, now: Now, db: State) -> Profile {
  claim if succeeds {
    result.shows_places(db, user.id, now) and result.shows_ranks(db, user.id, now)
  }

  profile_of(db, user.id, now)
}

export query one(_user: User, now: Now, db: State, id: Text) -> Profile {
  claim if succeeds {
    result.shows_places(db, id, now) and result.shows_ranks(db, id, now)
  }

  profile_of(db, id, now)
}

fn profile_of(db: State, person_id: Str, now: Moment) -> Profile {
  claim succeeds == (db.names.row(person_id) is not none)
  claim if succeeds {
    result.shows_places(db, person_id, now) and result.shows_ranks(db, person_id, now)
  }

  var profile = Profile { name: access.person_name(db, person_id) }
  by_name = db.modules.all_by(it => it.name).to_list()
  for done, (module_id, module) in by_name {
    invariant every (id, earlier) in by_name[..done] {
      if not earlier.is_archived and db.places.row((id, person_id)) is not none {
        any held in profile.places { held.holder.seat.module_id == id }
      }
    }

    if module.is_archived { continue }
    window = Window(module.settings, now)
    if db.places.get((module_id, person_id)) is some(place) {
      shown = holder(db, module_id, person_id, place, window)
      profile.places.push(HeldPlace { module: module.settings.name, holder: shown })
    } else if prospect_in(db, module_id, person_id, window) is some(prospect) {
      profile.prospects.push(prospect)
    }
  }

  profile
}

fn prospect_in(db: State, module_id: Str, person_id: Str, window: Window) -> Prospect? {
  scores = ranking.successors(db, module_id, window)
  position = try scores.find_where(score => score.person_id == person_id)
  Prospect {
    module_id,
    module: db.module_name(module_id),
    rank: position + 1,
    out_of: scores.size,
    recent_reviews: scores[position].reviews,
  }
}
