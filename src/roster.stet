// A module as the page shows it.
import time { Date }
import server/backend { Now, User }
import ./access
import ./account { name_of }
import ./activity { Window }
import ./holders { Holder, holder }
import ./ranking
import ./retirement
import ./state { Module, Settings, State }

pub data Successor {
  key person_id: Text,
  name: Text,
  recent_reviews: Int,
  last_review: Date?,
  weekly_reviews: List<Int>,
}

// A module that's `at_risk` has no vacancy, but would if its idle maintainers were retired.
pub type Cover = vacant | at_risk | covered

pub data Roster {
  key id: Text,
  settings: Settings,
  cover: Cover,
  vacancies: Int,
  active_count: Int,
  maintainers: List<Holder>,  // The longest serving comes first.
  emeriti: List<Holder>,
  successors: List<Successor>,  // The best comes first.
}

export query one(_user: User, now: Now, db: State, id: Text) -> Roster {
  roster_of(db, id, access.module(db, id), now)
}

// Gives every module in order of name, each with only its best successor.
export query all(_user: User, now: Now, db: State) -> List<Roster> {
  var rosters =
    db.modules.all_by(it => it.name).map(row => roster_of(db, row.key(), row.value(), now))
  for edit roster in rosters { roster.successors.truncate(1) }
  rosters
}

fn roster_of(db: State, id: Str, module: Module, now: Moment) -> Roster {
  settings = module.settings
  window = Window(settings, now)
  everyone = holders_in(db, id, window)
  vacancies = retirement.vacancies(db, id, settings.minimum)
  active_count = everyone.count(it => it.seat.standing is :active | :fading)

  Roster {
    id,
    settings,
    cover: if vacancies > 0 {
      :vacant
    } else if active_count < settings.minimum {
      :at_risk
    } else {
      :covered
    },
    vacancies,
    active_count,
    maintainers: everyone.filter(it => it.retired_on is none),
    emeriti: everyone.filter(it => it.retired_on is not none),
    successors: successors_in(db, id, window),
  }
}

fn holders_in(db: State, module_id: Str, window: Window) -> List<Holder> {
  places = db.places.all().under(module_id)
  everyone = places.map(row => holder(db, module_id, row.key().1, row.value(), window))
  everyone.sorted_by(it => (it.since, it.name[..]))
}

fn successors_in(db: State, module_id: Str, window: Window) -> List<Successor> {
  ranking.successors(db, module_id, window).map(score => Successor {
    person_id: score.person_id,
    name: name_of(db, score.person_id),
    recent_reviews: score.reviews,
    last_review: score.last_review,
    weekly_reviews: activity.weekly_counts(
      activity.reviews_by(db.reviews, module_id, score.person_id),
      window,
    ),
  })
}
