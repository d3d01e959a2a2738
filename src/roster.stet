// A module as the page shows it.
import time { Date }
import server/backend { Now, User }
import ./access
import ./account { name_of }
import ./activity { Window }
import ./holders { Holder, holder }
import ./ranking
import ./retirement
import ./state { Settings, State }

pub data Successor {
  key person_id: Text,
  name: Text,
  recent_reviews: Int,
  last_review: Date?,
  weekly_reviews: List<Int>,
}

pub data Roster {
  key id: Text,
  settings: Settings,
  vacancies: Int,
  maintainers: List<Holder>,  // The longest serving comes first.
  emeriti: List<Holder>,
  successors: List<Successor>,  // The best comes first.
}

export query one(_user: User, now: Now, db: State, id: Text) -> Roster {
  settings = access.module(db, id).settings
  window = Window(settings, now)
  places = db.places.all().under(id).to_list()
  var everyone = places.map((((_, person_id), place)) => holder(db, id, person_id, place, window))
  everyone.sort_by(it => (it.since, it.name[..]))
  Roster {
    id,
    settings,
    vacancies: retirement.vacancies(db, id, settings.minimum),
    maintainers: everyone.filter(it => it.seat.standing is not :emeritus),
    emeriti: everyone.filter(it => it.seat.standing is :emeritus),
    successors: successors_in(db, id, window),
  }
}

fn successors_in(db: State, module_id: Str, window: Window) -> List<Successor> {
  ranking.successors(db, module_id, window).map(score => Successor {
    person_id: score.person_id,
    name: name_of(db, score.person_id),
    recent_reviews: score.reviews,
    last_review: score.last_review,
    weekly_reviews: activity.weekly_counts(
      activity.reviews_by(db.reviews, module_id, score.person_id),
      window,
    ),
  })
}
