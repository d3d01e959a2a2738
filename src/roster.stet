// A module as the page shows it.
import time { Date }
import server/backend { Now, User }
import ./access
import ./account { name_of }
import ./activity { Window }
import ./holders { Holder, holder }
import ./ranking
import ./state { Minimum, Module, Settings, State }

pub data Successor {
  key person_id: Text,
  name: Text,
  recent_reviews: Int,
  last_review: Date?,
  weekly_reviews: List<Int>,
}

// A module that's `at_risk` has no vacancy, but would if its idle maintainers were retired.
pub type Cover = vacant | at_risk | covered | archived

pub data Roster {
  key id: Text,
  settings: Settings,
  may_manage: Bool,
  cover: Cover,
  vacancies: Int,
  open_count: Int,  // The maintainers who count toward the minimum.
  active_count: Int,
  maintainers: List<Holder>,  // The longest serving comes first.
  emeriti: List<Holder>,
  successors: List<Successor>,  // The best comes first.
}

// Nobody is told that all is well when too few of a module's maintainers have open accounts.
pub spec fn Roster.shows_vacancies(self, db: State) -> Bool {
  module = db.modules.row(@id) else return false
  if module.is_archived { return @vacancies == 0 and @cover is :archived }

  // So each waiting retirement is one vacancy, and so is each maintainer that it's short of.
  shortfall = max(0, module.settings.minimum - db.counted_places(@id).size())
  @vacancies == places_to_fill(db, @id, module.settings.minimum)
    and (not db.is_valid() or @vacancies == shortfall + db.waiting_places(@id).size())
    and (@cover is :vacant) == (@vacancies > 0)
}

// It lists everyone who has a place in the module and nobody else, by that module's own window.
pub spec fn Roster.shows_places(self, db: State, now: Moment) -> Bool {
  window = activity.window_in(db, @id, now) else return false
  are_its_holders(@maintainers + @emeriti, db, @id, window)
    and @maintainers.all(it => it.retired_on is none)
    and @emeriti.all(it => it.retired_on is not none)
}

spec fn are_its_holders(shown: [Holder], db: State, module_id: Text, window: Window) -> Bool {
  are_true = every it in shown { it.seat.module_id == module_id and it.is_true_to(db, window) }
  are_true and every person_id: Text {
    db.places.row((module_id, person_id)) is none
      or any it in shown { it.seat.person_id == person_id }
  }
}

// Its successors are the best of the module's ranking, up to `most` of them.
pub spec fn Roster.shows_ranking(self, db: State, now: Moment, most: Int?) -> Bool {
  window = activity.window_in(db, @id, now) else return false
  scores = ranking.successors(db, @id, window)
  @successors.size == min(scores.size, most else scores.size) and every i, it in @successors {
    it.person_id == scores[i].person_id
      and it.recent_reviews == scores[i].reviews
      and it.last_review == scores[i].last_review
  }
}

export query one(user: User, now: Now, db: State, id: Text) -> Roster {
  claim succeeds == (db.modules.row(id) is not none)
  claim if succeeds { result.id == id and result.shows_places(db, now) }
  claim if succeeds { result.shows_ranking(db, now, none) }
  claim if succeeds { result.shows_vacancies(db) }

  // A module never looks staffed while someone is waiting to leave it.
  claim if succeeds and db.is_valid() and result.cover is :covered | :at_risk {
    every person_id: Text {
      db.places.row((id, person_id))?.status is not some(:retiring(_))
    }
  }

  roster_of(db, user, id, access.module(db, id), now)
}

// Gives the modules that aren't archived, in order of name, each with only its best successor.
export query all(user: User, now: Now, db: State) -> List<Roster> {
  claim succeeds and every id: Text {
    (db.modules.row(id)?.is_archived == false) == any roster in result { roster.id == id }
  }

  claim if succeeds {
    every roster in result {
      roster.shows_places(db, now) and roster.shows_ranking(db, now, 1)
    }
  }

  claim if succeeds {
    every roster in result { roster.shows_vacancies(db) }
  }

  var rosters = List<Roster>()
  for (id, module) in db.modules.all_by(it => it.name).to_list() {
    if module.is_archived { continue }
    var roster = roster_of(db, user, id, module, now)
    roster.successors.truncate(1)
    rosters.push(roster)
  }

  rosters
}

fn roster_of(db: State, user: User, id: Str, module: Module, now: Moment) -> Roster {
  claim result.id == id
  claim if db.modules.row(id) == module { result.shows_places(db, now) }
  claim if db.modules.row(id) == module { result.shows_ranking(db, now, none) }
  claim if db.modules.row(id) == module { result.shows_vacancies(db) }

  Module { settings, is_archived } = module
  window = Window(settings, now)
  everyone = holders_in(db, id, window)
  vacancies = if is_archived { 0 } else { vacancies_in(db, id, settings.minimum) }
  active_count =
    everyone.count(it => not it.is_account_closed and it.seat.standing is :active | :fading)

  Roster {
    id,
    settings,
    may_manage: access.is_lead(user) and not is_archived,
    cover: cover_of(is_archived, vacancies > 0, active_count >= settings.minimum),
    vacancies,
    open_count: db.open_count(id),
    active_count,
    maintainers: everyone.filter(it => it.retired_on is none),
    emeriti: everyone.filter(it => it.retired_on is not none),
    successors: successors_in(db, id, window),
  }
}

table cover_of(is_archived: Bool, has_vacancy: Bool, has_enough_active: Bool) -> Cover {
  true | _    | _     => :archived
  _    | true | _     => :vacant
  _    | _    | false => :at_risk
  _    | _    | true  => :covered
}

fn holders_in(db: State, module_id: Str, window: Window) -> List<Holder> {
  claim are_its_holders(result, db, module_id, window)

  places = db.places.all().under(module_id).to_list()
  everyone = places.map(((ids, place)) => holder(db, module_id, ids.1, place, window))
  everyone.sorted_by(it => (it.since, it.name[..]))
}

fn successors_in(db: State, module_id: Str, window: Window) -> List<Successor> {
  ranking.successors(db, module_id, window).map(score => Successor {
    person_id: score.person_id,
    name: name_of(db, score.person_id),
    recent_reviews: score.reviews,
    last_review: score.last_review,
    weekly_reviews: activity.weekly_counts(
      activity.reviews_by(db.reviews, module_id, score.person_id),
      window,
    ),
  })
}

// Its minimum, less the maintainers who count and aren't waiting to retire.
spec fn places_to_fill(db: State, module_id: Text, minimum: Minimum) -> Int {
  max(0, minimum - (db.counted_places(module_id).size() - db.waiting_places(module_id).size()))
}

// Returns how many appointments a module needs, to have its minimum once those who wait have gone.
fn vacancies_in(db: State, module_id: Str, minimum: Minimum) -> Int {
  claim result == places_to_fill(db, module_id, minimum)

  // Each blocked retirement is one, as is each maintainer that the module is short of, and nothing
  // else is.
  claim if db.is_valid()
      and db.modules.row(module_id) is some(module)
      and not module.is_archived
      and module.settings.minimum == minimum {
    result
      == max(0, minimum - db.counted_places(module_id).size()) + db.waiting_places(module_id).size()
  }

  spec (waiting, counted) = (db.waiting_places(module_id), db.counted_places(module_id))
  proof pigeonhole(waiting.keys(), ids => ids, counted.keys())

  staying = db.open_count(module_id) - db.waiting_count(module_id)
  max(0, minimum - staying)
}
