// Who could succeed a module's maintainers.
import time { Date }
import ./activity { Window }
import ./state { PlaceKey, Review, Reviews, State }

// `first_logged` is the lowest id among their reviews, since ids sort in the order of logging.
pub data Score { person_id: Text, reviews: Size, last_review: Date, first_logged: Text }

// The reviews that count toward someone's rank in a module, by id. This uses no index.
pub spec fn counted_for(reviews: Reviews, ids: PlaceKey, window: Window) -> SpecMap<Text, Review> {
  reviews.contents().filter(
    (_, review) => review.module_id == ids.0
      and review.reviewer_id == ids.1
      and window.covers(review.done_on)
  )
}

// Every figure in the score comes from these reviews, and each is counted once.
pub spec fn Score.sums_up(self, counted: SpecMap<Text, Review>) -> Bool {
  is_a_day_of_theirs = any id: Text { counted.get(id)?.done_on == @last_review }
  none_is_beyond = every id: Text {
    if counted.get(id) is some(review) { review.done_on <= @last_review and id >= @first_logged }
  }

  @reviews == counted.size()
    and counted.has(@first_logged)
    and is_a_day_of_theirs
    and none_is_beyond
}

pub spec fn Score.outranks(self, other: Score) -> Bool {
  if @reviews != other.reviews { return @reviews > other.reviews }
  if @last_review != other.last_review { return @last_review > other.last_review }
  @first_logged < other.first_logged
}

// This is all that a ranking sees of the log.
fn recent_reviews(reviews: Reviews, module_id: Str, window: Window) -> List<(Text, Review)> {
  claim result.all_distinct(row => row.0)
  claim every (id, review) in result {
    reviews.row(id) == review and review.module_id == module_id and window.covers(review.done_on)
  }

  claim every id: Text {
    if reviews.row(id) is some(review)
        and review.module_id == module_id
        and window.covers(review.done_on) {
      result.has((id, review))
    }
  }

  var rows = reviews.all_with_key(it => it.module, module_id).to_list()
  rows.retain(row => window.covers(row.1.done_on))
  rows
}

// Ranks the module's recent reviewers who have no place in it.
pub fn successors(db: State, module_id: Str, window: Window) -> List<Score> {
  claim every score in result {
    score.sums_up(counted_for(db.reviews, (module_id, score.person_id), window))
  }

  claim every score in result { score.reviews > 0 }
  claim every i in 1..result.size { not result[i].outranks(result[i - 1]) }
  claim result.all_distinct(score => score.person_id)

  // Nobody who could be appointed is overlooked, and nobody is suggested who couldn't be.
  claim every id: Text {
    if db.reviews.row(id) is some(review)
        and review.module_id == module_id
        and window.covers(review.done_on)
        and not db.places.has((module_id, review.reviewer_id))
        and not db.closed_accounts.has(review.reviewer_id) {
      any score in result { score.person_id == review.reviewer_id }
    }
  }

  claim every score in result { not db.places.has((module_id, score.person_id)) }
  claim every score in result { not db.closed_accounts.has(score.person_id) }

  recent = recent_reviews(db.reviews, module_id, window)
  var scores = List<Score>()
  for done, (_, review) in recent {
    invariant scores.all_distinct(score => score.person_id)
    invariant every score in scores {
      is_free(db, module_id, score.person_id)
        and score.reviews > 0
        and score.sums_up(counted_for(db.reviews, (module_id, score.person_id), window))
    }

    invariant every (_, earlier) in recent[..done] {
      if is_free(db, module_id, earlier.reviewer_id) {
        any score in scores { score.person_id == earlier.reviewer_id }
      }
    }

    is_new = not scores.any(score => score.person_id == review.reviewer_id)
    if is_new and is_free(db, module_id, review.reviewer_id) {
      spec counted = counted_for(db.reviews, (module_id, review.reviewer_id), window)
      prove are_theirs(counted, recent, review.reviewer_id)
      scores.push(score_of(recent, review.reviewer_id))
    }
  }

  scores.sort_by(
    score => (-score.reviews, window.age_of(score.last_review), score.first_logged[..])
  )
  scores
}

fn is_free(db: State, module_id: Str, person_id: Str) -> Bool {
  not db.places.has((module_id, person_id)) and not db.closed_accounts.has(person_id)
}

// Says that `counted` has just this person's rows of `recent`.
spec fn are_theirs(
  counted: SpecMap<Text, Review>,
  recent: [(Text, Review)],
  person_id: Text,
) -> Bool {
  recent.all_distinct(row => row.0)
    and (every (id, review) in recent {
      review.reviewer_id != person_id or counted.get(id) == review
    })
    and every id: Text {
      if counted.get(id) is some(review) {
        review.reviewer_id == person_id and recent.has((id, review))
      }
    }
}

proof fn counts_each_once(
  counted: SpecMap<Text, Review>,
  recent: [(Text, Review)],
  person_id: Text,
) {
  require are_theirs(counted, recent, person_id)

  spec theirs = recent.filter(row => row.1.reviewer_id == person_id)
  claim theirs.size == counted.size()

  pigeonhole(theirs, row => row.0, counted.keys())
  pigeonhole(counted.keys(), id => id, theirs.map(row => row.0))
}

fn score_of(recent: [(Text, Review)], person_id: Str) -> Score {
  proved require recent.any(row => row.1.reviewer_id == person_id)
  claim result.person_id == person_id and result.reviews > 0
  claim every counted: SpecMap<Text, Review> {
    if are_theirs(counted, recent, person_id) { result.sums_up(counted) }
  }

  theirs = recent.filter(row => row.1.reviewer_id == person_id)
  prove every counted: SpecMap<Text, Review> {
    if are_theirs(counted, recent, person_id) { theirs.size == counted.size() }
  } by {
    counts_each_once(counted, recent, person_id)
  }

  latest = theirs.max_by(row => row.1.done_on) else panic("only a reviewer is scored")
  first = theirs.min_by(row => row.0[..]) else panic("only a reviewer is scored")
  Score { person_id, reviews: theirs.size, last_review: latest.1.done_on, first_logged: first.0 }
}
