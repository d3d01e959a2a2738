// Who could succeed a module's maintainers.
import time { Date }
import ./activity { Window }
import ./state { Review, Reviews, State }

pub data Score { person_id: Text, reviews: Size, last_review: Date? }

// This is all that a ranking sees of the log.
fn recent_reviews(reviews: Reviews, module_id: Str, window: Window) -> List<Review> {
  claim every review in result {
    review.module_id == module_id and window.covers(review.done_on)
  }

  claim every id: Text {
    if reviews.row(id) is some(review)
        and review.module_id == module_id
        and window.covers(review.done_on) {
      result.has(review)
    }
  }

  in_module = reviews.all_with_key(it => it.module, module_id).values()
  in_module.filter(review => window.covers(review.done_on))
}

// Ranks the module's recent reviewers who have no place in it. A tie goes to the later review.
pub fn successors(db: State, module_id: Str, window: Window) -> List<Score> {
  spec counted = recent_reviews(db.reviews, module_id, window)
  claim every score in result {
    score.reviews == counted.count(review => review.reviewer_id == score.person_id)
  }

  claim every score in result { score.reviews > 0 }
  claim every i in 1..result.size { result[i - 1].reviews >= result[i].reviews }

  // Nobody who could be appointed is overlooked, and nobody is suggested for a place they have.
  claim every review in counted {
    if not db.places.has((module_id, review.reviewer_id))
        and not db.closed_accounts.has(review.reviewer_id) {
      any score in result { score.person_id == review.reviewer_id }
    }
  }

  claim every score in result { not db.places.has((module_id, score.person_id)) }

  recent = recent_reviews(db.reviews, module_id, window)
  var scores = List<Score>()
  for review in recent {
    is_new = not scores.any(score => score.person_id == review.reviewer_id)
    if is_new and is_free(db, module_id, review.reviewer_id) {
      scores.push(score_of(recent, review.reviewer_id))
    }
  }

  scores.sort_by(score => (-score.reviews, window.age_of(score.last_review else window.today)))
  scores
}

fn is_free(db: State, module_id: Str, person_id: Str) -> Bool {
  not db.places.has((module_id, person_id)) and not db.closed_accounts.has(person_id)
}

fn score_of(recent: [Review], person_id: Str) -> Score {
  theirs = recent.filter(review => review.reviewer_id == person_id)
  Score { person_id, reviews: theirs.size, last_review: activity.latest_day(theirs) }
}
