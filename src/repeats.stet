// Telling whether a review is already there, without comparing it with each of the others.
import time { Date }
import ./spelling
import ./state { Review, Reviews }

// Two changes can share a title, so links tell reviews apart wherever both have one.
pub spec fn are_same(a: Review, b: Review) -> Bool {
  a.module_id == b.module_id
    and a.reviewer_id == b.reviewer_id
    and a.done_on == b.done_on
    and if a.link is not none and b.link is not none {
      a.link == b.link
    } else {
      spelling.key(a.subject) == spelling.key(b.subject)
    }
}

// Leaves out each review that's the same as a saved one, or as an earlier one that was kept.
pub fn new_among(reviews: [Review], saved: Reviews) -> List<Review> {
  var known = KnownReviews(saved, Set.of(reviews.map(review => review.done_on)))
  var kept = List<Review>()
  for review in reviews {
    if known.has(review) { continue }
    known.add(review)
    kept.push(review)
  }

  kept
}

// A review's module, reviewer and day, and then its link or its subject's key.
type Mark = (Text, Text, Date, Text)

fn mark(review: Review, text: Str) -> Mark {
  (review.module_id, review.reviewer_id, review.done_on, text)
}

// The reviews that another could repeat.
type KnownReviews {
  links: Set<Mark> = Set(),
  subjects: Set<Mark> = Set(),
  unlinked_subjects: Set<Mark> = Set(),
}

// Starts with the saved reviews of just these days, so that the rest of the log costs nothing.
fn KnownReviews.new(saved: Reviews, days: Set<Date>) -> KnownReviews {
  var known = KnownReviews {}
  for day in days {
    for review in saved.all_with_key(it => it.day, day).values() { known.add(review) }
  }

  known
}

fn KnownReviews.add(edit self, review: Review) {
  subject = mark(review, spelling.key(review.subject))
  _ = @subjects.add(subject)
  if review.link is some(link) {
    _ = @links.add(mark(review, link))
  } else {
    _ = @unlinked_subjects.add(subject)
  }
}

fn KnownReviews.has(self, review: Review) -> Bool {
  subject = mark(review, spelling.key(review.subject))
  link = review.link else return @subjects.has(subject)
  @links.has(mark(review, link)) or @unlinked_subjects.has(subject)
}
