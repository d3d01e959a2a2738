// Telling whether a review is already there, for the form and for an import.
import time { Date }
import unicode
import ./activity
import ./spelling
import ./state { Review, Reviews }

// Two changes can share a title, so links tell reviews apart wherever both have one. Spaces
// around a link don't count, and an earlier release saved some with them.
pub spec fn are_same(a: Review, b: Review) -> Bool {
  a.module_id == b.module_id
    and a.reviewer_id == b.reviewer_id
    and a.done_on == b.done_on
    and if a.link is some(a_link) and b.link is some(b_link) {
      unicode.trim(a_link) == unicode.trim(b_link)
    } else {
      spelling.key(a.subject) == spelling.key(b.subject)
    }
}

pub spec fn is_saved(saved: Reviews, review: Review) -> Bool {
  any id: Text { saved.row(id) is some(other) and are_same(other, review) }
}

// None of these is the same as a saved review, or as another of them.
pub spec fn are_new(reviews: [Review], saved: Reviews) -> Bool {
  every i, review in reviews {
    not is_saved(saved, review) and every j in 0..i { not are_same(reviews[j], review) }
  }
}

// No saved review is touched, and none that's added is the same as any other.
pub spec fn only_adds_new(before: Reviews, after: Reviews) -> Bool {
  every id: Text {
    if before.row(id) is not none {
      after.row(id) == before.row(id)
    } else if after.row(id) is some(added) {
      every other_id: Text {
        if other_id != id and after.row(other_id) is some(other) { not are_same(other, added) }
      }
    }
  }
}

type Kind = linked | unlinked

fn kind_of(review: Review) -> Kind {
  if review.link is none { :unlinked } else { :linked }
}

// What a review is compared by.
pub type Likeness = link(Text) | subject(Text)

// Two reviews by one person, in one module and on one day, are the same just when each has the same
// likeness against the other's kind. The form and an import both go by this, and `are_same` is kept
// apart to check it.
fn likeness(review: Review, against: Kind) -> Likeness {
  if against is :linked and review.link is some(link) { return :link(unicode.trim(link)) }
  :subject(spelling.key(review.subject))
}

// Returns what a review shares with the first saved one that it repeats, or none if it's new.
pub fn repeated_part(saved: Reviews, review: Review) -> Likeness? {
  claim (result is not none) == is_saved(saved, review)

  (against_linked, against_unlinked) = (likeness(review, :linked), likeness(review, :unlinked))
  for other in activity.reviews_by(saved, review.module_id, review.reviewer_id) {
    if other.done_on != review.done_on { continue }
    own = if kind_of(other) is :linked { against_linked } else { against_unlinked }
    if own == likeness(other, kind_of(review)) { return own }
  }

  none
}

// Leaves out each review that's the same as a saved one, or as an earlier one that was kept.
pub fn new_among(reviews: [Review], saved: Reviews) -> List<Review> {
  claim are_new(result, saved)
  claim every review in result { reviews.has(review) }

  // Nothing is left out unless it would be there twice.
  claim every review in reviews {
    is_saved(saved, review) or any other in result { are_same(other, review) }
  }

  var known = KnownReviews(saved, Set.of(reviews.map(review => review.done_on)))
  var kept = List<Review>()
  for done, review in reviews {
    invariant are_new(kept, saved)
    invariant every other in kept { reviews.has(other) }
    invariant every earlier in reviews[..done] { known.covers(earlier) }
    invariant every it in reviews {
      known.covers(it) == (is_saved(saved, it) or any other in kept { are_same(other, it) })
    }

    if known.has(review) { continue }
    known.add(review)
    kept.push(review)
  }

  kept
}

// A review's module, reviewer and day, and then its likeness.
type Mark = (Text, Text, Date, Likeness)

fn mark(review: Review, against: Kind) -> Mark {
  (review.module_id, review.reviewer_id, review.done_on, likeness(review, against))
}

// The marks of the reviews that another could repeat, by their kind. With these, a file's rows
// needn't be compared with each review in turn.
type KnownReviews { linked: Set<Mark> = Set(), unlinked: Set<Mark> = Set() }

// What `has` answers. A proof can use this without knowing that a call returns.
spec fn KnownReviews.covers(self, review: Review) -> Bool {
  by_subject: Mark =
    (review.module_id, review.reviewer_id, review.done_on, :subject(spelling.key(review.subject)))
  link = review.link else return @linked.has(by_subject) or @unlinked.has(by_subject)
  @linked.has((by_subject.0, by_subject.1, by_subject.2, :link(unicode.trim(link))))
    or @unlinked.has(by_subject)
}

// Starts with the saved reviews of just these days, so that the rest of the log costs nothing.
fn KnownReviews.new(saved: Reviews, days: Set<Date>) -> KnownReviews {
  claim every review: Review {
    result.covers(review) == (days.has(review.done_on) and is_saved(saved, review))
  }

  var known = KnownReviews {}
  for day in days {
    invariant every review: Review {
      is_done = days.has(review.done_on) and not _rest.has(review.done_on)
      known.covers(review) == (is_done and is_saved(saved, review))
    }

    that_day = saved.all_with_key(it => it.day, day).values()
    prove every other in that_day {
      other.done_on == day and any id: Text { saved.row(id) == other }
    }

    prove every id: Text {
      if saved.row(id) is some(other) and other.done_on == day { that_day.has(other) }
    }

    prove every review: Review {
      (any other in that_day { are_same(other, review) })
        == (review.done_on == day and is_saved(saved, review))
    }

    known.add_all(that_day)
  }

  known
}

fn KnownReviews.add_all(edit self, reviews: [Review]) {
  claim every other: Review {
    @covers(other)
      == ((old self).covers(other) or any review in reviews { are_same(review, other) })
  }

  spec start = self
  for done, review in reviews {
    invariant every other: Review {
      @covers(other) == (start.covers(other) or any it in reviews[..done] { are_same(it, other) })
    }

    @add(review)
  }
}

fn KnownReviews.add(edit self, review: Review) {
  claim every other: Review {
    @covers(other) == ((old self).covers(other) or are_same(review, other))
  }

  match kind_of(review) {
    :linked => for against in Kind.all { _ = @linked.add(mark(review, against)) }
    :unlinked => _ = @unlinked.add(mark(review, :unlinked))  // Its mark is the same against either.
  }
}

fn KnownReviews.has(self, review: Review) -> Bool {
  claim result == @covers(review)

  @linked.has(mark(review, :linked)) or @unlinked.has(mark(review, :unlinked))
}
