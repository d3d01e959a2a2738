// The log of reviews, which every contributor adds to.
import calls
import fields
import text_search
import time { Date }
import unicode
import extra/data_table { Query, ServerPage }
import server/backend { Tx, User }
import ./access
import ./account { name_of }
import ./repeats
import ./settling
import ./spelling
import ./state { Link, Review, State, Subject }

// `link` is as it was typed or pasted, with any spaces around it.
pub data NewReview { module_id: Text, subject: Subject, link: Text? = none, done_on: Date }

pub data ListedReview {
  id: Text,
  module_id: Text,
  module: Text,
  reviewer_id: Text,
  reviewer: Text,
  subject: Text,
  link: Text?,
  done_on: Date,
  imported_by: Text?,
  may_delete: Bool,
}

pub ListedReview is fields.Fields

export mutation log(edit db: State, edit tx: Tx, entry: NewReview) {
  claim if succeeds { repeats.only_adds_new(old db.reviews, db.reviews) }

  NewReview { module_id, subject, done_on, .. } = entry
  if spelling.shows_nothing(subject) {
    fail calls.invalid("Say what you reviewed.", field: "subject")
  }

  link = link_in(entry.link else "")
  _ = access.open_module(db, module_id)
  if done_on > time.date(tx.now) {
    fail calls.invalid("That day hasn't come yet, in UTC.", field: "done_on")
  }

  var review = Review {
    module_id,
    reviewer_id: tx.user_id,
    subject,
    link,
    done_on,
    logged_at: tx.now,
  }

  check_not_logged(db, review)

  review.is_relied_on = settling.is_called_off_by(db, review, tx.now)
  db.reviews.insert(tx.new_id(), review)
  settling.settle(edit db, edit tx, module_id)
}

fn link_in(typed: Str) -> Link? {
  address = unicode.trim(typed)
  if address.is_empty() { return none }
  Link.of(address)
    else fail calls.invalid("Enter a web address that starts with https://.", field: "link")
}

fn check_not_logged(db: State, review: Review) {
  claim fails == repeats.is_saved(db.reviews, review)

  part = repeats.repeated_part(db.reviews, review) else return
  field = if part is :link(_) { "link" } else { "subject" }
  fail calls.invalid("You've already logged that review for that day.", field: field)
}

// A review is never edited, so its id is enough to say what the person saw.
export mutation delete(user: User, edit db: State, id: Text) {
  access.check_may_delete(db, user, id)
  db.reviews.remove(id)
}

// Sorts by date, searches the subjects, and filters by the ids of modules and reviewers.
export query list(user: User, db: State, query: Query) -> ServerPage<ListedReview> {
  var ids = matching_ids(db, query)
  if query.order("-done_on").is_descending { ids.reverse() }

  page = query.page_of(ids)
  rows = db.reviews.get_all(page.rows).map(((id, review)) => listed(db, user, id, review))
  ServerPage { rows, total: page.total, query: page.query }
}

// The oldest comes first.
fn matching_ids(db: State, query: Query) -> List<Text> {
  words = query.search_words()
  (module_ids, reviewer_ids) = (query.filter_values("module"), query.filter_values("reviewer"))
  var ids = List<Text>()
  for row in db.reviews.all_by(it => it.day) {
    is_match = row.read(
      review => (module_ids.is_empty() or module_ids.has(review.module_id))
        and (reviewer_ids.is_empty() or reviewer_ids.has(review.reviewer_id))
        and words.all(word => text_search.contains(review.subject, word))
    )

    if is_match { ids.push(row.key()) }
  }

  ids
}

fn listed(db: State, user: User, id: Str, review: Review) -> ListedReview {
  ListedReview {
    id,
    module_id: review.module_id,
    module: db.module_name(review.module_id),
    reviewer_id: review.reviewer_id,
    reviewer: name_of(db, review.reviewer_id),
    subject: review.subject,
    link: review.link,
    done_on: review.done_on,
    imported_by: review.import_id.map(import_id => importer_of(db, import_id)),
    may_delete: access.deletion_refusal(user, review) is none,
  }
}

fn importer_of(db: State, import_id: Str) -> Text {
  name_of(db, db.imports.get(import_id)?.lead_id else panic("an import is never deleted"))
}
