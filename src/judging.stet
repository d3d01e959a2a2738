// Deciding what each row of an import is: skipped, bad, a repeat or new.
import time
import unicode
import server/members { Members }
import ./repeats
import ./review_file { Row }
import ./spelling
import ./state { Link, Review, State, Subject }

pub type SkipReason = unknown_reviewer | closed_reviewer | unknown_module | archived_module

// A reviewer or a module that caused skips, as the file first spells it.
pub data Skip { name: Text, reason: SkipReason, rows: Int }

pub data BadRow { key line: Int, reason: Text }

// Each list is in the file's order.
pub data Judgment { new: List<Review>, repeats: Int, skips: List<Skip>, bad: List<BadRow> }

pub spec fn may_be_logged(db: State, review: Review, now: Moment) -> Bool {
  db.modules.row(review.module_id)?.is_archived == false
    and db.closed_accounts.row(review.reviewer_id) is none
    and review.done_on <= time.date(now)
    and review.logged_at == now
}

pub fn judge(db: State, accounts: Members, rows: [Row], now: Moment) -> Judgment {
  claim repeats.are_new(result.new, db.reviews)
  claim every review in result.new { may_be_logged(db, review, now) }

  modules = ModuleFinder(db)
  var reviews = List<Review>(), bad = List<BadRow>(), skips = Map<(SkipReason, Text), Skip>()
  for row in rows {
    match reading_of(db, accounts, modules, row, now) {
      :skipped(reason) => count_skip(edit skips, row, reason)
      :bad(reason) => bad.push(BadRow { line: row.line, reason })
      :review(review) => reviews.push(review)
    }
  }

  new = repeats.new_among(reviews, db.reviews)
  Judgment { new, repeats: reviews.size - new.size, skips: skips.values(), bad }
}

// Finds the module that a row names: the one that it spells exactly, apart from case, or else the
// oldest whose name reads the same. Those only differ where an earlier release saved a name that
// now reads as another's, or as nothing.
type ModuleFinder { ids_by_name: Map<Text, Text> = Map(), ids_by_spelling: Map<Text, Text> = Map() }

fn ModuleFinder.new(db: State) -> ModuleFinder {
  var finder = ModuleFinder {}
  for (id, module) in db.modules.all().to_list() {
    finder.ids_by_name[unicode.name_key(module.settings.name)] = id
    key = spelling.key(module.settings.name)
    if not key.is_empty() and not finder.ids_by_spelling.has(key) {
      finder.ids_by_spelling[key] = id
    }
  }

  finder
}

fn ModuleFinder.id_of(self, name: Str) -> Text? {
  if @ids_by_name.get(unicode.name_key(name)) is some(id) { return id }
  @ids_by_spelling.get(spelling.key(name))
}

// What a row is by itself, before it's compared with other reviews.
type Reading = skipped(SkipReason) | bad(Text) | review(Review)

fn reading_of(
  db: State,
  accounts: Members,
  modules: ModuleFinder,
  row: Row,
  now: Moment,
) -> Reading {
  claim if result is :review(review) { may_be_logged(db, review, now) }

  reviewer_id = accounts.by_name(row.reviewer)?.id else return :skipped(:unknown_reviewer)
  if db.closed_accounts.has(reviewer_id) { return :skipped(:closed_reviewer) }
  module_id = modules.id_of(row.module) else return :skipped(:unknown_module)
  if db.modules.get(module_id)?.is_archived != false { return :skipped(:archived_module) }

  done_on = review_file.day_of(row.day)
    else return :bad("The day isn't a date such as 2027-02-21, or a time with its zone.")
  if done_on > time.date(now) { return :bad("That day hasn't come yet, in UTC.") }

  if spelling.shows_nothing(row.subject) { return :bad("It has no subject.") }
  subject = Subject.of(row.subject) else return :bad("The subject is over 200 characters.")
  link = Link.of(row.link)
  if link is none and not row.link.is_empty() {
    return :bad("The link has to start with https:// or http://, and fit in 2,000 bytes.")
  }

  :review(Review { module_id, reviewer_id, subject, link, done_on, logged_at: now })
}

// Spellings that would find the same account or module are counted together.
fn count_skip(edit skips: Map<(SkipReason, Text), Skip>, row: Row, reason: SkipReason) {
  (name, key) = match reason {
    :unknown_reviewer | :closed_reviewer => (row.reviewer, unicode.name_key(row.reviewer))
    :unknown_module | :archived_module => (row.module, spelling.key(row.module))
  }

  skips.get_or_insert((reason, key), Skip { name, reason, rows: 0 }).rows += 1
}

// Counts reviews by their module's id.
pub fn count_by_module(reviews: [Review]) -> Map<Text, Int> {
  var counts = Map<Text, Int>()
  for review in reviews { counts.get_or_insert(review.module_id, 0) += 1 }
  counts
}
