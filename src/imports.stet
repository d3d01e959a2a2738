// Loading a code host's export into the log of reviews, which only leads may do.
import calls
import fields
import unicode
import server/backend { Now, Request, Staff, Tx }
import ./account { name_of }
import ./history
import ./judging { BadRow, Judgment, Skip }
import ./repeats
import ./review_file
import ./settling
import ./state { database, Import, PlaceKey, Review, Reviews, State }

// How many of a file's rows are of each kind.
pub data Counts { new: Int, repeats: Int, skipped: Int, bad: Int }

fn counts_of(judgment: Judgment) -> Counts {
  Counts {
    new: judgment.new.size,
    repeats: judgment.repeats,
    skipped: judgment.skips.sum(skip => skip.rows),
    bad: judgment.bad.size,
  }
}

pub data ModuleCount { module: Text, rows: Int }

pub ModuleCount is fields.Fields

pub data Preview {
  counts: Counts,
  new_by_module: List<ModuleCount>,  // In order of name.
  skips: List<Skip>,                 // Whichever caused the most comes first.
  first_bad: List<BadRow>,
}

const bad_rows_shown = 20

export query preview(_lead: Staff, request: Request, now: Now, file: Text) -> Preview {
  (rows, accounts) = (review_file.rows_of(file), database.members())
  database.read(request, db => preview_of(db, judging.judge(db, accounts, rows, now)))
}

fn preview_of(db: State, judgment: Judgment) -> Preview {
  by_module = judging.count_by_module(judgment.new)
    .map((id, rows) => ModuleCount { module: db.module_name(id), rows })
  Preview {
    counts: counts_of(judgment),
    new_by_module: by_module.sorted_by(it => unicode.name_key(it.module)),
    skips: judgment.skips.sorted_by(skip => -skip.rows),
    first_bad: judgment.bad[..min(judgment.bad.size, bad_rows_shown)],
  }
}

// Judges the rows afresh, since much may have changed after the preview.
export mutation save(_lead: Staff, edit db: State, edit tx: Tx, file: Text) -> Counts {
  claim if succeeds { repeats.only_adds_new(old db.reviews, db.reviews) }
  claim if succeeds and result.new == 0 { identical(db, old db) }
  claim if succeeds { result.bad == 0 }

  judgment = judging.judge(db, tx.members, review_file.rows_of(file), tx.now)
  if judgment.bad.first() is some(bad) {
    fail calls.invalid("Nothing was imported, because of line {bad.line}. {bad.reason}")
  }

  if judgment.new.is_empty() { return counts_of(judgment) }

  id = tx.new_id()
  db.imports.insert(id, Import { lead_id: tx.user_id, at: tx.now, added: judgment.new.size })
  add_reviews(edit db, edit tx, id, judgment.new)
  for module_id, count in judging.count_by_module(judgment.new) {
    history.record(edit db, edit tx, module_id, :imported(count))
  }

  settling.settle_all(edit db, edit tx)
  counts_of(judgment)
}

spec fn is_copy(added: Review, review: Review, import_id: Text) -> Bool {
  added == Review { ..review, is_relied_on: added.is_relied_on, import_id }
}

fn add_reviews(edit db: State, edit tx: Tx, import_id: Text, reviews: [Review]) {
  proved require repeats.are_new(reviews, db.reviews)
  claim identical(db, State { ..old db, reviews: db.reviews })
  claim repeats.only_adds_new(old db.reviews, db.reviews)
  claim every id: Text {
    if old db.reviews.row(id) is none and db.reviews.row(id) is some(added) {
      any review in reviews { is_copy(added, review, import_id) }
    }
  }

  spec start = db

  // As if they were logged one by one, only the first that calls off a retirement is relied on.
  var called_off = Set<PlaceKey>()
  for done, review in reviews {
    invariant identical(db, State { ..start, reviews: db.reviews })
    invariant repeats.only_adds_new(start.reviews, db.reviews)
    invariant every id: Text {
      if start.reviews.row(id) is none and db.reviews.row(id) is some(added) {
        any it in reviews[..done] { is_copy(added, it, import_id) }
      }
    }

    is_relied_on = settling.is_called_off_by(db, review, tx.now)
      and called_off.add((review.module_id, review.reviewer_id))
    db.reviews.insert(tx.new_id(), Review { ..review, is_relied_on, import_id })
  }
}

pub data PastImport {
  id: Text,
  lead: Text,
  at: Moment,
  added: Int,
  remaining: Int,
  is_undone: Bool,
}

pub PastImport is fields.Fields

// The newest comes first.
export query list(_lead: Staff, db: State) -> List<PastImport> {
  db.imports.all().reversed().to_list().map(((id, record)) => PastImport {
    id,
    lead: name_of(db, record.lead_id),
    at: record.at,
    added: record.added,
    remaining: db.reviews.count_by(it => it.import_id, id),
    is_undone: record.is_undone,
  })
}

// An import only ever loses reviews, so its id is enough to say what the lead agreed to delete.
export mutation undo(_lead: Staff, edit db: State, edit tx: Tx, id: Text) {
  claim identical(db.places, old db.places)
  claim if succeeds {
    old db.imports.row(id)?.is_undone == false and db.imports.row(id)?.is_undone == true
  }

  claim every review_id: Text {
    was = old db.reviews.row(review_id)
    if succeeds {
      db.reviews.row(review_id) == if was?.import_id == id { none } else { was }
    }
  }

  record = db.imports.get(id) else fail calls.not_found("There's no such import.")
  if record.is_undone { fail calls.invalid("That import has already been undone.") }

  db.imports.put(id, Import { ..record, is_undone: true })
  counts = judging.count_by_module(db.reviews.all_with_key(it => it.import_id, id).values())
  remove_reviews(edit db.reviews, id)
  for module_id, count in counts {
    history.record(edit db, edit tx, module_id, :import_undone(count))
  }
}

fn remove_reviews(edit saved: Reviews, import_id: Text) {
  claim every id: Text {
    was = old saved.row(id)
    saved.row(id) == if was?.import_id == import_id { none } else { was }
  }

  spec start = saved
  ids = saved.all_with_key(it => it.import_id, import_id).keys()
  for done, id in ids {
    invariant every it: Text {
      saved.row(it) == if ids[..done].has(it) { none } else { start.row(it) }
    }

    saved.remove(id)
  }
}
