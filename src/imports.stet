// Loading a code host's export into the log of reviews, which only leads may do.
import fields
import unicode
import server/backend { Now, Request, Staff }
import ./judging { BadRow, Judgment, Skip }
import ./review_file
import ./state { database, State }

// How many of a file's rows are of each kind.
pub data Counts { new: Int, repeats: Int, skipped: Int, bad: Int }

fn counts_of(judgment: Judgment) -> Counts {
  Counts {
    new: judgment.new.size,
    repeats: judgment.repeats,
    skipped: judgment.skips.sum(skip => skip.rows),
    bad: judgment.bad.size,
  }
}

pub data ModuleCount { module: Text, rows: Int }

pub ModuleCount is fields.Fields

pub data Preview {
  counts: Counts,
  new_by_module: List<ModuleCount>,  // In order of name.
  skips: List<Skip>,                 // Whichever caused the most comes first.
  first_bad: List<BadRow>,
}

const bad_rows_shown = 20

export query preview(_lead: Staff, request: Request, now: Now, file: Text) -> Preview {
  (rows, accounts) = (review_file.rows_of(file), database.members())
  database.read(request, db => preview_of(db, judging.judge(db, accounts, rows, now)))
}

fn preview_of(db: State, judgment: Judgment) -> Preview {
  by_module = judging.count_by_module(judgment.new)
    .map((id, rows) => ModuleCount { module: db.module_name(id), rows })
  Preview {
    counts: counts_of(judgment),
    new_by_module: by_module.sorted_by(it => unicode.name_key(it.module)),
    skips: judgment.skips.sorted_by(skip => -skip.rows),
    first_bad: judgment.bad[..min(judgment.bad.size, bad_rows_shown)],
  }
}
