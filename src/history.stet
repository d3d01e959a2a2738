// The record of what has been done to each module's roster.
import server/backend { Tx, User }
import ./account { name_of }
import ./notices
import ./state { Event, Happening, Move, State }

// Adds an event to the history, and queues any mail about it.
pub fn record(edit db: State, edit tx: Tx, module_id: Str, what: Happening) {
  id = tx.new_id()
  db.history.insert(id, Event { module_id, actor_id: tx.user_id, at: tx.now, what })
  if what is :moved(person_id, move) { notices.queue(edit tx, id, person_id, move) }
}

pub data Entry { key id: Text, module_id: Text, module: Text, at: Moment, sentence: Text }

// `older` is the cursor for the next page, if there is one.
pub data HistoryPage { entries: List<Entry>, older: Text? }

const page_size = 8

// Gives the newest first, for one module or for them all. The first page's cursor is "".
export query page(_user: User, db: State, module_id: Text?, cursor: Text) -> HistoryPage {
  found = if module_id is some(only) {
    db.history
      .all_with_key(it => it.module, only)
      .reversed()
      .page(cursor, page_size, (id, event) => entry(db, id, event))
  } else {
    db.history.all().reversed().page(cursor, page_size, (id, event) => entry(db, id, event))
  }

  HistoryPage { entries: found.items, older: found.next }
}

fn entry(db: State, id: Str, event: Event) -> Entry {
  actor = name_of(db, event.actor_id)
  sentence: Text = match event.what {
    :added => "{actor} added the module."
    :archived => "{actor} archived the module."
    :restored => "{actor} restored the module."
    :minimum_set(minimum) => "{actor} set the minimum to {minimum}."
    :window_set(days) => "{actor} set the review window to {days} days."
    :imported(count) => "{actor} imported {count.with_noun("review", "reviews")}."
    :import_undone(count) =>
      "{actor} undid an import, which deleted {count.with_noun("review", "reviews")}."
    :moved(person_id, move) => describe(move, actor, name_of(db, person_id))
  }

  Entry {
    id,
    module_id: event.module_id,
    module: db.module_name(event.module_id),
    at: event.at,
    sentence,
  }
}

fn describe(move: Move, actor: Str, person: Str) -> Text {
  match move {
    :appointed => "{actor} appointed {person}."
    :removed => "{actor} removed {person}."
    :retired => "{actor} moved {person} to emeritus status."
    :blocked => "{actor} asked to retire {person}, which opened a vacancy."
    :relieved => "{person} became emeritus, now that the module can spare them."
    :closed_out => "{person} became emeritus, since their account is closed."
    :called_off => "{actor} called off {person}'s retirement."
    :active_again => "{person} is active again, so their retirement is off."
    :returned => "{person} returned from emeritus status."
    :stepped_down => "{person} stepped down."
    :step_down_blocked => "{person} asked to step down, and is waiting for a successor."
  }
}
