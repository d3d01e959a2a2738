// These tests break each rule in `State.rules` on purpose. The mutations never do, so nothing else
// would notice if a rule were weakened or removed.

const now = time.parse("2027-03-01T09:00:00Z") else panic("that's a time")

fn days_ago(count: Int) -> Date { time.date(now - 24h * count) }

fn veteran() -> Place { Place { since: days_ago(400), seated_on: days_ago(400) } }

fn returned() -> Place { Place { ..veteran(), seated_on: days_ago(0) } }

fn review(reviewer_id: Str, module_id: Str, age: Int) -> Review {
  Review { module_id, reviewer_id, subject: "A change", done_on: days_ago(age), logged_at: now }
}

fn event(actor_id: Str) -> Event {
  Event { module_id: "parser", actor_id, at: now, what: :added }
}

fn retire(edit db: State, module_id: Str, person_id: Str, status: Status = :emeritus(now)) {
  db.places.put((module_id, person_id), Place { ..veteran(), status })
}

// The parser needs two maintainers, and has Ann, Bo and Cy. Di maintains the lexer. Only Cy is
// active. Ed is emeritus in both, and has a new review in the parser. The docs need both Ann and
// Bo, so Ann is waiting to retire there.
fn sample_state() -> State {
  var db = State {}
  db.names.put("cy", "Cy Young")
  db.modules.put("parser", Module { settings: Settings { name: "parser", minimum: 2 } })
  db.modules.put("lexer", Module { settings: Settings { name: "lexer", minimum: 1 } })
  for id in ["ann", "bo", "cy"] { db.places.put(("parser", id), veteran()) }
  db.places.put(("lexer", "di"), veteran())
  db.reviews.put("cy's", review("cy", "parser", 89))
  for module_id in ["parser", "lexer"] { retire(edit db, module_id, "ed", :emeritus(now - 1h)) }
  db.reviews.put("ed's", Review { ..review("ed", "parser", 0), is_relied_on: true })
  db.modules.put("docs", Module { settings: Settings { name: "docs", minimum: 2 } })
  db.places.put(("docs", "bo"), veteran())
  retire(edit db, "docs", "ann", :retiring(now - 1h))
  db.history.put("first", event("lead"))
  db
}

// Returns the name of the rule that this edit breaks, or "" if it breaks none.
fn broken_rule(user_id: Str, make_edit: fn(edit State)) -> Text {
  broken_rule_from(sample_state(), user_id, make_edit)
}

fn broken_rule_from(before: State, user_id: Str, make_edit: fn(edit State)) -> Text {
  role = if user_id == "lead" { Role.lead } else { Role.contributor }
  var after = copy before, tx = saved_state.fake_tx(user_id, now, role.rank())
  make_edit(edit after)
  saved_state.run_rules(before, after, edit tx)
  broken_rule_of(tx)
}

fn broken_rule_of(tx: saved_state.Tx) -> Text {
  if tx.broken_rule is some(rule) { "{rule.text()}" } else { "" }
}

test "only a lead sets someone else's name" {
  expect broken_rule(each("ann", "lead"), db => db.names.put("ann", "Ann")) == ""
  expect broken_rule("bo", db => db.names.put("ann", "Ann"))
    == "only a lead sets someone else's name"
}

test "nobody takes a name that someone else goes by" {
  rule = "nobody takes a name that someone else goes by"
  expect broken_rule(each("ann", "lead"), db => db.names.put("ann", "cy  young")) == rule
  expect broken_rule("cy", db => db.names.put("cy", "CY YOUNG")) == ""
  for (closure, expected) in [(Closure.disabled, rule), (Closure.withdrawn, "")] {
    broken = broken_rule("lead", db => {
      db.closed_accounts.put("cy", closure)
      db.names.put("ann", "Cy Young")
    })

    expect broken == expected
  }
}

test "only a lead closes or reopens an account" {
  expect broken_rule("lead", db => db.closed_accounts.put("bo", :disabled)) == ""
  expect broken_rule("ann", db => db.closed_accounts.put("bo", :disabled))
    == "only a lead closes or reopens an account"
}

fn set_role(edit tx: saved_state.Tx, id: Str, role: Role) {
  members.set_role(edit tx, id, role.rank(), members.allowed_by_app(), database)
}

type Slip = nothing | no_giver | other_giver | giver_demoted | giver_disabled

// A fake change can't set a password, so Max, who gives all three roles, counts as invited too.
test "an invited lead's role comes from a current lead" {
  slip = each(Slip.all)
  var setup = saved_state.fake_tx("lead", now, Role.lead.rank()), db = sample_state()
  [max, mo, sam] = ["max", "mo", "sam"].map(
    name => members.add_account(edit setup, name, members.no_password(), database).id
  ) else panic("there are three")
  var tx = saved_state.fake_tx(max, now, Role.lead.rank())
  tx.members = setup.members
  for id in [max, mo, sam] {
    set_role(edit tx, id, :lead)
    db.made_lead_by.put(id, max)
  }

  match slip {
    :nothing => {}
    :no_giver => db.made_lead_by.remove(sam)
    :other_giver => db.made_lead_by.put(sam, mo)
    :giver_demoted => set_role(edit tx, max, :contributor)
    :giver_disabled => db.closed_accounts.put(max, :disabled)
  }

  saved_state.run_rules(sample_state(), db, edit tx)
  expect broken_rule_of(tx)
    == if slip is :nothing { "" } else { "an invited lead's role comes from a current lead" }
}

test "only a lead changes a module" {
  module = Module { settings: Settings { name: "reader" } }
  expect broken_rule("lead", db => db.modules.put("parser", module)) == ""
  expect broken_rule("ann", db => db.modules.put("parser", module))
    == "only a lead changes a module"
}

test "only a lead appoints, removes or retires" {
  rule = "only a lead appoints, removes or retires"
  expect broken_rule("lead", db => db.places.put(("parser", "di"), veteran())) == ""
  expect broken_rule("di", db => db.places.put(("parser", "di"), veteran())) == rule
  expect broken_rule("ann", db => db.places.remove(("parser", "bo"))) == rule
  expect broken_rule(each("ann", "bo"), db => retire(edit db, "parser", "bo")) == rule
}

test "a removal can't leave a module below its minimum" {
  expect broken_rule("lead", db => db.places.remove(("parser", "ann"))) == ""
  broken = broken_rule("lead", db => {
    for id in ["ann", "bo"] { db.places.remove(("parser", id)) }
  })

  expect broken == "nobody leaves a module below its minimum"
}

test "only a fresh appointment may leave its module short, and only by a removal" {
  (age, later_move, is_removed) = (each(6, 7), each(Move.all), each(true, false))
  var before = sample_state()
  appointed = Event { ..event("lead"), module_id: "lexer", what: :moved("di", :appointed) }
  before.history.put("1", Event { ..appointed, at: now - 24h * age })
  before.history.put("2", Event { ..appointed, what: :moved("ed", later_move) })
  broken = broken_rule_from(before, "lead", db => {
    if is_removed { db.places.remove(("lexer", "di")) } else { retire(edit db, "lexer", "di") }
  })

  is_allowed =
    is_removed and age == 6 and later_move is not :retired | :relieved | :closed_out | :stepped_down
  expect broken == if is_allowed { "" } else { "nobody leaves a module below its minimum" }
}

const honesty_rule = "nobody logs a review ahead of time, or for someone else but by an import"

test "nobody logs a review for someone else, or ahead of time" {
  rule = honesty_rule
  expect broken_rule("ann", db => db.reviews.put("new", review("ann", "parser", 0))) == ""
  expect broken_rule("lead", db => db.reviews.put("new", review("ann", "parser", 0))) == rule
  expect broken_rule("ann", db => db.reviews.put("new", review("ann", "parser", -1))) == rule
}

test "only a lead deletes another's review, or one that's relied on" {
  expect broken_rule(each("cy", "lead"), db => db.reviews.remove("cy's")) == ""
  expect broken_rule("ed", db => db.reviews.remove("ed's"))
    == "only a lead deletes another's review, or one that's relied on"
  expect broken_rule("ann", db => db.reviews.remove("cy's"))
    == "only a lead deletes another's review, or one that's relied on"
}

test "retirements can't leave a module below its minimum" {
  rule = "nobody leaves a module below its minimum"
  expect broken_rule("lead", db => retire(edit db, "parser", "ann")) == ""
  expect broken_rule("lead", db => retire(edit db, "lexer", "di")) == rule
  expect rule == broken_rule("lead", db => {
    for id in ["ann", "bo"] { retire(edit db, "parser", id) }
  })
}

test "a closed account doesn't count toward a minimum, and losing its place costs nobody" {
  (closure, is_removed) = (each(Closure.all), each(true, false))
  for (closed_id, expected) in [("cy", "nobody leaves a module below its minimum"), ("bo", "")] {
    broken = broken_rule("lead", db => {
      for id in ["cy", closed_id] { db.closed_accounts.put(id, closure) }
      if is_removed { db.places.remove(("parser", "bo")) } else { retire(edit db, "parser", "bo") }
    })

    expect broken == expected
  }
}

test "only an idle maintainer is retired" {
  status = each(Status.emeritus(now), Status.retiring(now))
  expect broken_rule("lead", db => retire(edit db, "parser", "cy", status))
    == "only an idle maintainer is retired"
}

test "a retirement waits only while it's blocked" {
  expect broken_rule("lead", db => retire(edit db, "lexer", "di", :retiring(now))) == ""
  expect broken_rule("lead", db => retire(edit db, "parser", "ann", :retiring(now)))
    == "a retirement waits only while it's blocked"
}

test "only its holder trades a title back, for a new review" {
  rule = "only its holder trades a title back, for a new review"
  expect broken_rule("ed", db => db.places.put(("parser", "ed"), returned())) == ""
  expect broken_rule("ed", db => db.places.put(("lexer", "ed"), returned())) == rule
  expect broken_rule(each("ann", "lead"), db => db.places.put(("parser", "ed"), returned())) == rule
  expect broken_rule("lead", db => db.places.remove(("parser", "ed"))) == rule

  newcomer = Place { since: days_ago(0), seated_on: days_ago(0) }
  expect broken_rule("ed", db => db.places.put(("parser", "ed"), newcomer)) == rule
}

test "the history is never rewritten" {
  rule = "the history is never rewritten"
  expect broken_rule("lead", db => db.history.put("second", event("lead"))) == ""
  expect broken_rule("lead", db => db.history.put("first", event("ann"))) == rule
  expect broken_rule("lead", db => db.history.remove("first")) == rule
}

test "an archived module's roster stays as it is" {
  broken = broken_rule("lead", db => {
    _ = db.modules.update("parser", module => { module.is_archived = true })
    if each(true, false) {
      retire(edit db, "parser", "ann")
    } else {
      db.reviews.put("new", review("lead", "parser", 0))
    }
  })

  expect broken == "an archived module's roster stays as it is"
}

test "nobody becomes emeritus without having been a maintainer" {
  expect broken_rule("lead", db => retire(edit db, "parser", "di"))
    == "only an idle maintainer is retired"
}

test "a place keeps its dates, until a return renews its window" {
  rule = "a place keeps its dates, until a return renews its window"
  redated = Place { ..veteran(), since: days_ago(500), status: :emeritus(now) }
  expect broken_rule("lead", db => db.places.put(("parser", "ann"), redated)) == rule
  expect broken_rule("lead", db => db.places.put(("parser", "ann"), returned())) == rule
  expect broken_rule("ed", db => db.places.put(("parser", "ed"), veteran())) == rule

  ahead = Place { since: days_ago(-1), seated_on: days_ago(-1) }
  for newcomer in [ahead, returned()] {
    expect broken_rule("lead", db => db.places.put(("parser", "di"), newcomer)) == rule
  }
}

test "a retirement has the time that it's saved" {
  rule = "a retirement has the time that it's saved"
  at = each(now - 1ms, now + 1ms)
  expect broken_rule("lead", db => retire(edit db, "parser", "ann", :emeritus(at))) == rule
  expect broken_rule("lead", db => retire(edit db, "lexer", "di", :retiring(at))) == rule
}

test "a review stays as it was logged, and says when that was" {
  rule = "a review stays as it was logged, and says when that was"
  logged = review("cy", "parser", 89)
  relied_on = Review { ..logged, is_relied_on: true }
  expect broken_rule("cy", db => db.reviews.put("cy's", relied_on)) == ""
  expect broken_rule("cy", db => db.reviews.put("cy's", review("cy", "lexer", 89))) == rule
  expect broken_rule("lead", db => db.reviews.put("ed's", review("ed", "parser", 0))) == rule

  mistimed = Review { ..logged, logged_at: each(now - 1ms, now + 1ms) }
  expect broken_rule("cy", db => db.reviews.put(each("cy's", "new"), mistimed)) == rule
}

test "a lower minimum can't leave a retirement waiting" {
  broken = broken_rule("lead", db => {
    _ = db.modules.update("docs", module => { module.settings.minimum = 1 })
  })

  expect broken == "a retirement waits only while it's blocked"
}

test "closing or reopening an account can't leave a retirement waiting, outside the archive" {
  (is_archived, is_closing) = (each(true, false), each(true, false))
  var before = sample_state()
  before.places.put(("docs", "cy"), veteran())
  before.closed_accounts.put("cy", :disabled)
  _ = before.modules.update("docs", module => { module.is_archived = is_archived })
  broken = broken_rule_from(before, "lead", db => {
    if is_closing {
      db.closed_accounts.put("ann", :disabled)
    } else {
      db.closed_accounts.remove("cy")
    }
  })

  expect broken == if is_archived { "" } else { "a retirement waits only while it's blocked" }
}

test "someone who waits to retire needs a lead or a recent review there, to call it off" {
  rule = "only a lead appoints, removes or retires"
  expect broken_rule("lead", db => db.places.put(("docs", "ann"), veteran())) == ""
  for (module_id, age, expected) in [("docs", 89, ""), ("docs", 90, rule), ("lexer", 0, rule)] {
    broken = broken_rule("ann", db => {
      db.reviews.put("new", review("ann", module_id, age))
      db.places.put(("docs", "ann"), veteran())
    })

    expect broken == expected
  }
}

fn import_by(lead_id: Str) -> Import { Import { lead_id, at: now, added: 1 } }

fn imported(import_id: Text, age: Int = 0) -> Review {
  Review { ..review("ann", "parser", age), import_id }
}

// The deputy has made two imports. The first has two reviews left, and the second has one.
fn state_with_imports() -> State {
  var db = sample_state()
  for id in ["first", "second"] { db.imports.put(id, import_by("deputy")) }
  for id in ["first a", "first b"] { db.reviews.put(id, imported("first")) }
  db.reviews.put("second a", imported("second"))
  db
}

test "a review in another's name belongs to the import that's being saved" {
  (import_id, age) = (each("new", "first", "unknown"), each(0, -1))
  broken = broken_rule_from(state_with_imports(), "lead", db => {
    db.imports.put("new", import_by("lead"))
    db.reviews.put("new", imported(import_id, age))
  })

  expect broken == if import_id == "new" and age == 0 { "" } else { honesty_rule }
}

test "an imported review can't be passed off as its reviewer's own" {
  unmarked = review("ann", "parser", 0)
  expect broken_rule_from(state_with_imports(), "ann", db => db.reviews.put("first a", unmarked))
    == "a review stays as it was logged, and says when that was"
}

test "only a lead imports, and an import always says who and when" {
  (rule, before) =
    ("only a lead imports, and an import always says who and when", state_with_imports())
  expect broken_rule("ann", db => db.imports.put("new", import_by("ann"))) == rule
  expect broken_rule("lead", db => db.imports.put("new", import_by("deputy"))) == rule
  mistimed = Import { ..import_by("lead"), at: now - 1ms }
  expect broken_rule("lead", db => db.imports.put("new", mistimed)) == rule
  expect broken_rule_from(before, "lead", db => db.imports.put("first", import_by("lead"))) == rule
  expect broken_rule_from(before, "lead", db => db.imports.remove("first")) == rule
}

test "an undo deletes all of its import's reviews, and no others" {
  rule = "an undo deletes all of its import's reviews, and no others"
  (deleted, expected): (List<Text>, Str) = each(
    (["first a", "first b"], ""),
    (["first a"], rule),
    (["first a", "first b", "second a"], rule),
    (["first a", "first b", "cy's"], rule),
  )
  broken = broken_rule_from(state_with_imports(), "lead", db => {
    db.imports.put("first", Import { ..import_by("deputy"), is_undone: true })
    for id in deleted { db.reviews.remove(id) }
  })

  expect broken == expected
}

test "only a lead undoes an import, and it stays undone" {
  (kept, undone) = (import_by("deputy"), Import { ..import_by("deputy"), is_undone: true })
  for (user_id, was, next) in [("ann", kept, undone), ("lead", undone, kept)] {
    var before = sample_state()
    before.imports.put("first", was)
    expect broken_rule_from(before, user_id, db => db.imports.put("first", next))
      == "only a lead imports, and an import always says who and when"
  }
}

const choice_rule = "only its holder steps down from a place, after a week"

fn stepped_down(place: Place, status: Status = :emeritus(now)) -> Place {
  Place { ..place, status, step_down: StepDown { last_review_id: none } }
}

test "nobody steps down for someone else, whether they're active or idle" {
  (user_id, holder_id) = (each("bo", "cy", "lead"), each("bo", "cy"))
  broken = broken_rule(user_id, db => db.places.put(("parser", holder_id), stepped_down(veteran())))
  expect broken == if user_id == holder_id { "" } else { choice_rule }
}

test "nobody steps down in their first week, or from a title" {
  for (age, expected) in [(0, choice_rule), (6, choice_rule), (7, "")] {
    var before = sample_state()
    place = Place { since: days_ago(age), seated_on: days_ago(age) }
    before.places.put(("parser", "cy"), place)
    expect expected
      == broken_rule_from(before, "cy", db => db.places.put(("parser", "cy"), stepped_down(place)))
  }

  expect broken_rule("ed", db => db.places.put(("parser", "ed"), stepped_down(veteran())))
    == choice_rule
}

test "stepping down can't leave a module below its minimum" {
  expect broken_rule("di", db => db.places.put(("lexer", "di"), stepped_down(veteran())))
    == "nobody leaves a module below its minimum"
}

test "nobody who serves is marked as having stepped down" {
  (id, marked) = (each("cy", "lead"), stepped_down(veteran(), :serving))
  expect broken_rule(id, db => db.places.put(("parser", id), marked)) == choice_rule
}

test "a review that was logged before stepping down earns no return, whatever its time" {
  rule = "only its holder trades a title back, for a new review"
  for (last_review_id, expected) in [("ed's", rule), ("earlier", "")] {
    var before = sample_state()
    _ = before.places.update(("parser", "ed"), place => {
      place.step_down = StepDown { last_review_id }
    })

    expect expected
      == broken_rule_from(before, "ed", db => db.places.put(("parser", "ed"), returned()))
  }
}

test "only its holder makes a waiting retirement their own, and nobody calls that off" {
  waiting = stepped_down(veteran(), :retiring(now - 1h))
  expect broken_rule("ann", db => db.places.put(("docs", "ann"), waiting)) == ""
  expect broken_rule("lead", db => db.places.put(("docs", "ann"), waiting)) == choice_rule

  var before = sample_state()
  before.places.put(("docs", "ann"), waiting)
  before.reviews.put("ann's", review("ann", "docs", 0))
  expect choice_rule == broken_rule_from(
    before,
    each("ann", "lead"),
    db => db.places.put(("docs", "ann"), veteran()),
  )
}
