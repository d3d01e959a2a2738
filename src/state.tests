// These tests break each rule in `State.rules` on purpose. The mutations never do, so nothing else
// would notice if a rule were weakened or removed.

// Returns the name of the rule that this edit breaks, or "" if it breaks none.
fn broken_rule(user_id: Str, make_edit: fn(edit State)) -> Text {
  before = State {}
  role = if user_id == "lead" { Role.lead } else { Role.contributor }
  var after = copy before, tx = saved_state.fake_tx(user_id, Moment.epoch(), role.rank())
  make_edit(edit after)
  saved_state.run_rules(before, after, edit tx)
  if tx.broken_rule is some(rule) { "{rule.text()}" } else { "" }
}

test "only a lead sets someone else's name" {
  expect broken_rule(each("ann", "lead"), db => db.names.put("ann", "Ann")) == ""
  expect broken_rule("bo", db => db.names.put("ann", "Ann"))
    == "only a lead sets someone else's name"
}

test "only a lead changes a module" {
  module = Module { settings: Settings { name: "lexer" } }
  expect broken_rule("lead", db => db.modules.put("parser", module)) == ""
  expect broken_rule("ann", db => db.modules.put("parser", module))
    == "only a lead changes a module"
}
