// These tests break each rule in rules.stet on purpose. The mutations never do, so nothing else
// would notice if a rule were weakened or removed.
import ./casting { parts_known_by }

const monday = Moment.epoch() + 96h

// Lindi leads a crew with Ann and Bo in it.
fn sample_state() -> State {
  var sample = State {}
  for id in ["lindi", "ann", "bo"] { sample.crew.insert(id, monday) }
  sample
}

// Returns the rule that `user_id` would break by this edit, or "" if it's allowed.
fn rule_broken_by(user_id: Str, now: Moment = monday, make_edit: fn(edit State)) -> Text {
  role = if user_id == "lindi" { Role.leader } else { Role.dancer }
  before = sample_state()
  var after = copy before, tx = saved_state.fake_tx(user_id, now, role.rank())
  make_edit(edit after)
  saved_state.run_rules(before, after, edit tx)
  if tx.broken_rule is some(rule) { "{rule.text()}" } else { "" }
}

test "only a leader sets someone else's name" {
  expect rule_broken_by(each("ann", "lindi"), db => db.names.put("ann", "Ann")) == ""
  expect rule_broken_by("bo", db => db.names.put("ann", "Ann")).contains("someone else's name")
}

test "only a leader changes who is in the crew" {
  expect rule_broken_by("lindi", db => db.crew.put("cy", monday)) == ""
  expect rule_broken_by(each("ann", "cy"), db => db.crew.put("cy", monday)).contains("in the crew")
  expect rule_broken_by("ann", db => db.crew.remove("bo")).contains("in the crew")
}

test "only a leader changes a routine" {
  solo = Routine { title: "Solo", seconds: 60, parts: parts_known_by(["ann"]) }
  expect rule_broken_by("lindi", db => db.routines.put("solo", solo)) == ""
  expect rule_broken_by("ann", db => db.routines.put("solo", solo)).contains("changes a routine")
}
