// These tests break each rule in `State.rules` on purpose. The mutations never do, so nothing else
// would notice if a rule were weakened or removed.

const cod = Terms { species: "Cod", year: 2027, allowed_catch: 1_000, cap: 60 }

// Returns the name of a rule that `user_id` would break by this edit, or "" if there's none. The
// user "office" is an officer.
fn broken_rule(before: State, user_id: Str, make_edit: fn(edit State)) -> Text {
  role = if user_id == "office" { Role.officer } else { Role.member }
  var after = copy before, tx = saved_state.fake_tx(user_id, Moment.epoch(), role.rank())
  make_edit(edit after)
  saved_state.run_rules(before, after, edit tx)
  if tx.broken_rule is some(rule) { "{rule.text()}" } else { "" }
}

test "only the office can set someone else's name" {
  expect broken_rule(State {}, each("ann", "office"), db => db.names.put("ann", "Ann")) == ""
  expect broken_rule(State {}, "bo", db => db.names.put("ann", "Ann"))
    == "only the office can set someone else's name"
}

test "only the office keeps the lists" {
  list = QuotaList { terms: cod }
  expect broken_rule(State {}, "office", db => db.lists.put("cod", list)) == ""
  expect broken_rule(State {}, "ann", db => db.lists.put("cod", list))
    == "only the office keeps the lists"
}
