// These tests break each rule in rules.stet on purpose. The mutations never do, so nothing else
// would notice if a rule were weakened or removed.

// Returns the rule that stops this edit, or "" if there's none. Only "kim" is a coordinator.
fn broken_rule(before: State, user_id: Str, make_edit: fn(edit State)) -> Text {
  role = if user_id == "kim" { Role.coordinator } else { Role.volunteer }
  var after = copy before, tx = saved_state.fake_tx(user_id, Moment.epoch(), role.rank())
  make_edit(edit after)
  saved_state.run_rules(before, after, edit tx)
  if tx.broken_rule is some(rule) { "{rule.text()}" } else { "" }
}

fn set_age(edit db: State, id: Str, age: Age) {
  db.profiles.put(id, Private(id, Profile { age, email: "{id}@example.com" }))
}

fn with_volunteers() -> State {
  var db = State {}
  for id in ["ann", "bo", "cy", "di", "ed", "flo"] { set_age(edit db, id, 30) }
  db
}

test "only a coordinator sets someone else's name" {
  start = with_volunteers()
  expect broken_rule(start, each("ann", "kim"), db => db.names.put("ann", "Ann")) == ""
  expect broken_rule(start, "bo", db => db.names.put("ann", "Ann")).contains("else's name")
}

test "only a volunteer enters their own age" {
  start = with_volunteers()
  expect broken_rule(start, "ann", db => set_age(edit db, "ann", 31)) == ""
  expect broken_rule(start, each("bo", "kim"), db => set_age(edit db, "ann", 31))
    .contains("own age")
}
