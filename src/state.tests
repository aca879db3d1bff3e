// These tests break each rule in rules.stet on purpose. The mutations never do, so nothing else
// would notice if a rule were weakened or removed.

// Returns the rule that stops this edit, or "" if there's none. Only "kim" is a coordinator.
fn broken_rule(before: State, user_id: Str, make_edit: fn(edit State)) -> Text {
  role = if user_id == "kim" { Role.coordinator } else { Role.volunteer }
  var after = copy before, tx = saved_state.fake_tx(user_id, Moment.epoch(), role.rank())
  make_edit(edit after)
  saved_state.run_rules(before, after, edit tx)
  if tx.broken_rule is some(rule) { "{rule.text()}" } else { "" }
}

fn set_age(edit db: State, id: Str, age: Age) {
  db.profiles.put(id, Private(id, Profile { age, email: "{id}@example.com" }))
}

fn with_volunteers() -> State {
  var db = State {}
  for id in ["ann", "bo", "cy", "di", "ed", "flo"] { set_age(edit db, id, 30) }
  db
}

test "only a coordinator sets someone else's name" {
  start = with_volunteers()
  expect broken_rule(start, each("ann", "kim"), db => db.names.put("ann", "Ann")) == ""
  expect broken_rule(start, "bo", db => db.names.put("ann", "Ann")).contains("else's name")
}

test "only a volunteer enters their own age" {
  start = with_volunteers()
  expect broken_rule(start, "ann", db => set_age(edit db, "ann", 31)) == ""
  expect broken_rule(start, each("bo", "kim"), db => set_age(edit db, "ann", 31))
    .contains("own age")
}

fn name_friend(edit db: State, id: Str, friend_id: Str) {
  db.requests.put(id, FriendRequest { from: "{id}@example.com", to: "{friend_id}@example.com" })
}

fn add_pair(edit db: State, first: Str, second: Str) {
  db.pairs.put("{first}+{second}", Pair { first, second, since: Moment.epoch() })
}

test "nobody names a friend for someone else" {
  var start = with_volunteers()
  if each(true, false) { name_friend(edit start, "ann", "cy") }
  expect broken_rule(start, "ann", db => name_friend(edit db, "ann", "bo")) == ""
  expect broken_rule(start, "bo", db => name_friend(edit db, "ann", "bo"))
    .contains("names a friend")
}

test "two are a pair only if both have said so" {
  var start = with_volunteers()
  name_friend(edit start, "ann", "bo")
  expect broken_rule(start, "bo", db => add_pair(edit db, "ann", "bo")) == ""
  (user_id, first, second) =
    each(("ann", "ann", "bo"), ("kim", "ann", "bo"), ("cy", "ann", "cy"), ("bo", "cy", "bo"))
  expect broken_rule(start, user_id, db => add_pair(edit db, first, second)).contains("both have")
}

test "nobody is in two pairs" {
  var start = with_volunteers()
  name_friend(edit start, "ann", "bo")
  add_pair(edit start, "cy", each("ann", "bo"))
  expect broken_rule(start, "bo", db => add_pair(edit db, "ann", "bo")) == "nobody is in two pairs"
}
