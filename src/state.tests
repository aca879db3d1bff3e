// These tests break each rule in rules.stet on purpose. The mutations never do, so nothing else
// would notice if a rule were weakened or removed.
import error
import ./foursome { Answer, Reason, Status }

// Returns the rule that stops this edit, or "" if there's none. Only "kim" is a coordinator.
fn broken_rule(before: State, user_id: Str, make_edit: fn(edit State)) -> Text {
  role = if user_id == "kim" { Role.coordinator } else { Role.volunteer }
  var after = copy before, tx = saved_state.fake_tx(user_id, Moment.epoch(), role.rank())
  make_edit(edit after)
  first_broken(before, after, edit tx)
}

fn first_broken(before: State, after: State, edit tx: saved_state.Tx) -> Text {
  saved_state.run_rules(before, after, edit tx)
  if tx.broken_rule is some(rule) { "{rule.text()}" } else { "" }
}

fn set_age(edit db: State, id: Str, age: Age) {
  db.profiles.put(id, Private(id, Profile { age, email: "{id}@example.com" }))
}

fn with_volunteers() -> State {
  var db = State {}
  for id in ["ann", "bo", "cy", "di", "ed", "flo"] {
    db.names.put(id, "A volunteer")
    set_age(edit db, id, 30)
  }

  db
}

test "only a coordinator sets someone else's name" {
  start = with_volunteers()
  expect broken_rule(start, each("ann", "kim"), db => db.names.put("ann", "Ann")) == ""
  expect broken_rule(start, "bo", db => db.names.put("ann", "Ann")).contains("else's name")
}

test "a volunteer's name has a letter that can be read, in any script" {
  (name, expected) = each(
    ("O'Neil-Ray Jr.", ""),
    ("李", ""),
    ("علی\u{200c}رضا", ""),
    ("\u{3164}\u{301}.", "a volunteer's name has a letter that can be read"),
  )

  var start = with_volunteers()
  expect broken_rule(start, "ann", db => db.names.put("ann", name)) == expected
  start.names.put("ann", name)
  expect broken_rule(start, "ann", db => set_age(edit db, "ann", 31)) == expected
}

test "only a volunteer enters their own age" {
  start = with_volunteers()
  expect broken_rule(start, "ann", db => set_age(edit db, "ann", 31)) == ""
  expect broken_rule(start, each("bo", "kim"), db => set_age(edit db, "ann", 31))
    .contains("own age")
}

// leaving.tests shows that a coordinator can do it by disabling them.
test "only its owner deletes an age, unless they're disabled" {
  (user_id, expected) = each(
    ("ann", ""),
    ("bo", "only its owner or a coordinator deletes an age"),
    ("kim", only_by_disabling),
  )

  expect broken_rule(with_volunteers(), user_id, db => db.profiles.remove("ann")) == expected
}

const only_by_disabling =
  "a coordinator deletes an age or ends a pair only for someone who can't take part"

fn name_friend(edit db: State, id: Str, friend_id: Str) {
  db.requests.put(id, FriendRequest { from: "{id}@example.com", to: "{friend_id}@example.com" })
}

fn add_pair(edit db: State, first: Str, second: Str) {
  db.pairs.put("{first}+{second}", Pair { first, second, since: Moment.epoch() })
  db.note_acquaintance(first, second, Moment.epoch())
}

test "nobody names a friend for someone else" {
  var start = with_volunteers()
  if each(true, false) { name_friend(edit start, "ann", "cy") }
  expect broken_rule(start, "ann", db => name_friend(edit db, "ann", "bo")) == ""
  expect broken_rule(start, "bo", db => name_friend(edit db, "ann", "bo"))
    .contains("names a friend")
}

test "a request shows its sender's own address" {
  request = FriendRequest { from: "cy@example.com", to: "bo@example.com" }
  expect broken_rule(with_volunteers(), "ann", db => db.requests.put("ann", request))
    .contains("sender's own address")
}

test "an outsider can't decline or remove a request" {
  var start = with_volunteers()
  name_friend(edit start, "ann", "bo")
  is_declined = each(true, false)
  for user_id in ["ann", "bo", "kim", "cy"] {
    rule = broken_rule(start, user_id, db => {
      if is_declined {
        _ = db.requests.update("ann", it => { it.is_declined = true })
      } else {
        db.requests.remove("ann")
      }
    })

    expect if user_id == "cy" { rule.contains("decline or remove") } else { rule == "" }
  }
}

test "two are a pair only if both have said so" {
  var start = with_volunteers()
  name_friend(edit start, "ann", "bo")
  expect broken_rule(start, "bo", db => add_pair(edit db, "ann", "bo")) == ""
  (user_id, first, second) =
    each(("ann", "ann", "bo"), ("kim", "ann", "bo"), ("cy", "ann", "cy"), ("bo", "cy", "bo"))
  expect broken_rule(start, user_id, db => add_pair(edit db, first, second)).contains("both have")
}

test "nobody is in two pairs" {
  var start = with_volunteers()
  name_friend(edit start, "ann", "bo")
  add_pair(edit start, "cy", each("ann", "bo"))
  expect broken_rule(start, "bo", db => add_pair(edit db, "ann", "bo")) == "nobody is in two pairs"
}

// Ann and Bo, Cy and Di, and Ed and Flo are pairs.
fn with_pairs() -> State {
  var db = with_volunteers()
  for (first, second) in [("ann", "bo"), ("cy", "di"), ("ed", "flo")] {
    add_pair(edit db, first, second)
  }

  db
}

fn set_paused(edit db: State, pair_id: Str, is_paused: Bool) {
  _ = db.pairs.update(pair_id, pair => { pair.is_paused = is_paused })
}

const only_own_pair = "only its two friends or a coordinator end, pause or resume a pair"

test "only its two friends end a pair, unless one is disabled" {
  (user_id, expected) =
    each(("ann", ""), ("bo", ""), ("cy", only_own_pair), ("kim", only_by_disabling))
  expect broken_rule(with_pairs(), user_id, db => db.pairs.remove("ann+bo")) == expected
}

test "only its two friends or a coordinator pause or resume a pair" {
  var start = with_pairs()
  is_paused = each(true, false)
  set_paused(edit start, "ann+bo", not is_paused)
  (user_id, expected) = each(("ann", ""), ("bo", ""), ("kim", ""), ("cy", only_own_pair))
  expect broken_rule(start, user_id, db => set_paused(edit db, "ann+bo", is_paused)) == expected
}

test "everyone in a pair has an age" {
  rule = "everyone in a pair has an age"
  id = each("ann", "bo")
  expect broken_rule(with_pairs(), id, db => db.profiles.remove(id)) == rule

  var start = with_volunteers()
  name_friend(edit start, "gus", "ann")
  expect broken_rule(start, "ann", db => add_pair(edit db, "gus", "ann")) == rule
}

fn crossed(
  a: Str,
  b: Str,
  c: Str,
  d: Str,
  answers: Four<Answer> = no_answers,
  status: Status = :proposed,
) -> Foursome {
  var foursome = Foursome("{a}+{b}", "{c}+{d}", Four { a, b, c, d }, Moment.epoch())
  for seat in Seat.all { foursome = foursome.with_answer(seat, answers.at(seat)) }
  foursome.with_status(status, Moment.epoch())
}

// The first two pairs are foursome 1.
fn with_foursome(answers: Four<Answer> = no_answers, status: Status = :proposed) -> State {
  var db = with_pairs()
  db.foursomes.put(1, crossed("ann", "bo", "cy", "di", answers: answers, status: status))
  db
}

fn become(edit db: State, answers: Four<Answer>, status: Status) {
  db.foursomes.put(1, crossed("ann", "bo", "cy", "di", answers: answers, status: status))
}

test "only a coordinator proposes or confirms" {
  (user_id, expected) = each(("kim", ""), ("ann", "only a coordinator proposes or confirms"))
  expect broken_rule(with_pairs(), user_id, db => become(edit db, no_answers, :proposed))
    == expected
  ready = with_foursome(all_unknown)
  expect broken_rule(ready, user_id, db => become(edit db, all_unknown, :confirmed)) == expected
}

test "confirming waits for all four to say unknown" {
  start = with_foursome(Four { ..all_unknown, d: each(Answer.awaited, Answer.known) })
  expect broken_rule(start, "di", db => become(edit db, all_unknown, :confirmed))
    .contains("all four")
}

test "nobody answers for someone else" {
  (start, answers) = (with_foursome(), Four { ..no_answers, c: Answer.unknown })
  expect broken_rule(start, "cy", db => become(edit db, answers, :proposed)) == ""
  expect broken_rule(start, each("ann", "di", "kim"), db => become(edit db, answers, :proposed))
    .contains("nobody answers")
  expect broken_rule(with_pairs(), "kim", db => become(edit db, answers, :proposed))
    .contains("nobody answers")
}

test "a foursome keeps its four people, and never goes back" {
  ended = with_foursome(all_unknown, each(Status.confirmed, Status.called_off(:pair_ended)))
  rule = "a foursome keeps its four people, and never goes back"
  expect broken_rule(ended, "kim", db => become(edit db, all_unknown, :proposed)) == rule
  expect broken_rule(ended, "kim", db => db.foursomes.remove(1)) == rule
  other = crossed("ann", "bo", "ed", "flo")
  expect broken_rule(with_foursome(), "kim", db => db.foursomes.put(1, other)) == rule
}

test "an answer in a confirmed foursome can only become known, and stays so" {
  knows_cy = Four { ..all_unknown, a: Answer.known }
  (start, recognized) =
    (with_foursome(all_unknown, :confirmed), with_foursome(knows_cy, :confirmed))
  (user_id, expected) = each(("ann", ""), ("kim", "nobody answers for someone else"))
  rule = broken_rule(start, user_id, db => {
    db.note_acquaintance("ann", "cy", Moment.epoch())
    become(edit db, knows_cy, :confirmed)
  })

  expect rule == expected
  expect broken_rule(recognized, user_id, db => become(edit db, all_unknown, :confirmed))
    .contains("never goes back")
}

test "an outsider can't call off a proposal" {
  reason = each(Reason.acquainted, Reason.by_coordinator, Reason.pair_ended)
  expect broken_rule(with_foursome(), "ed", db => become(edit db, no_answers, :called_off(reason)))
    == "only its four people or a coordinator change a foursome"
}

test "a foursome is called off only for the reason that's saved" {
  (user_id, reason) =
    (each("ann", "kim"), each(Reason.acquainted, :by_coordinator, :pair_ended, :after_confirmation))
  rule =
    broken_rule(with_foursome(), user_id, db => become(edit db, no_answers, :called_off(reason)))
  is_true = user_id == "kim" and reason is :by_coordinator
  expect if is_true { rule == "" } else { rule.contains("the reason that's saved") }
}

// Returns what stops this call-off of a confirmed foursome. Its four have accounts, and
// `change_first` is given the first one's id.
fn rule_against_call_off(
  by: Role,
  reason: Reason,
  change_first: fn(edit saved_state.Tx, Str) fails error.Error,
) -> Text {
  var tx = saved_state.fake_tx("kim", Moment.epoch(), by.rank())
  var start = State {}
  var ids = List<Text>()
  for name in ["ann", "bo", "cy", "di"] {
    id = members.add_account(edit tx, "{name}@example.com", members.no_password(), database).id
    set_age(edit start, id, 30)
    ids.push(id)
  }

  change_first(edit tx, ids[0])
  if by is :volunteer { saved_state.act_as(edit tx, ids[0]) }
  confirmed = crossed(ids[0], ids[1], ids[2], ids[3], answers: all_unknown, status: :confirmed)
  start.foursomes.put(1, confirmed)
  var after = copy start
  after.foursomes.put(1, confirmed.with_status(:called_off(reason), Moment.epoch()))
  first_broken(start, after, edit tx)
}

test "only a coordinator calls off a confirmed foursome, and never as if it were a proposal" {
  expect rule_against_call_off(:coordinator, :after_confirmation, (_, _) => {}) == ""
  expect rule_against_call_off(:volunteer, :after_confirmation, (_, _) => {})
    .contains("the reason that's saved")
  reason = each(Reason.acquainted, :by_coordinator, :pair_ended)
  expect rule_against_call_off(each(Role.all), reason, (_, _) => {}).contains("never goes back")
}

test "a call-off leaves nobody waiting who is disabled" {
  rule = rule_against_call_off(:coordinator, :after_confirmation, (tx, id) => {
    members.disable(edit tx, id, members.allowed_by_app(), database)
  })

  expect rule.contains("leaves nobody waiting")
}

test "a foursome keeps the order that it was confirmed with, even from before there were any" {
  (rule, reversed) =
    ("a foursome keeps the order that it was confirmed with", Timetable(:stranger_first))
  var start = with_foursome(all_unknown, :confirmed)
  expect start.timetable_of(1).order is :friend_first and start.next_order() is :stranger_first
  expect broken_rule(start, "kim", db => db.timetables.put(1, reversed)) == rule
  start.timetables.put(1, reversed)
  expect broken_rule(start, "kim", db => db.timetables.remove(1)) == rule
}

const nine = Moment.epoch() + 9h

fn book(edit db: State, number: Int, pairing: Pairing, start: Moment) {
  db.timetables.put(number, db.timetable_of(number).with_start(pairing, start, start - 1h))
}

// Foursome 1 is confirmed, and Ann and Bo are booked.
fn with_booking() -> State {
  var db = with_foursome(all_unknown, :confirmed)
  book(edit db, 1, :ab, nine)
  db
}

fn rule_against(before: State, after: State, user_id: Str = "kim") -> Text {
  broken_rule(before, user_id, db => { db = copy after })
}

test "only a coordinator changes a conversation" {
  (user_id, expected) = each(("kim", ""), ("ann", "only a coordinator changes a conversation"))
  start = with_booking()
  var after = copy start
  if each(true, false) { book(edit after, 1, :ab, nine + 1h) } else { after.timetables.remove(1) }
  expect rule_against(start, after, user_id) == expected
}

test "a done conversation never changes" {
  var start = with_booking()
  booked = start.timetable_of(1)
  start.timetables.put(1, booked.with_done(:ab, nine))
  rule = "a done conversation never changes"
  expect broken_rule(start, "kim", db => db.timetables.put(1, booked)) == rule
  expect broken_rule(start, "kim", db => db.timetables.remove(1)) == rule
}

test "a foursome isn't called off once it has begun, or with its bookings left behind" {
  start = with_booking()
  var after = copy start
  become(edit after, all_unknown, :called_off(:after_confirmation))
  expect not books_only_the_confirmed(start, after)

  after.timetables.remove(1)
  expect books_only_the_confirmed(start, after)
  expect calls_off_nothing_begun(start, after, nine - 1ms)
  expect not calls_off_nothing_begun(start, after, nine)
}

test "only a confirmed foursome has bookings" {
  start = with_foursome(all_unknown)
  var after = copy start
  book(edit after, 1, :ab, nine)
  expect rule_against(start, after) == "only a confirmed foursome has bookings"
}

test "no two conversations overlap, in one foursome or in two" {
  var start = with_booking()
  start.foursomes.put(
    2,
    crossed("ed", "flo", "gus", "hal", answers: all_unknown, status: :confirmed),
  )
  if each(true, false) {
    start.timetables.put(1, start.timetable_of(1).with_done(:ab, nine))
  }

  var after = copy start
  minutes = each(-60, -59, 0, 59, 60)
  book(edit after, each(1, 2), :cd, nine + 1m * minutes)
  expect rule_against(start, after)
    == if minutes.abs() == 60 { "" } else { "no two conversations overlap" }
}

test "nobody is in two foursomes" {
  second = each(crossed("ann", "bo", "ed", "flo"), crossed("ed", "flo", "cy", "di"))
  taken = with_foursome(all_unknown, each(Status.proposed, Status.confirmed))
  expect broken_rule(taken, "kim", db => db.foursomes.put(2, second)).contains("two foursomes")
  free = with_foursome(status: :called_off(:by_coordinator))
  expect broken_rule(free, "kim", db => db.foursomes.put(2, second)) == ""
}

test "a foursome is two pairs of friends" {
  wrong = each(
    crossed("ann", "bo", "ann", "bo"),
    crossed("ann", "cy", "di", "bo"),
    Foursome("ann+bo", "cy+di", Four { a: "ann", b: "bo", c: "cy", d: "ed" }, Moment.epoch()),
  )

  expect broken_rule(with_pairs(), "kim", db => db.foursomes.put(1, wrong)).contains("two pairs of")
}

test "a paused pair isn't in a foursome" {
  (rule, pair_id) = ("a paused pair isn't in a foursome", each("ann+bo", "cy+di"))
  var start = with_pairs()
  set_paused(edit start, pair_id, true)
  expect broken_rule(start, "kim", db => become(edit db, no_answers, :proposed)) == rule
  expect broken_rule(with_foursome(), "kim", db => set_paused(edit db, pair_id, true)) == rule
  expect broken_rule(with_foursome(), "kim", db => set_paused(edit db, "ed+flo", true)) == ""
}

test "friends in a foursome stay paired, and keep their names and ages" {
  start = with_foursome()
  expect broken_rule(start, "ann", db => db.pairs.remove("ann+bo")).contains("stay paired")
  expect broken_rule(start, "di", db => db.names.put("di", "Di")).contains("a name doesn't change")
  expect broken_rule(start, "di", db => set_age(edit db, "di", 31))
    .contains("an age doesn't change")
  expect broken_rule(start, "ed", db => db.pairs.remove("ed+flo")) == ""
}

test "who knows whom is remembered" {
  var start = with_foursome()
  name_friend(edit start, "gus", "hal")
  set_age(edit start, "hal", 30)
  (rule, knows_cy) = ("who knows whom is remembered", Four { ..no_answers, a: Answer.known })
  pair = Pair { first: "gus", second: "hal", since: Moment.epoch() }
  expect broken_rule(start, "hal", db => db.pairs.put("new", pair)) == rule
  expect broken_rule(start, "ann", db => become(edit db, knows_cy, :proposed)) == rule
  expect broken_rule(start, "kim", db => db.acquaintances.remove(("ann", "bo"))) == rule
}

test "only one of the two puts them on record as knowing each other" {
  user_id = each("ann", "cy", "bo", "kim")
  rule = broken_rule(with_pairs(), user_id, db => db.note_acquaintance("ann", "cy", Moment.epoch()))
  expect if user_id is "ann" | "cy" { rule == "" } else { rule.contains("one of the two") }
}

test "people who know each other aren't proposed or confirmed as strangers" {
  var start = with_pairs()
  (one, other) = each(("ann", "cy"), ("cy", "ann"), ("bo", "di"), ("di", "bo"))
  start.note_acquaintance(one, other, Moment.epoch())
  expect broken_rule(start, "kim", db => become(edit db, no_answers, :proposed))
    .contains("proposed as strangers")

  become(edit start, all_unknown, :proposed)
  expect broken_rule(start, "kim", db => become(edit db, all_unknown, :confirmed))
    .contains("confirmed as strangers")
}

// Returns a change that makes an account with this role, and the account's id.
fn giving_role(role: Role) -> (saved_state.Tx, Text) {
  var tx = saved_state.fake_tx("kim", Moment.epoch(), Role.admin.rank())
  id = members.add_account(edit tx, "gus@example.com", members.no_password(), database).id
  members.set_role(edit tx, id, role.rank(), members.allowed_by_app(), database)
  (tx, id)
}

test "an address gets no second account" {
  (address, expected) = each(
    ("Max@xn--mller-kva.de", "That address already has an account, under another spelling."),
    ("max@muller.de", ""),
  )

  var tx = saved_state.fake_tx("kim", Moment.epoch(), Role.admin.rank()), after = State {}
  _ = members.add_account(edit tx, "max@müller.de", members.no_password(), database)
  after.names.put(members.add_account(edit tx, address, members.no_password(), database).id, "Max")
  expect first_broken(State {}, after, edit tx) == expected
}

test "a coordinator doesn't enter an age" {
  role = each(Role.all)
  var (tx, id) = giving_role(role)
  saved_state.act_as(edit tx, id)
  start = with_volunteers()
  var after = copy start
  after.names.put(id, "Gus")
  after.profiles.put(id, Private(id, Profile { age: 30, email: "gus@example.com" }))
  expect first_broken(start, after, edit tx)
    == if role is :volunteer { "" } else { "a coordinator doesn't enter an age" }
}

test "a volunteer goes by their account's address, from the start and ever after" {
  var (tx, id) = giving_role(:volunteer)
  saved_state.act_as(edit tx, id)
  var start = with_volunteers()
  start.names.put(id, "Gus")
  if each(true, false) {
    start.profiles.put(id, Private(id, Profile { age: 30, email: "gus@example.com" }))
  }

  var after = copy start
  after.profiles.put(id, Private(id, Profile { age: 30, email: "ann@example.com" }))
  expect first_broken(start, after, edit tx) == "a volunteer goes by their account's address"
}

test "an address can be respelled as its account's, even beside an old name that can't be read" {
  var (tx, id) = giving_role(:volunteer)
  saved_state.act_as(edit tx, id)
  var start = State {}
  start.names.put(id, ".")
  start.profiles.put(id, Private(id, Profile { age: 30, email: "earlier@example.com" }))
  var after = copy start
  after.profiles.put(id, Private(id, Profile { age: 30, email: "gus@example.com" }))
  expect first_broken(start, after, edit tx) == ""
}

test "a volunteer is made a coordinator only after leaving or being confirmed" {
  var (tx, id) = giving_role(each(Role.coordinator, :admin))
  var db = with_pairs()
  expect first_broken(db, db, edit tx) == ""

  set_age(edit db, id, 30)
  status = each(Status.proposed, :confirmed, :called_off(:by_coordinator))
  db.foursomes.put(1, crossed("ann", "bo", "cy", id, answers: all_unknown, status: status))
  rule = first_broken(db, db, edit tx)
  expect if status is :confirmed { rule == "" } else { rule.contains("only after leaving") }
}

// The proofs would allow this test to refuse every start.
test "a release starts on rows that agree with each other, and on no others" {
  var db = with_foursome(all_unknown, each(Status.proposed, :confirmed))
  called_off = crossed("ann", "bo", "ed", "flo", status: :called_off(:pair_ended))
  db.foursomes.put(0, called_off)

  set_paused(edit db, "ed+flo", true)
  expect db.has_valid_rows()

  match each(0..11) {
    0 => db.names.remove("ed")
    1 => db.profiles.remove("ed")
    2 => name_friend(edit db, "gus", "ed")
    3 => add_pair(edit db, "ed", "ann")
    4 => db.pairs.remove("cy+di")
    5 => set_paused(edit db, "cy+di", true)
    6 => db.foursomes.put(3, crossed("cy", "di", "ann", "bo"))
    7 => db.note_acquaintance("di", "bo", Moment.epoch())
    8 => db.foursomes.put(2, called_off)
    9 => name_friend(edit db, "ed", "ann")
    else => db.profiles.put("ed", Private("flo", Profile { age: 30, email: "ed@example.com" }))
  }

  expect not db.has_valid_rows()
}
