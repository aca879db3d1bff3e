// Lets eight volunteers and a coordinator do anything in any order. After each step, the server has
// to agree with the plain model in model.tests. Apart from that, `check_confirmed` looks for the
// harms in the brief, going only by what it has seen people do and by what the server shows them.
import calls { Edit, ExportCall, Seen }
import random
import server/scenarios { TestClient, power_loss, set_peer, start, start_build }
import ./appointments
import ./board
import ./bookings
import ./friends
import ./leaving
import ./main { play }
import ./model { Model, Person, Who, alert }
import ./notices
import ./pausing
import ./people
import ./profiles { Details }
import ./proposals { Progress }
import ./records
import ./roles { Role }
import ./roster
import ./schedule
import ./state
import ./strangers { Introduction }
import ./helpers/agenda { at, set_clock }
import ./helpers/mail { mail_since, mail_to, relay_comes_back }
import ./helpers/steps { asking, candidates_of, friend_of, listed, paired, say_unknown }
import ./helpers/tables { warnings_in_sheet }
import ./helpers/users { id_of, signed_in }

const names: List<Text> = ["Ann", "Bo", "Cy", "Di", "Ed", "Flo", "Gus", "Hal"]

// The range is narrow, so that candidates often tie.
type Years = Int where 20 <= it < 36

// From the start of March 8.
type HalfHours = Int where 0 <= it < 24

// `others_say_unknown` and `start_over` make it likelier that a run gets as far as confirming.
type Step =
  | propose(Who)
  | say_unknown(Who)
  | others_say_unknown(Who)
  | say_known(Who)
  | answer_late(Who, is_known: Bool)
  | confirm
  | call_off
  | call_off_confirmed(Who)
  | start_over(Who, friend: Who)
  | set_age(Who, Years)
  | ask(Who, friend: Who)
  | set_paused(Who, is_paused: Bool, by_coordinator: Bool)
  | end_pair(Who)
  | leave(Who)
  | set_disabled(Who, Bool)
  | set_role(Who, is_coordinator: Bool)
  | book(place: Who, HalfHours)
  | swap(place: Who, other_place: Who)
  | cancel(place: Who)
  | mark_done(place: Who)
  | wait_until(HalfHours)
  | restart(is_new_build: Bool)

// The sets have the names of a volunteer and of whom they were asked about.
data Study {
  kim: TestClient,
  volunteers: List<TestClient> = [],
  model: Model = Model {},
  build: Int = 0,
  said_unknown: Set<(Int, Text, Text)> = Set(),  // after the foursome's number
  said_known: Set<(Text, Text)> = Set(),
  confirmed: Map<Text, Int> = Map(),  // each volunteer's foursome, until it's called off
  events: Set<Text> = Set(),          // what has been done, refused or warned of
}

test "whatever people do, nobody is confirmed in two foursomes, or with someone they know" (
  steps: [Step; 24],
) with scenarios {
  set_time_limit(2m)
  play(() => { _ = run_study(steps) })
}

// Generated steps may seldom get far, so this draws its own, and counts the runs that do.
test "most of 20 weighted runs confirm a foursome, and they reach every kind of step"
    with scenarios {
  set_time_limit(5m)
  var runs_with = Map<Text, Int>()
  for seed in 0..20 {
    var rng = random.new(u64(seed))
    steps = List.filled_by(50, _ => draw_step(edit rng))
    play(() => {
      for event in run_study(steps) { runs_with.get_or_insert(event, 0) += 1 }
    })
  }

  expect (runs_with.get("confirm done") else 0) > 10
  refusable = [
    "answer late", "ask", "call off confirmed", "confirm", "end pair", "leave", "pause", "promote",
    "say unknown", "set age",
  ]
  for action in refusable {
    expect runs_with.has("{action} done") and runs_with.has("{action} refused")
  }

  for action in ["call off", "demote", "disable", "restart", "resume", "say known"] {
    expect runs_with.has("{action} done")
  }

  expect runs_with.has("Knows their stranger") and runs_with.has("Disabled")
}

test "whatever happened while the relay was down, each volunteer gets just the mail that's still true"
    with scenarios {
  set_time_limit(2m)
  var subjects = Set<Text>()
  proposing: List<Step> = [:propose(0)]
  confirming = proposing + [Step.others_say_unknown(0), :say_unknown(0), :confirm]
  for seed in 0..40 {
    var rng = random.new(u64(seed))
    opening = if seed < 20 { proposing } else { confirming }
    steps = opening + List.filled_by(seed, _ => draw_step(edit rng))
    play(() => {
      for subject in run_without_relay(steps) { subjects.add(subject) }
    })
  }

  expect subjects.size == notices.Kind.all.size
}

test "two foursomes share the suite, whatever is booked, swapped, canceled, done or called off"
    with scenarios {
  set_time_limit(5m)
  var events = Set<Text>()
  for seed in 0..10 {
    var rng = random.new(u64(seed))
    var steps: List<Step> = [
      :propose(0), :propose(0), :others_say_unknown(0), :say_unknown(0), :confirm,
    ]
    for n in 0..96 { steps.push(draw_booking_step(edit rng, HalfHours(n / 4))) }
    for at in reverse 10..steps.size by 3 {
      steps.insert(at, :swap(place: Who(rng.below(4)), other_place: Who(rng.below(6))))
    }

    play(() => {
      for event in run_study(steps) { events.add(event) }
    })
  }

  for action in ["book", "call off confirmed", "cancel", "mark", "swap"] {
    expect events.has("{action} done") and events.has("{action} refused")
  }

  expect events.has("second kind done")
  expect events.has("swapped in one foursome") and events.has("swapped between two")
}

fn draw_booking_step(edit rng: random.Rng, now: HalfHours) -> Step {
  who = Who(rng.below(8))
  match rng.below(60) {
    0..=29 => :book(place: who, HalfHours(now + rng.below(min(10, 24 - now))))
    30..=33 => :cancel(place: who)
    34..=45 => :mark_done(place: Who(rng.below(3)))
    46..=55 => :wait_until(now)
    56..=57 => :set_disabled(who, rng.below(3) == 0)
    58 => :call_off_confirmed(who)
    else => :restart(is_new_build: true)
  }
}

// Returns the subjects of the mails that go out once the relay is back.
fn run_without_relay(steps: [Step]) -> List<Text> {
  var study = new_study()
  set_peer("smtp", :down)
  for step in steps {
    study.take_step(step)
    if step is :propose(_) {
      _ = works(study.kim, Server.proposals.remind(study.model.proposed.size))
    }
  }

  since = relay_comes_back()
  for n, person in study.model.people {
    sent = mail_to(names[n], since).map(it => it.subject)
    news = study.model.news_for(Who(n))
    expect sent.filter(it => not news.has(it)) == person.other_mail()
    if person.was_proposed { expect news.filter(it => not sent.has(it)) == [] }
  }

  expect mail_to("admin", since).map(it => it.subject)
    == List.filled(study.model.admin_alerts, alert)

  mail_since(since).map(it => it.subject)
}

fn draw_step(edit rng: random.Rng) -> Step {
  (who, other, coin) = (Who(rng.below(8)), Who(rng.below(8)), rng.below(2) == 0)
  match rng.below(68) {
    0..=9 => :propose(who)
    10..=12 => :say_unknown(who)
    13..=24 => :others_say_unknown(who)
    25..=26 => :say_known(who)
    27..=36 => :confirm
    37 => :call_off
    38..=39 => :start_over(who, friend: if coin { other } else { Who(who ^ 1) })
    40..=42 => :set_age(who, Years(20 + rng.below(16)))
    43..=44 => :ask(who, friend: other)
    45..=49 => :set_paused(who, is_paused: rng.below(2) == 0, by_coordinator: coin)
    50 => :end_pair(who)
    51 => :leave(who)
    52..=54 => :set_disabled(who, rng.below(3) == 0)
    55..=58 => :set_role(who, is_coordinator: coin)
    59..=62 => :answer_late(who, is_known: coin)
    63..=66 => :call_off_confirmed(who)
    else => :restart(is_new_build: coin)
  }
}

// The eight start as four pairs.
fn new_study() -> Study {
  var study = Study { kim: signed_in("admin") }
  for n in 0..4 {
    (first, second) = paired(names[2 * n], 20 + n, names[2 * n + 1], 30 + 2 * n)
    study.volunteers.extend([first, second])
    study.model.people.extend([Person { age: 20 + n }, Person { age: 30 + 2 * n }])
    _ = study.model.ask(Who(2 * n), Who(2 * n + 1))
    _ = study.model.ask(Who(2 * n + 1), Who(2 * n))
  }

  study
}

// Returns the events that came about.
fn run_study(steps: [Step]) -> Set<Text> {
  var study = new_study()
  for step in steps {
    study.take_step(step)
    study.check_confirmed()
    study.compare_with_model()
    study.compare_conversations()
  }

  study.events
}

fn Study.take_step(edit self, step: Step) {
  match step {
    :propose(place) => {
      candidates = candidates_of(@kim)
      if candidates.is_empty() { return }
      at = place % candidates.size
      @model.propose(copy @model.candidates()[at].1)
      expect @kim.send(Server.proposals.propose(Seen.of(candidates[at]))) == @model.proposed.size
    }
    :say_unknown(who) => @answer(who, is_known: false)
    :others_say_unknown(who) => for other in 0..8 {
      if other != who { @answer(Who(other), is_known: false) }
    }
    :say_known(who) => @answer(who, is_known: true)
    :answer_late(who, is_known) => @answer_late(who, is_known)
    :confirm => for it in @kim.send(Server.board.proposals()) {
      is_done = works(@kim, Server.proposals.confirm(it.number))
      expect is_done == it.is_ready
      @compare("confirm", is_done, @model.confirm(it.number))
    }
    :call_off => if @kim.send(Server.board.proposals()).first() is some(it) {
      progress = Progress { number: it.number, answers: it.answers }
      @kim.send(Server.proposals.call_off(Seen.of(progress)))
      @model.call_off(it.number)
      @events.add("call off done")
    }
    :call_off_confirmed(who) => {
      number = @model.proposed.last_where(it => it.people.has(who))?.number else return
      is_done = works(@kim, Server.proposals.call_off_confirmed(number))
      @compare("call off confirmed", is_done, @model.call_off_confirmed(number))
      if is_done { @confirmed.retain((_, it) => it != number) }
    }
    :start_over(who, friend) => for (one, other) in [(who, friend), (friend, who)] {
      for part in [Step.leave(one), :set_age(one, 25), :ask(one, friend: other)] {
        @take_step(part)
      }
    }
    :set_age(who, age) => @compare("set age", @enter_age(who, age), @model.set_age(who, age))
    :ask(who, friend) =>
      @compare("ask", works(@volunteers[who], asking(names[friend])), @model.ask(who, friend))
    :set_paused(who, is_paused, by_coordinator) => {
      pair_id = @pair_id(who) else return
      is_done = if by_coordinator {
        works(@kim, Server.pausing.set_any(pair_id, is_paused))
      } else {
        works(@volunteers[who], Server.pausing.set_own(pair_id, is_paused))
      }

      @compare(
        if is_paused { "pause" } else { "resume" },
        is_done,
        @model.set_paused(who, is_paused, by_coordinator),
      )
    }
    :end_pair(who) => {
      ending = Server.leaving.end_pair(@pair_id(who) else return)
      @compare("end pair", works(@volunteers[who], ending), @model.end_pair(who))
    }
    :leave(who) =>
      @compare("leave", works(@volunteers[who], Server.leaving.leave()), @model.leave(who))
    :set_disabled(who, is_disabled) => {
      was_disabled = @model.people[who].is_disabled
      @kim.send(Server.people.set_disabled(id_of(@kim, names[who]), is_disabled))
      @model.set_disabled(who, is_disabled)
      if was_disabled and not is_disabled { @volunteers[who] = signed_in(names[who]) }
      if is_disabled { @events.add("disable done") }
    }
    :set_role(who, is_coordinator) => {
      role = if is_coordinator { Role.coordinator } else { Role.volunteer }
      is_done = works(@kim, Server.people.set_role(id_of(@kim, names[who]), role))
      @compare(
        if is_coordinator { "promote" } else { "demote" },
        is_done,
        @model.set_role(who, is_coordinator),
      )
    }
    :book(place, start) => {
      (seen, people) = @conversation_at(place) else return
      is_done = works(@kim, Server.bookings.book(seen, at(clock_at(start))))
      @compare("book", is_done, @model.book(people, start))
    }
    :swap(place, other_place) => {
      (seen, people) = @conversation_at(place) else return
      (other_seen, others) = @conversation_at(other_place) else return
      is_done = works(@kim, Server.bookings.swap(seen, other_seen))
      @compare("swap", is_done, @model.swap(people, others))
      if not is_done { return }
      is_one = seen.value.number == other_seen.value.number
      @events.add(if is_one { "swapped in one foursome" } else { "swapped between two" })
    }
    :cancel(place) => {
      (seen, people) = @conversation_at(place) else return
      @compare("cancel", works(@kim, Server.bookings.cancel(seen)), @model.cancel(people))
    }
    :mark_done(place) => {
      (seen, people) = @conversation_at(place) else return
      @compare("mark", works(@kim, Server.bookings.mark_done(seen)), @model.mark_done(people))
      if @model.talks.any(it => it.is_done and not it.is_first) { @events.add("second kind done") }
    }
    :wait_until(now) => if now > @model.now {
      @model.now = now
      set_clock(clock_at(now))
    }
    :restart(is_new_build) => {
      power_loss()
      if is_new_build { @build += 1 }
      start_build(@build, [])
      @events.add("restart done")
    }
  }
}

fn Study.compare(edit self, action: Str, is_done: Bool, is_allowed: Bool) {
  expect (action, is_done) == (action, is_allowed)
  @events.add("{action} {if is_done { "done" } else { "refused" }}")
}

// Returns none if they have no pair, or can't sign in to see it.
fn Study.pair_id(self, who: Who) -> Text? {
  if @model.people[who].is_disabled { return none }
  @volunteers[who].send(Server.friends.mine()).pair?.id
}

fn Study.enter_age(self, who: Who, age: state.Age) -> Bool {
  details = Details { name: names[who], age }
  was = @model.people[who].age else return works(@volunteers[who], Server.profiles.enroll(details))
  change = Edit.of(Details { name: names[who], age: was }, details)
  works(@volunteers[who], Server.profiles.update(change))
}

fn Study.answer(edit self, who: Who, is_known: Bool) {
  if @model.people[who].is_disabled { return }
  volunteer = copy @volunteers[who]
  (:asked(asked) | :answered(asked) | :confirmed(asked) | :recognized(asked)) =
    volunteer.send(Server.strangers.mine()) else return
  is_done = works(volunteer, Server.strangers.answer(Seen.of(asked), is_known))
  @compare(
    if is_known { "say known" } else { "say unknown" },
    is_done,
    @model.answer(who, is_known),
  )
  if not is_done { return }
  if is_known {
    @said_known.add((names[who], asked.stranger_name))
  } else {
    @said_unknown.add((asked.number, names[who], asked.stranger_name))
  }
}

// Answers about their last foursome that was called off, as a screen that's out of date would.
fn Study.answer_late(edit self, who: Who, is_known: Bool) {
  if @model.people[who].is_disabled { return }
  standing = @model.group_of(who)?.number
  group =
    copy @model.proposed.last_where(it => it.people.has(who) and it.number != standing) else return
  stranger = group.stranger_of(who)
  seen = Seen.of(Introduction { number: group.number, stranger_name: names[stranger] })
  is_done = works(@volunteers[who], Server.strangers.answer(seen, is_known))
  @compare("answer late", is_done, @model.answer_late(who, stranger, is_known))
  if is_done { @said_known.add((names[who], names[stranger])) }
}

fn Study.check_confirmed(edit self) {
  rows = @kim.send(Server.records.confirmed())
  everyone = @kim.send(Server.roster.list())
  for row in rows {
    if not @confirmed.has(row.name) { expect not @said_known.has((row.name, row.stranger)) }
    expect @confirmed.get_or_insert(row.name, row.foursome) == row.foursome
    expect @said_unknown.has((row.foursome, row.name, row.stranger))
    expect everyone.first_where(it => it.name == row.name)?.friend == row.friend
  }

  expect rows.size == @confirmed.size
  sheet = warnings_in_sheet(@kim)
  for (_, warning) in sheet { @events.add(warning) }
  expect sheet[1..] == rows.map(row => {
    var warnings = List<Text>()
    if @said_known.has((row.name, row.stranger)) { warnings.push("Knows their stranger") }
    if everyone.any(it => it.id == row.id and it.stage is :disabled) { warnings.push("Disabled") }
    (copy row.name, warnings.join("; "))
  })
}

fn Study.compare_with_model(self) {
  expect listed(@kim) == @model.candidates().map(((gap, four)) => {
    "{names[four[0]]}-{names[four[2]]} {names[four[1]]}-{names[four[3]]} {gap}"
  })

  everyone = @kim.send(Server.roster.list())
  for n, person in @model.people {
    who = Who(n)
    entry = everyone.first_where(it => it.name == names[who]) else panic("they aren't listed")
    friend = @model.friend_of(who).map(it => copy names[it])
    expect entry.age == person.age and entry.friend == friend
    if person.is_disabled { continue }

    expect friend_of(@volunteers[who]) == friend
    shown = @volunteers[who].send(Server.strangers.mine())
    group = @model.group_of(who) else {
      expect shown is :none_yet | :fell_through
      continue
    }

    it = Introduction { number: group.number, stranger_name: names[group.stranger_of(who)] }
    expect shown
      == if group.recognized.has(who) {
        :recognized(it)
      } else if group.is_confirmed {
        :confirmed(it)
      } else if group.said_unknown.has(who) {
        :answered(it)
      } else {
        :asked(it)
      }
  }
}

fn clock_at(half_hours: Int) -> Text {
  "{(half_hours / 2).zero_pad(2)}:{(half_hours % 2 * 30).zero_pad(2)}"
}

fn Study.conversation_at(self, place: Who) -> (Seen<bookings.Version>, List<Who>)? {
  entries = @kim.send(Server.schedule.list()).entries
  if entries.is_empty() { return none }
  entry = entries[place % entries.size]
  (
    Seen.of(entry.version),
    [entry.one, entry.other].map(it => Who(names.find(it.name) else panic("not in the cast"))),
  )
}

fn Study.compare_conversations(self) {
  for n, person in @model.people {
    if person.is_disabled { continue }
    talks = @model.talks.filter(it => it.people.has(Who(n))).sorted_by(it => it.start)
    own = @volunteers[n].send(Server.appointments.mine()) else {
      expect @model.group_of(Who(n))?.is_confirmed != true
      continue
    }

    expect @model.group_of(Who(n))?.is_stranger_first == (own.first.kind is :stranger)
    expect [own.first, own.second].filter_map(it => ((try it.start).clock(), it.status is :done))
      == talks.map(it => (clock_at(it.start), it.is_done))
  }
}

// A call may be refused, but never by a broken rule or a panic.
fn works<T: Owned>(client: TestClient, call: ExportCall<T>) -> Bool {
  status = client.post_call(call).status()
  expect status < 500
  status == 200
}
