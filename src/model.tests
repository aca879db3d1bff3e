// A plain model of the study, written from SPEC.md and NOTES.md, for study.tests to compare the
// server with. It shares no code with it. Each method that acts returns whether that's allowed.

pub type Who = Int where 0 <= it < 8

// `was_proposed` counts from when they last joined the study. `alerts` is how many times someone
// has recognized a confirmed stranger while this person was a coordinator who could sign in.
pub data Person {
  age: Int?,
  asking: Who? = none,
  was_proposed: Bool = false,
  is_coordinator: Bool = false,
  is_disabled: Bool = false,
  alerts: Int = 0,
  pair_news: Text? = none,  // the subject of a mail about their pair that has stayed true
}

fn Person.is_on_duty(self) -> Bool { @is_coordinator and not @is_disabled }

pub data Friends { first: Who, second: Who, is_paused: Bool = false }

// The first meets the third, and the second meets the fourth.
pub data Group {
  number: Int,
  people: List<Who>,
  said_unknown: List<Who> = [],
  is_confirmed: Bool = false,
  recognized: List<Who> = [],  // those who have said "known" since it was confirmed
  is_stranger_first: Bool = false,
}

// A conversation that's booked or done. The model's times are in half hours.
pub data Talk { number: Int, people: List<Who>, is_first: Bool, start: Int, is_done: Bool = false }

// `groups` has the foursomes that are proposed or confirmed, and `proposed` has all there have
// been.
pub data Model {
  people: List<Person> = [],
  pairs: List<Friends> = [],
  groups: List<Group> = [],
  known: List<(Who, Who)> = [],
  proposed: List<Group> = [],
  admin_alerts: Int = 0,
  talks: List<Talk> = [],
  now: Int = -1,
}

pub fn Model.friend_of(self, who: Who) -> Who? {
  pair = @pairs[try @pair_at(who)]
  if pair.first == who { pair.second } else { pair.first }
}

pub fn Model.pair_at(self, who: Who) -> Size? {
  @pairs.find_where(it => it.first == who or it.second == who)
}

pub fn Model.group_of(self, who: Who) -> Group? {
  copy try @groups.first_where(it => it.people.has(who))
}

pub fn Group.stranger_of(self, who: Who) -> Who {
  @people[((@people.find(who) else panic("they aren't in it")) + 2) % 4]
}

fn Model.is_confirmed(self, who: Who) -> Bool { @group_of(who)?.is_confirmed == true }

// Returns each candidate's largest gap and its four people, with the best first.
pub fn Model.candidates(self) -> List<(Int, List<Who>)> {
  waiting = @pairs.filter(it => not it.is_paused and @group_of(it.first) is none)
  var found = List<(Int, Int, List<Who>)>()
  for i, upper in waiting {
    for lower in waiting[i + 1..] {
      ways = [(lower.first, lower.second), (lower.second, lower.first)].filter_map(
        ((c, d)) => @crossing(upper.first, upper.second, c, d)
      )
      if ways.min_by(it => (it.0, it.1)) is some(best) { found.push(best) }
    }
  }

  found.sorted_by(it => (it.0, it.1)).map(it => (it.0, copy it.2))
}

fn Model.crossing(self, a: Who, b: Who, c: Who, d: Who) -> (Int, Int, List<Who>)? {
  meetings = [(a, c), (c, a), (b, d), (d, b)]
  if meetings.any(it => @known.has(it)) { return none }
  gaps = meetings.map(((who, stranger)) => {
    (@age_of(stranger) - @age_of(@friend_of(who) else panic("no friend"))).abs()
  })

  (gaps.max() else 0, gaps.sum(), [a, b, c, d])
}

fn Model.age_of(self, who: Who) -> Int { @people[who].age else panic("a friend has no age") }

// Returns the subjects of the mails about a foursome that it would be true to send them now.
pub fn Model.news_for(self, who: Who) -> List<Text> {
  if @people[who].age is none { return [] }
  group = @group_of(who) else return ["Your foursome isn't going ahead"]
  if group.is_confirmed { return ["Your foursome is confirmed"] }
  if group.said_unknown.has(who) { return [] }
  ["Do you know this person?", "We still need your answer"]
}

pub const alert: Text = "A volunteer knows their stranger"

// Returns the subjects of all the other mails that are due, if none has been sent yet.
pub fn Person.other_mail(self) -> List<Text> {
  var subjects = List.filled(if @is_on_duty() { @alerts } else { 0 }, alert)
  if @age is not none and @pair_news is some(subject) { subjects.push(subject) }
  subjects
}

// ## What volunteers do

pub fn Model.set_age(edit self, who: Who, age: Int) -> Bool {
  Person { is_coordinator, is_disabled, .. } = @people[who]
  if is_coordinator or is_disabled or @group_of(who) is not none { return false }
  @people[who].age = age
  true
}

pub fn Model.ask(edit self, who: Who, friend: Who) -> Bool {
  if who == friend or @people[who].age is none or @pair_at(who) is not none { return false }
  if @people[friend].asking == who {
    @pairs.push(Friends { first: friend, second: who })
    @known.push((friend, who))
    for it in [friend, who] {
      @people[it].asking = none
      @people[it].pair_news = none
    }
  } else {
    @people[who].asking = friend
  }

  true
}

pub fn Model.set_paused(edit self, who: Who, is_paused: Bool, by_coordinator: Bool) -> Bool {
  at = @pair_at(who) else return false
  if is_paused and @group_of(who) is not none { return false }
  if @pairs[at].is_paused == is_paused { return true }
  @pairs[at].is_paused = is_paused
  for it in [@pairs[at].first, @pairs[at].second] {
    @people[it].pair_news = if is_paused and (by_coordinator or it != who) {
      "Your pair is paused"
    } else {
      none
    }
  }

  true
}

pub fn Model.answer(edit self, who: Who, is_known: Bool) -> Bool {
  at = @groups.find_where(it => it.people.has(who)) else return false
  if @groups[at].is_confirmed {
    if is_known { @recognize(at, who) }
    return is_known
  }

  if is_known {
    @known.push((who, @groups.remove(at).stranger_of(who)))
  } else if not @groups[at].said_unknown.has(who) {
    @groups[at].said_unknown.push(who)
  }

  true
}

fn Model.recognize(edit self, at: Size, who: Who) {
  if @groups[at].recognized.has(who) { return }
  @groups[at].recognized.push(who)
  @known.push((who, @groups[at].stranger_of(who)))
  @admin_alerts += 1
  for edit person in @people {
    if person.is_on_duty() { person.alerts += 1 }
  }
}

// Not knowing someone only counts for the proposal that asked. Knowing them counts for good.
pub fn Model.answer_late(edit self, who: Who, stranger: Who, is_known: Bool) -> Bool {
  if not is_known { return false }
  if @group_of(who)?.stranger_of(who) == stranger { return @answer(who, is_known: true) }
  @known.push((who, stranger))
  true
}

pub fn Model.end_pair(edit self, who: Who, tells_friend: Bool = true) -> Bool {
  at = @pair_at(who) else return false
  if @is_confirmed(who) { return false }
  is_told = tells_friend and @group_of(who) is none
  for it in [@pairs[at].first, @pairs[at].second] {
    @people[it].pair_news = if is_told and it != who { "Your pair has ended" } else { none }
  }

  @groups.retain(it => not it.people.has(who))
  _ = @pairs.remove(at)
  true
}

pub fn Model.leave(edit self, who: Who) -> Bool {
  if @people[who].is_disabled or @is_confirmed(who) { return false }
  @remove(who, tells_friend: true)
  true
}

fn Model.remove(edit self, who: Who, tells_friend: Bool) {
  _ = @end_pair(who, tells_friend: tells_friend)
  @people[who].age = none
  @people[who].was_proposed = false
  @people[who].asking = none
}

// ## What coordinators do

pub fn Model.propose(edit self, people: [Who]) {
  for who in people { @people[who].was_proposed = true }
  group = Group { number: @proposed.size + 1, people: copy people }
  @proposed.push(group)
  @groups.push(group)
}

pub fn Model.confirm(edit self, number: Int) -> Bool {
  at = @groups.find_where(it => it.number == number and not it.is_confirmed) else return false
  if @groups[at].said_unknown.size < 4 { return false }
  confirmed = @groups.filter(it => it.is_confirmed)
  @groups[at].is_stranger_first = 2 * confirmed.count(it => it.is_stranger_first) < confirmed.size
  @groups[at].is_confirmed = true
  true
}

pub fn Model.call_off(edit self, number: Int) { @groups.retain(it => it.number != number) }

pub fn Model.call_off_confirmed(edit self, number: Int) -> Bool {
  at = @groups.find_where(it => it.number == number and it.is_confirmed) else return false
  if @talks.any(it => it.number == number and (it.is_done or it.start <= @now)) { return false }
  @talks.retain(it => it.number != number)
  for who in @groups.remove(at).people {
    if @people[who].is_disabled or @people[who].is_coordinator { @remove(who, tells_friend: false) }
  }

  true
}

pub fn Model.set_disabled(edit self, who: Who, is_disabled: Bool) {
  if is_disabled { _ = @leave(who) }
  @people[who].is_disabled = is_disabled
}

pub fn Model.set_role(edit self, who: Who, is_coordinator: Bool) -> Bool {
  if is_coordinator and @people[who].age is not none and not @is_confirmed(who) { return false }
  @people[who].is_coordinator = is_coordinator
  true
}

// ## Conversations

pub fn Model.book(edit self, people: List<Who>, start: Int) -> Bool {
  group = @group_of(people[0]) else return false
  is_first = (group.stranger_of(people[0]) == people[1]) == group.is_stranger_first
  if start <= @now or people.any(it => @people[it].is_disabled) { return false }
  if @talks.any(it => it.people == people and it.is_done) { return false }
  var others = @talks.filter(it => it.people != people)
  if others.any(it => (it.start - start).abs() < 2) { return false }
  other_kind = others.filter(it => it.number == group.number and it.is_first != is_first)
  if is_first and other_kind.any(it => it.start < start) { return false }
  if not is_first and other_kind.count(it => it.start < start) < 2 { return false }
  others.push(Talk { number: group.number, people, is_first, start })
  @talks = others
  true
}

pub fn Model.swap(edit self, people: List<Who>, others: List<Who>) -> Bool {
  one = @talks.find_where(it => it.people == people) else return false
  other = @talks.find_where(it => it.people == others) else return false
  if one == other or (people + others).any(it => @people[it].is_disabled) { return false }
  if [one, other].any(it => @talks[it].is_done or @talks[it].start <= @now) { return false }
  var talks = @talks
  talks[one].start = @talks[other].start
  talks[other].start = @talks[one].start
  for first in talks.filter(it => it.is_first) {
    if talks.any(it => it.number == first.number and not it.is_first and it.start < first.start) {
      return false
    }
  }

  @talks = talks
  true
}

pub fn Model.cancel(edit self, people: List<Who>) -> Bool {
  at = @talks.find_where(it => it.people == people and not it.is_done) else return false
  talk = @talks.remove(at)
  if talk.is_first { @talks.retain(it => it.number != talk.number or it.is_first) }
  true
}

pub fn Model.mark_done(edit self, people: List<Who>) -> Bool {
  at = @talks.find_where(it => it.people == people and not it.is_done) else return false
  done = @talks.count(it => it.number == @talks[at].number and it.is_first and it.is_done)
  if @now < @talks[at].start or (not @talks[at].is_first and done < 2) { return false }
  @talks[at].is_done = true
  true
}
