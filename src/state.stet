// What the server saves. Rows are held in memory, and each change is synced to a log on disk before
// the reply is sent. rules.stet has the rules that every change follows, and valid.stet what they
// keep true.
part rules
part unmailed
part valid

import unicode
import server/members
import server/private_rows
import server/private_rows { Private }
import server/saved_state
import server/store
import ../share/conversations { Order, Pairing, length }
import ../share/seats { Four, Seat }
import ./addresses
import ./foursome { Foursome, all_unknown, no_answers }
import ./roles { Role }
import ./timetable { Timetable }

// A form shows the message that follows each `where`.
pub type UserName = Text
  where not it.is_blank() and it.char_count() <= 100, "Enter a name of up to 100 characters."

// A stranger is recognized by their name alone. A few letters, such as U+3164, are drawn as
// nothing.
pub fn is_readable(name: Str) -> Bool {
  name.chars.any(it => unicode.is_letter(it) and not unicode.is_default_ignorable(it))
}

pub type Age = Int where 18 <= it <= 120, "The study is for adults. Enter an age from 18 to 120."

// All that's kept about a volunteer, besides their name. `email` is `addresses.canonical`.
pub data Profile { age: Age, email: Text }

// One volunteer's word that they signed up with whoever has the address `to`. That person may not
// have joined yet. Both are `addresses.canonical`.
pub data FriendRequest { from: Text, to: Text, is_declined: Bool = false }

pub data RequestIndexes { open_to: store.Index<Text> }

pub RequestIndexes is store.Indexes<Text, FriendRequest> {
  fn add_keys(edit self, _id: Text, request: FriendRequest) {
    if not request.is_declined { @open_to.add(request.to) }
  }
}

// Two friends. `first` named `second`, who confirmed it.
pub data Pair { first: Text, second: Text, since: Moment, is_paused: Bool = false }
  where first != second

pub fn Pair.friend_of(self, id: Str) -> Str {
  if id == @first { @second } else { @first }
}

// This pair takes seats a and b, and `lower` takes c and d.
pub fn Pair.seated_with(self, lower: Pair, is_swapped: Bool) -> Four<Text> {
  claim result.a == @first and result.b == @second
  claim (result.c, result.d)
    == if is_swapped { (lower.second, lower.first) } else { (lower.first, lower.second) }

  if is_swapped {
    Four { a: @first, b: @second, c: lower.second, d: lower.first }
  } else {
    Four { a: @first, b: @second, c: lower.first, d: lower.second }
  }
}

pub data PairIndexes { member: store.Index<Text> }

pub PairIndexes is store.Indexes<Text, Pair> {
  fn add_keys(edit self, _id: Text, pair: Pair) {
    @member.add(pair.first)
    @member.add(pair.second)
  }
}

pub data FoursomeIndexes { standing: store.Index<Text>, member: store.Index<Text> }

pub FoursomeIndexes is store.Indexes<Int, Foursome> {
  fn add_keys(edit self, _number: Int, foursome: Foursome) {
    add_four(edit @member, foursome.volunteers)
    if foursome.stands() { add_four(edit @standing, foursome.volunteers) }
  }
}

fn add_four(edit index: store.Index<Text>, ids: Four<Text>) {
  claim every id: Text {
    index.has(id)
      == ((old index).has(id) or id == ids.a or id == ids.b or id == ids.c or id == ids.d)
  }

  index.add(ids.a)
  index.add(ids.b)
  index.add(ids.c)
  index.add(ids.d)
}

pub type State {
  pub names: store.Table<Text, UserName> = store.Table(),             // by user id
  pub profiles: store.Table<Text, Private<Profile>> = store.Table(),  // by user id

  // By the id of the volunteer who is asking.
  pub requests: store.Table<Text, FriendRequest, store.InMemory, RequestIndexes> = store.Table(),
  pub pairs: store.Table<Text, Pair, store.InMemory, PairIndexes> = store.Table(),

  // By number, from 1.
  pub foursomes: store.Table<Int, Foursome, store.InMemory, FoursomeIndexes> = store.Table(),

  // By the number of a foursome that has been confirmed. Read one with `timetable_of`.
  pub timetables: store.Table<Int, Timetable> = store.Table(),

  // When each mail that's still owed was queued. See unmailed.stet.
  unmailed: store.Table<UnmailedKey, Moment> = store.Table(),

  // When one volunteer was first found to know another, by their two ids. The keys are the secret,
  // so the table itself is private, and main.stet lists who may ask about it.
  acquaintances: store.Table<(Text, Text), Moment> = store.Table(),
}

pub State is store.Tables

pub fn State.pair_count(self, volunteer_id: Str) -> Int {
  claim (result > 0) == any id: Text { @is_in_pair(id, volunteer_id) }
  claim every one: Text {
    every other: Text {
      if one != other and @is_in_pair(one, volunteer_id) and @is_in_pair(other, volunteer_id) {
        result > 1
      }
    }
  }

  @pairs.count_by(it => it.member, volunteer_id)
}

// Returns a volunteer's pair, after its id.
pub fn State.pair_of(self, volunteer_id: Str) -> (Text, Pair)? {
  claim if result is some((id, pair)) {
    @pairs.row(id) == pair and @is_in_pair(id, volunteer_id)
  } else {
    every id: Text { not @is_in_pair(id, volunteer_id) }
  }

  @pairs.all_with_key(it => it.member, volunteer_id).to_list().first()
}

// Whether a volunteer is in a foursome that's proposed or confirmed.
pub fn State.is_in_foursome(self, volunteer_id: Str) -> Bool {
  claim result == any number: Int { @has_seat_for(number, volunteer_id) }

  @foursome_count(volunteer_id) > 0
}

fn State.foursome_count(self, volunteer_id: Str) -> Int {
  @foursomes.count_by(it => it.standing, volunteer_id)
}

// Returns a volunteer's newest foursome, whatever became of it, after its number.
pub fn State.last_foursome_of(self, volunteer_id: Str) -> (Int, Foursome)? {
  claim if result is some((number, foursome)) {
    @foursomes.row(number) == foursome and @was_seated_in(number, volunteer_id)
  }

  claim every number: Int {
    if @was_seated_in(number, volunteer_id) { result is some((last, _)) and number <= last }
  }

  @foursomes.all_with_key(it => it.member, volunteer_id).to_list().last()
}

pub fn State.is_confirmed(self, volunteer_id: Str) -> Bool {
  @last_foursome_of(volunteer_id) is some((_, foursome)) and foursome.status is :confirmed
}

// A foursome that was confirmed before there were timetables has no row until it needs one.
pub fn State.timetable_of(self, number: Int) -> Timetable {
  @timetables.get(number) else Timetable(:friend_first)
}

pub fn State.volunteers_in(self, number: Int, pairing: Pairing) -> (Text, Text) {
  ids = @foursomes.get(number)?.volunteers else panic("a conversation has a foursome")
  (ids.at(pairing.one), ids.at(pairing.other))
}

// Returns another conversation, in any foursome, that this one would overlap if it had this start.
pub fn State.clash_with(self, number: Int, pairing: Pairing, start: Moment) -> (Int, Pairing)? {
  claim (result is none) == @is_suite_free(number, pairing, start)

  for (other_number, times) in @timetables.all().to_list() {
    for other in Pairing.all {
      if (other_number, other) != (number, pairing)
          and times.start(other) is some(it)
          and it < start + length
          and start < it + length {
        return (other_number, other)
      }
    }
  }

  none
}

// Returns the order that fewer of the confirmed foursomes have.
pub fn State.next_order(self) -> Order {
  if @confirmed_with(:stranger_first) < @confirmed_with(:friend_first) {
    :stranger_first
  } else {
    :friend_first
  }
}

fn State.confirmed_with(self, order: Order) -> Int {
  @foursomes.all().to_list().count(((number, it)) => {
    it.status is :confirmed and @timetable_of(number).order == order
  })
}

pub fn State.note_acquaintance(edit self, id: Str, other_id: Str, now: Moment) {
  if not @acquaintances.has((id, other_id)) { @acquaintances.put((id, other_id), now) }
}

pub fn State.known_to(self, id: Str) -> List<Text> {
  claim every other_id: Text { result.has(other_id) == @is_on_record(id, other_id) }

  @acquaintances.all().under(id).keys().map(((_, other_id)) => other_id)
}

pub fn State.are_acquainted(self, one: Str, other: Str) -> Bool {
  @acquaintances.has((one, other)) or @acquaintances.has((other, one))
}

pub const database = saved_state.Database<State>.new()

// Users sign in with an email address that they've shown is theirs. Their session is in a cookie.
pub const store_options: saved_state.Options = saved_state.Options {
  members: members.Options {
    token_transport: :cookie,
    names: :confirmed_emails,
    top_role: Role.admin.rank(),  // so that an admin who leaves can be removed by another
  },
}
