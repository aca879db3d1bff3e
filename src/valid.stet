// What's true of all the saved rows at once. rules.stet proves that every change keeps it true, so
// other proofs can rest on it.
part of state

pub spec fn State.is_valid(self) -> Bool {
  @every_age_has_a_name()
    and @every_asker_has_an_age()
    and @every_friend_has_an_age()
    and @no_friend_is_still_asking()
    and @nobody_is_in_two_pairs()
    and @every_foursome_is_two_active_pairs()
    and @nobody_is_in_two_foursomes()
    and @no_acquaintance_is_hidden()
    and @nothing_hides_a_foursome()
}

spec fn State.every_age_has_a_name(self) -> Bool {
  every id: Text {
    if @profiles.row(id) is some(profile) { profile.owner == id and @names.row(id) is not none }
  }
}

spec fn State.every_asker_has_an_age(self) -> Bool {
  every id: Text {
    if @requests.row(id) is not none { @profiles.row(id) is not none }
  }
}

spec fn State.every_friend_has_an_age(self) -> Bool {
  every id: Text {
    if @pairs.row(id) is some(pair) {
      @profiles.row(pair.first) is not none and @profiles.row(pair.second) is not none
    }
  }
}

spec fn State.no_friend_is_still_asking(self) -> Bool {
  every id: Text {
    if @pairs.row(id) is some(pair) {
      @requests.row(pair.first) is none and @requests.row(pair.second) is none
    }
  }
}

spec fn State.nobody_is_in_two_pairs(self) -> Bool {
  every one: Text {
    every other: Text {
      every id: Text {
        if @is_in_pair(one, id) and @is_in_pair(other, id) { one == other }
      }
    }
  }
}

spec fn State.nobody_is_in_two_foursomes(self) -> Bool {
  every one: Int {
    every other: Int {
      every id: Text {
        if @has_seat_for(one, id) and @has_seat_for(other, id) { one == other }
      }
    }
  }
}

spec fn State.every_foursome_is_two_active_pairs(self) -> Bool {
  every number: Int {
    if @foursomes.row(number) is some(it) and it.status is :proposed | :confirmed {
      @is_two_active_pairs(it)
    }
  }
}

// A volunteer is shown their newest foursome, so that has to be the one that they're in.
spec fn State.nothing_hides_a_foursome(self) -> Bool {
  every number: Int {
    every later: Int {
      every id: Text {
        if number < later and @has_seat_for(number, id) { not @was_seated_in(later, id) }
      }
    }
  }
}

// The harm that the study fears most, whatever the order in which people answer, pair up or leave.
// Two strangers are on record only if their foursome is confirmed, and has an answer that says so.
spec fn State.no_acquaintance_is_hidden(self) -> Bool {
  every number: Int {
    if @foursomes.row(number) is some(it) and it.status is :proposed | :confirmed {
      @shows_its_records(it)
    }
  }
}

spec fn State.shows_its_records(self, it: Foursome) -> Bool {
  ids = it.volunteers
  (it.status is :confirmed or @has_no_record_of(ids))
    and (it.answers.a is :known or not @is_on_record(ids.a, ids.c))
    and (it.answers.b is :known or not @is_on_record(ids.b, ids.d))
    and (it.answers.c is :known or not @is_on_record(ids.c, ids.a))
    and (it.answers.d is :known or not @is_on_record(ids.d, ids.b))
}

pub spec fn State.has_no_record_of(self, ids: Four<Text>) -> Bool {
  @acquaintances.row((ids.a, ids.c)) is none
    and @acquaintances.row((ids.c, ids.a)) is none
    and @acquaintances.row((ids.b, ids.d)) is none
    and @acquaintances.row((ids.d, ids.b)) is none
}

spec fn State.is_two_active_pairs(self, it: Foursome) -> Bool {
  it.upper_pair != it.lower_pair
    and is_active_pair(@pairs.row(it.upper_pair), it.volunteers.a, it.volunteers.b)
    and is_active_pair(@pairs.row(it.lower_pair), it.volunteers.c, it.volunteers.d)
}

spec fn is_active_pair(row: Pair?, one: Text, other: Text) -> Bool {
  row is some(pair)
    and not pair.is_paused
    and ((pair.first == one and pair.second == other)
      or (pair.first == other and pair.second == one))
}

pub spec fn State.is_in_pair(self, pair_id: Text, id: Text) -> Bool {
  @pairs.row(pair_id) is some(pair) and (pair.first == id or pair.second == id)
}

// Whether they're one of the four, whatever became of the foursome.
pub spec fn State.was_seated_in(self, number: Int, id: Text) -> Bool {
  @foursomes.row(number) is some(it)
    and (it.volunteers.a == id
      or it.volunteers.b == id
      or it.volunteers.c == id
      or it.volunteers.d == id)
}

pub spec fn State.has_seat_for(self, number: Int, id: Text) -> Bool {
  @was_seated_in(number, id) and @foursomes.row(number)?.status is some(:proposed | :confirmed)
}

pub spec fn State.age_of(self, id: Text) -> Age? {
  stored = try @profiles.row(id)
  stored.read(private_rows.read_as(id))?.age
}

pub spec fn State.is_on_record(self, id: Text, other_id: Text) -> Bool {
  @acquaintances.row((id, other_id)) is not none
}

// They have no age and no pair, or else their foursome is confirmed.
pub spec fn State.is_out_of_matching(self, id: Text) -> Bool {
  (@profiles.row(id) is none and every pair_id: Text { not @is_in_pair(pair_id, id) })
    or @is_in_confirmed_foursome(id)
}

pub spec fn State.is_in_confirmed_foursome(self, id: Text) -> Bool {
  any number: Int {
    @was_seated_in(number, id) and @foursomes.row(number)?.status == :confirmed
  }
}

// No other proof rests on these two, so they aren't part of `is_valid`.
pub spec fn State.has_no_overlap(self) -> Bool {
  every number: Int {
    every pairing: Pairing {
      if @timetables.row(number)?.start(pairing) is some(start) {
        @is_suite_free(number, pairing, start)
      }
    }
  }
}

spec fn State.every_booking_is_confirmed(self) -> Bool {
  every number: Int {
    every pairing: Pairing {
      if @timetables.row(number)?.start(pairing) is not none {
        @foursomes.row(number)?.status == :confirmed
      }
    }
  }
}

// Every other conversation that's booked or done ends by this start, or starts after this one's
// end.
pub spec fn State.is_suite_free(self, number: Int, pairing: Pairing, start: Moment) -> Bool {
  every other_number: Int {
    every other: Pairing {
      if (other_number != number or other != pairing)
          and @timetables.row(other_number)?.start(other) is some(it) {
        timetable.ends_by(it, start) or timetable.ends_by(start, it)
      }
    }
  }
}

// ## What follows from that

pub proof fn a_new_study_is_valid() {
  claim State {}.is_valid()
  claim State {}.has_no_overlap() and State {}.every_booking_is_confirmed()
}

pub proof fn seated_with_own_pair(db: State, number: Int, pair_id: Text, id: Text) {
  claim if db.is_valid() and db.has_seat_for(number, id) and db.is_in_pair(pair_id, id) {
    db.foursomes.row(number) is some(it) and (it.upper_pair == pair_id or it.lower_pair == pair_id)
  }

  if db.is_valid() and db.has_seat_for(number, id) and db.foursomes.row(number) is some(it) {
    prove db.is_in_pair(it.upper_pair, id) or db.is_in_pair(it.lower_pair, id)
  }
}

pub proof fn friends_are_seated_together(db: State, pair_id: Text) {
  claim if db.is_valid() and db.pairs.row(pair_id) is some(pair) {
    every number: Int {
      db.has_seat_for(number, pair.first) == db.has_seat_for(number, pair.second)
    }
  }

  if db.is_valid() and db.pairs.row(pair_id) is some(pair) {
    prove every number: Int {
      db.has_seat_for(number, pair.first) == db.has_seat_for(number, pair.second)
    } by {
      seated_with_own_pair(db, number, pair_id, pair.first)
      seated_with_own_pair(db, number, pair_id, pair.second)
    }
  }
}

pub proof fn seats_four_people(db: State, number: Int) {
  claim if db.is_valid() and db.foursomes.row(number) is some(it) and it.stands() {
    every one: Seat {
      every other: Seat {
        one == other or it.volunteers.at(one) != it.volunteers.at(other)
      }
    }
  }

  if db.is_valid() and db.foursomes.row(number) is some(it) and it.stands() {
    prove db.is_in_pair(it.upper_pair, it.volunteers.a)
      and db.is_in_pair(it.upper_pair, it.volunteers.b)
    prove db.is_in_pair(it.lower_pair, it.volunteers.c)
      and db.is_in_pair(it.lower_pair, it.volunteers.d)
  }
}

pub proof fn all_four_have_ages(db: State, number: Int) {
  claim if db.is_valid() and db.foursomes.row(number) is some(it) and it.stands() {
    every seat: Seat { db.age_of(it.volunteers.at(seat)) is not none }
  }
}

pub proof fn everyone_seated_has_an_age(db: State, number: Int, id: Text) {
  about db.has_seat_for(number, id)
  claim if db.is_valid() and db.has_seat_for(number, id) {
    db.profiles.row(id) is not none and db.names.row(id) is not none
  }
}

// ## Testing the rows that a release starts with
// A proof learns nothing from an index that a rule looks in, so these don't use the indexes.

fn State.has_no_rows(self) -> Bool {
  @names.size() == 0
    and @profiles.size() == 0
    and @requests.size() == 0
    and @pairs.size() == 0
    and @foursomes.size() == 0
}

fn State.has_valid_rows(self) -> Bool {
  claim if result { @is_valid() }

  @has_valid_volunteers() and @has_valid_pairs() and @has_valid_foursomes()
}

fn State.has_valid_volunteers(self) -> Bool {
  claim if result { @every_age_has_a_name() and @every_asker_has_an_age() }

  @profiles.all().to_list().all(((id, profile)) => profile.owner == id and @names.has(id))
    and @requests.all().to_list().all(((id, _)) => @profiles.has(id))
}

fn State.has_valid_pairs(self) -> Bool {
  claim if result { @every_friend_has_an_age() and @no_friend_is_still_asking() }
  claim if result { @nobody_is_in_two_pairs() }

  pairs = @pairs.all().to_list()
  var pair_ids = Map<Text, Text>()
  for (id, pair) in pairs {
    pair_ids[pair.first] = id
    pair_ids[pair.second] = id
  }

  pairs.all(((id, pair)) => {
    @profiles.has(pair.first)
      and @profiles.has(pair.second)
      and not @requests.has(pair.first)
      and not @requests.has(pair.second)
      and pair_ids.get(pair.first) == id
      and pair_ids.get(pair.second) == id
  })
}

fn State.has_valid_foursomes(self) -> Bool {
  claim if result { @every_foursome_is_two_active_pairs() }
  claim if result { @nobody_is_in_two_foursomes() }
  claim if result { @no_acquaintance_is_hidden() }
  claim if result { @nothing_hides_a_foursome() }

  foursomes = @foursomes.all().to_list()
  var numbers = Map<Text, Int>()
  for (number, it) in foursomes {
    if not it.stands() { continue }
    for seat in Seat.all { numbers[it.volunteers.at(seat)] = number }
  }

  are_in_order = foursomes.all(((number, it)) => {
    it.volunteers.all(id => number <= (numbers.get(id) else number))
  })

  for done, (number, it) in foursomes {
    invariant every (n, earlier) in foursomes[..done] {
      if earlier.stands() {
        @is_two_active_pairs(earlier)
          and @shows_its_records(earlier)
          and earlier.volunteers.all(id => numbers.get(id) == n)
      }
    }

    if not it.stands() { continue }
    ids = it.volunteers
    if it.upper_pair == it.lower_pair or not ids.all(id => numbers.get(id) == number) {
      return false
    }

    if not @is_pair(it.upper_pair, ids.a, ids.b) or not @is_pair(it.lower_pair, ids.c, ids.d) {
      return false
    }

    if @is_paused(it.upper_pair) or @is_paused(it.lower_pair) { return false }
    if Seat.all.any(seat => @hides_record(it, seat)) { return false }
  }

  are_in_order
}

fn State.hides_record(self, it: Foursome, seat: Seat) -> Bool {
  @acquaintances.has((it.volunteers.at(seat), it.volunteers.at(seat.stranger())))
    and not (it.status is :confirmed and it.answers.at(seat) is :known)
}
