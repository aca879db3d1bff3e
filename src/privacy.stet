// Proves that a volunteer can't learn another's age, answer or conversation, or why a foursome was
// called off.
// Each function makes the same call in two studies that differ in those, and compares the replies.
// Nothing runs this code. privacy.tests fails if a volunteer can call an export that isn't here.
import calls { Edit, Seen }
import settings
import zone { Zone }
import server/backend { Tx, User }
import ../share/conversations { Pairing }
import ../share/seats { Four, Seat }
import ./access
import ./account
import ./appointments
import ./foursome { Foursome }
import ./friends
import ./leaving
import ./pausing
import ./profiles { Details }
import ./state { State }
import ./strangers { Introduction }
import ./timetable { Timetable }

spec fn look_alike(one: State, other: State, id: Text) -> Bool {
  one.is_valid() and other.is_valid() and share_what_is_seen(one, other, id)
}

// The two studies may differ in everyone else's profile, in who knows whom, and in each pair,
// foursome and conversation that this volunteer isn't in.
spec fn share_what_is_seen(one: State, other: State, id: Text) -> Bool {
  identical(one.names, other.names)
    and identical(one.requests, other.requests)
    and identical(one.profiles.row(id), other.profiles.row(id))
    and have_same_pair(one, other, id)
    and have_same_foursomes(one, other, id)
    and have_same_conversations(one, other, id)
}

spec fn have_same_pair(one: State, other: State, id: Text) -> Bool {
  every pair_id: Text {
    if one.is_in_pair(pair_id, id) or other.is_in_pair(pair_id, id) {
      one.pairs.row(pair_id) == other.pairs.row(pair_id)
    }
  }
}

spec fn have_same_foursomes(one: State, other: State, id: Text) -> Bool {
  every number: Int {
    if one.was_seated_in(number, id) or other.was_seated_in(number, id) {
      one.foursomes.row(number) is some(first)
        and other.foursomes.row(number) is some(second)
        and differ_only_in_secrets(first, second, id)
    }
  }
}

spec fn have_same_conversations(one: State, other: State, id: Text) -> Bool {
  every number: Int {
    if one.was_seated_in(number, id) and one.foursomes.row(number) is some(it) {
      agree_on_own(one.timetable_of(number), other.timetable_of(number), it.volunteers, id)
    }
  }
}

spec fn agree_on_own(one: Timetable, other: Timetable, ids: Four<Text>, id: Text) -> Bool {
  one.order == other.order and every it: Pairing {
    if ids.at(it.one) == id or ids.at(it.other) == id { one.booking(it) == other.booking(it) }
  }
}

// The other three answers may differ, and so may the reason for calling it off.
spec fn differ_only_in_secrets(one: Foursome, other: Foursome, id: Text) -> Bool {
  one.volunteers == other.volunteers
    and one.upper_pair == other.upper_pair
    and one.lower_pair == other.lower_pair
    and (one.status == other.status
      or (one.status is :called_off(_) and other.status is :called_off(_)))
    and every seat: Seat {
      if one.volunteers.at(seat) == id { one.answers.at(seat) == other.answers.at(seat) }
    }
}

type Outcome<T, E> = replied(T) | refused(E)

fn outcome<T, E>(call: fn() -> T fails E) -> Outcome<T, E> {
  :replied(call() catch refusal { return :refused(refusal) })
}

fn agree<T, E>(one: Outcome<T, E>, other: Outcome<T, E>) -> ProofOnly<Bool> {
  proof_only(identical(one, other))
}

// ## Queries

pub fn my_name(user: User, one: State, other: State) -> ProofOnly<Bool> fails nothing {
  claim if look_alike(one, other, user.id) { result }

  agree(outcome(() => account.my_name(user, one)), outcome(() => account.my_name(user, other)))
}

pub fn my_details(user: User, one: State, other: State) -> ProofOnly<Bool> fails nothing {
  claim if look_alike(one, other, user.id) { result }

  agree(outcome(() => profiles.mine(user, one)), outcome(() => profiles.mine(user, other)))
}

pub fn my_friend(user: User, one: State, other: State) -> ProofOnly<Bool> fails nothing {
  claim if look_alike(one, other, user.id) { result }

  agree(outcome(() => friends.mine(user, one)), outcome(() => friends.mine(user, other)))
}

pub fn my_stranger(user: User, one: State, other: State) -> ProofOnly<Bool> fails nothing {
  claim if look_alike(one, other, user.id) { result }

  agree(outcome(() => strangers.mine(user, one)), outcome(() => strangers.mine(user, other)))
}

// The two studies share a time zone, which may be any.
pub fn my_conversations(user: User, one: State, other: State, center: Zone) -> ProofOnly<Bool>
    fails nothing {
  claim if look_alike(one, other, user.id) { result }

  with settings.Given = settings.give(center) {
    agree(
      outcome(() => appointments.mine(user, one)),
      outcome(() => appointments.mine(user, other)),
    )
  }
}

// ## Mutations

// Two studies, each with the transaction in which the call is made.
pub data Studies { one: State, other: State, tx: Tx, other_tx: Tx }

spec fn Studies.start_alike(self, id: Text) -> Bool {
  look_alike(@one, @other, id) and identical(@tx, @other_tx)
}

// Makes a call in both, and says whether the replies agree. The studies also have to go on looking
// alike, or a later call could tell them apart.
inline fn Studies.stay_alike<T, E>(
  edit self,
  id: Text,
  call: fn(edit State, edit Tx) -> T fails E,
) -> ProofOnly<Bool> {
  first = outcome(() => call(edit @one, edit @tx))
  second = outcome(() => call(edit @other, edit @other_tx))
  proof_only(identical(first, second) and share_what_is_seen(@one, @other, id))
}

pub fn enrolling(user: User, edit studies: Studies, details: Details) -> ProofOnly<Bool>
    fails nothing {
  claim if old studies.start_alike(user.id) { result }

  studies.stay_alike(user.id, (db, tx) => profiles.enroll(user, edit db, edit tx, details))
}

pub fn updating(user: User, edit studies: Studies, change: Edit<Details>) -> ProofOnly<Bool>
    fails nothing {
  claim if old studies.start_alike(user.id) { result }

  studies.stay_alike(user.id, (db, _) => profiles.update(user, edit db, change))
}

pub fn asking(user: User, edit studies: Studies, friend_email: Text) -> ProofOnly<Bool>
    fails nothing {
  claim if old studies.start_alike(user.id) { result }

  // The same people are asking, so the call pairs them with the same one, or with nobody.
  prove if studies.start_alike(user.id) {
    identical(access.requests_to(studies.one, user), access.requests_to(studies.other, user))
  }

  studies.stay_alike(user.id, (db, tx) => friends.ask(user, edit db, edit tx, friend_email))
}

pub fn stopping(user: User, edit studies: Studies) -> ProofOnly<Bool> fails nothing {
  claim if old studies.start_alike(user.id) { result }

  studies.stay_alike(user.id, (db, _) => friends.stop_asking(user, edit db))
}

pub fn confirming(user: User, edit studies: Studies, asker_id: Text) -> ProofOnly<Bool>
    fails nothing {
  claim if old studies.start_alike(user.id) { result }

  studies.stay_alike(user.id, (db, tx) => friends.confirm(user, edit db, edit tx, asker_id))
}

pub fn declining(user: User, edit studies: Studies, asker_id: Text) -> ProofOnly<Bool>
    fails nothing {
  claim if old studies.start_alike(user.id) { result }

  studies.stay_alike(user.id, (db, _) => friends.decline(user, edit db, asker_id))
}

pub fn ending_pair(user: User, edit studies: Studies, pair_id: Text) -> ProofOnly<Bool>
    fails nothing {
  claim if old studies.start_alike(user.id) { result }

  proof state.friends_are_seated_together(studies.one, pair_id)
  proof state.friends_are_seated_together(studies.other, pair_id)
  studies.stay_alike(user.id, (db, tx) => leaving.end_pair(user, edit db, edit tx, pair_id))
}

pub fn leaving_study(user: User, edit studies: Studies) -> ProofOnly<Bool> fails nothing {
  claim if old studies.start_alike(user.id) { result }

  if studies.one.pair_of(user.id) is some((pair_id, _)) {
    proof state.friends_are_seated_together(studies.one, pair_id)
    proof state.friends_are_seated_together(studies.other, pair_id)
  }

  studies.stay_alike(user.id, (db, tx) => leaving.leave(user, edit db, edit tx))
}

pub fn pausing_pair(
  user: User,
  edit studies: Studies,
  pair_id: Text,
  is_paused: Bool,
) -> ProofOnly<Bool> fails nothing {
  // This one holds even if the two transactions differ.
  claim if old look_alike(studies.one, studies.other, user.id) { result }

  proof state.friends_are_seated_together(studies.one, pair_id)
  proof state.friends_are_seated_together(studies.other, pair_id)
  studies.stay_alike(
    user.id,
    (db, tx) => pausing.set_own(user, edit db, edit tx, pair_id, is_paused),
  )
}

pub fn answering(
  user: User,
  edit studies: Studies,
  seen: Seen<Introduction>,
  is_known: Bool,
) -> ProofOnly<Bool> fails nothing {
  claim if old studies.start_alike(user.id) { result }

  studies.stay_alike(user.id, (db, tx) => strangers.answer(user, edit db, edit tx, seen, is_known))
}
