// Proves that a volunteer can't learn another's age, answer or conversation, or why a foursome was
// called off.
// Each function makes the same call in two studies that differ in those, and compares the replies.
// Nothing runs this code. privacy.tests fails if a volunteer can call an export that isn't here.
import calls { Edit, Seen }
import settings
import zone { Zone }
import server/backend { Tx, User }
import ../share/conversations { Pairing }
import ../share/seats { Four, Seat }
import ./account
import ./appointments
import ./foursome { Foursome }
import ./friends
import ./leaving
import ./pausing
import ./profiles { Details }
import ./state { State }
import ./strangers { Introduction }
import ./timetable { Timetable }

spec fn look_alike(one: State, other: State, id: Text) -> Bool {
  one.is_valid() and other.is_valid() and share_what_is_seen(one, other, id)
}

// The two studies may differ in everyone else's profile, in who knows whom, and in each pair,
// foursome and conversation that this volunteer isn't in.
spec fn share_what_is_seen(one: State, other: State, id: Text) -> Bool {
  identical(one.names, other.names)
    and identical(one.requests, other.requests)
    and identical(one.profiles.row(id), other.profiles.row(id))
    and have_same_pair(one, other, id)
    and have_same_foursomes(one, other, id)
    and have_same_conversations(one, other, id)
}

spec fn have_same_pair(one: State, other: State, id: Text) -> Bool {
  every pair_id: Text {
    if one.is_in_pair(pair_id, id) or other.is_in_pair(pair_id, id) {
      one.pairs.row(pair_id) == other.pairs.row(pair_id)
    }
  }
}

spec fn have_same_foursomes(one: State, other: State, id: Text) -> Bool {
  every number: Int {
    if one.was_seated_in(number, id) or other.was_seated_in(number, id) {
      one.foursomes.row(number) is some(first)
        and other.foursomes.row(number) is some(second)
        and differ_only_in_secrets(first, second, id)
    }
  }
}

spec fn have_same_conversations(one: State, other: State, id: Text) -> Bool {
  every number: Int {
    if one.was_seated_in(number, id) and one.foursomes.row(number) is some(it) {
      agree_on_own(one.timetable_of(number), other.timetable_of(number), it.volunteers, id)
    }
  }
}

spec fn agree_on_own(one: Timetable, other: Timetable, ids: Four<Text>, id: Text) -> Bool {
  one.order == other.order and every it: Pairing {
    if ids.at(it.one) == id or ids.at(it.other) == id { one.booking(it) == other.booking(it) }
  }
}

// The other three answers may differ, and so may the reason for calling it off.
spec fn differ_only_in_secrets(one: Foursome, other: Foursome, id: Text) -> Bool {
  one.volunteers == other.volunteers
    and one.upper_pair == other.upper_pair
    and one.lower_pair == other.lower_pair
    and (one.status == other.status
      or (one.status is :called_off(_) and other.status is :called_off(_)))
    and every seat: Seat {
      if one.volunteers.at(seat) == id { one.answers.at(seat) == other.answers.at(seat) }
    }
}

type Outcome<T, E> = replied(T) | refused(E)

fn outcome<T, E>(call: fn() -> T fails E) -> Outcome<T, E> {
  :replied(call() catch refusal { return :refused(refusal) })
}

fn agree<T, E>(one: Outcome<T, E>, other: Outcome<T, E>) -> ProofOnly<Bool> {
  proof_only(identical(one, other))
}

// ## Queries

pub fn my_name(user: User, one: State, other: State) -> ProofOnly<Bool> fails nothing {
  claim if look_alike(one, other, user.id) { result }

  agree(outcome(() => account.my_name(user, one)), outcome(() => account.my_name(user, other)))
}

pub fn my_details(user: User, one: State, other: State) -> ProofOnly<Bool> fails nothing {
  claim if look_alike(one, other, user.id) { result }

  agree(outcome(() => profiles.mine(user, one)), outcome(() => profiles.mine(user, other)))
}

pub fn my_friend(user: User, one: State, other: State) -> ProofOnly<Bool> fails nothing {
  claim if look_alike(one, other, user.id) { result }

  agree(outcome(() => friends.mine(user, one)), outcome(() => friends.mine(user, other)))
}

pub fn my_stranger(user: User, one: State, other: State) -> ProofOnly<Bool> fails nothing {
  claim if look_alike(one, other, user.id) { result }

  agree(outcome(() => strangers.mine(user, one)), outcome(() => strangers.mine(user, other)))
}

// The two studies share a time zone, which may be any.
pub fn my_conversations(user: User, one: State, other: State, center: Zone) -> ProofOnly<Bool>
    fails nothing {
  claim if look_alike(one, other, user.id) { result }

  with settings.Given = settings.give(center) {
    agree(
      outcome(() => appointments.mine(user, one)),
      outcome(() => appointments.mine(user, other)),
    )
  }
}

// ## Mutations
// The studies also have to go on looking alike, or a later call could tell them apart.

pub fn enrolling(
  user: User,
  edit one: State,
  edit other: State,
  edit tx: Tx,
  edit other_tx: Tx,
  details: Details,
) -> ProofOnly<Bool> fails nothing {
  claim if old look_alike(one, other, user.id) and old identical(tx, other_tx) { result }
  claim if old look_alike(one, other, user.id) and old identical(tx, other_tx) {
    share_what_is_seen(one, other, user.id)
  }

  first = outcome(() => profiles.enroll(user, edit one, edit tx, details))
  agree(first, outcome(() => profiles.enroll(user, edit other, edit other_tx, details)))
}

pub fn updating(
  user: User,
  edit one: State,
  edit other: State,
  change: Edit<Details>,
) -> ProofOnly<Bool> fails nothing {
  claim if old look_alike(one, other, user.id) { result }
  claim if old look_alike(one, other, user.id) { share_what_is_seen(one, other, user.id) }

  first = outcome(() => profiles.update(user, edit one, change))
  agree(first, outcome(() => profiles.update(user, edit other, change)))
}

pub fn asking(
  user: User,
  edit one: State,
  edit other: State,
  edit tx: Tx,
  edit other_tx: Tx,
  friend_email: Text,
) -> ProofOnly<Bool> fails nothing {
  claim if old look_alike(one, other, user.id) and old identical(tx, other_tx) { result }
  claim if old look_alike(one, other, user.id) and old identical(tx, other_tx) {
    share_what_is_seen(one, other, user.id)
  }

  first = outcome(() => friends.ask(user, edit one, edit tx, friend_email))
  agree(first, outcome(() => friends.ask(user, edit other, edit other_tx, friend_email)))
}

pub fn stopping(user: User, edit one: State, edit other: State) -> ProofOnly<Bool> fails nothing {
  claim if old look_alike(one, other, user.id) { result }
  claim if old look_alike(one, other, user.id) { share_what_is_seen(one, other, user.id) }

  first = outcome(() => friends.stop_asking(user, edit one))
  agree(first, outcome(() => friends.stop_asking(user, edit other)))
}

pub fn confirming(
  user: User,
  edit one: State,
  edit other: State,
  edit tx: Tx,
  edit other_tx: Tx,
  asker_id: Text,
) -> ProofOnly<Bool> fails nothing {
  claim if old look_alike(one, other, user.id) and old identical(tx, other_tx) { result }
  claim if old look_alike(one, other, user.id) and old identical(tx, other_tx) {
    share_what_is_seen(one, other, user.id)
  }

  first = outcome(() => friends.confirm(user, edit one, edit tx, asker_id))
  agree(first, outcome(() => friends.confirm(user, edit other, edit other_tx, asker_id)))
}

pub fn declining(user: User, edit one: State, edit other: State, asker_id: Text) -> ProofOnly<Bool>
    fails nothing {
  claim if old look_alike(one, other, user.id) { result }
  claim if old look_alike(one, other, user.id) { share_what_is_seen(one, other, user.id) }

  first = outcome(() => friends.decline(user, edit one, asker_id))
  agree(first, outcome(() => friends.decline(user, edit other, asker_id)))
}

pub fn ending_pair(
  user: User,
  edit one: State,
  edit other: State,
  edit tx: Tx,
  edit other_tx: Tx,
  pair_id: Text,
) -> ProofOnly<Bool> fails nothing {
  claim if old look_alike(one, other, user.id) and old identical(tx, other_tx) { result }
  claim if old look_alike(one, other, user.id) and old identical(tx, other_tx) {
    share_what_is_seen(one, other, user.id)
  }

  proof state.friends_are_seated_together(one, pair_id)
  proof state.friends_are_seated_together(other, pair_id)
  first = outcome(() => leaving.end_pair(user, edit one, edit tx, pair_id))
  agree(first, outcome(() => leaving.end_pair(user, edit other, edit other_tx, pair_id)))
}

pub fn leaving_study(
  user: User,
  edit one: State,
  edit other: State,
  edit tx: Tx,
  edit other_tx: Tx,
) -> ProofOnly<Bool> fails nothing {
  claim if old look_alike(one, other, user.id) and old identical(tx, other_tx) { result }
  claim if old look_alike(one, other, user.id) and old identical(tx, other_tx) {
    share_what_is_seen(one, other, user.id)
  }

  if one.pair_of(user.id) is some((pair_id, _)) {
    proof state.friends_are_seated_together(one, pair_id)
    proof state.friends_are_seated_together(other, pair_id)
  }

  first = outcome(() => leaving.leave(user, edit one, edit tx))
  agree(first, outcome(() => leaving.leave(user, edit other, edit other_tx)))
}

pub fn pausing_pair(
  user: User,
  edit one: State,
  edit other: State,
  edit tx: Tx,
  edit other_tx: Tx,
  pair_id: Text,
  is_paused: Bool,
) -> ProofOnly<Bool> fails nothing {
  claim if old look_alike(one, other, user.id) { result }
  claim if old look_alike(one, other, user.id) { share_what_is_seen(one, other, user.id) }

  proof state.friends_are_seated_together(one, pair_id)
  proof state.friends_are_seated_together(other, pair_id)
  first = outcome(() => pausing.set_own(user, edit one, edit tx, pair_id, is_paused))
  agree(first, outcome(() => pausing.set_own(user, edit other, edit other_tx, pair_id, is_paused)))
}

pub fn answering(
  user: User,
  edit one: State,
  edit other: State,
  edit tx: Tx,
  edit other_tx: Tx,
  seen: Seen<Introduction>,
  is_known: Bool,
) -> ProofOnly<Bool> fails nothing {
  claim if old look_alike(one, other, user.id) and old identical(tx, other_tx) { result }
  claim if old look_alike(one, other, user.id) and old identical(tx, other_tx) {
    share_what_is_seen(one, other, user.id)
  }

  first = outcome(() => strangers.answer(user, edit one, edit tx, seen, is_known))
  agree(first, outcome(() => strangers.answer(user, edit other, edit other_tx, seen, is_known)))
}
