// What a volunteer is told about their foursome, and their answer about their stranger. They learn
// nothing of the others' ages or answers, or why a proposal was called off.
import calls { Seen }
import server/backend { Tx, User }
import ../share/seats { Four, Seat }
import ./access
import ./account
import ./foursome { Foursome }
import ./outbox
import ./proposals
import ./state { State }

pub data Introduction { number: Int, stranger_name: Text }

// `fell_through` means that their pair's last foursome was called off. `recognized` means that it's
// confirmed, and they've since said that they know their stranger.
pub type Match =
  | none_yet
  | fell_through
  | asked(Introduction)
  | answered(Introduction)
  | confirmed(Introduction)
  | recognized(Introduction)

export query mine(user: User, db: State) -> Match {
  claim if succeeds and result is :asked(it) | :answered(it) | :confirmed(it) | :recognized(it) {
    introduces(db, user.id, it)
  }

  (number, foursome, seat) = access.latest_foursome(db, user) else return :none_yet
  introduction = introduce(db, number, foursome, seat)
  match foursome.status {
    :called_off(_) => :fell_through
    :confirmed if foursome.answers.at(seat) is :known => :recognized(introduction)
    :confirmed => :confirmed(introduction)
    :proposed if foursome.answers.at(seat) is :awaited => :asked(introduction)
    :proposed => :answered(introduction)
  }
}

export mutation answer(
  user: User,
  edit db: State,
  edit tx: Tx,
  seen: Seen<Introduction>,
  is_known: Bool,
) {
  // "Unknown" is taken exactly when it's about their stranger, by name, in a foursome that's
  // proposed. "Known" is taken then too.
  claim if succeeds and (not is_known or is_open(old db, seen.value.number)) {
    is_open(old db, seen.value.number) and introduces(old db, user.id, seen.value)
  }

  claim if (old db).is_valid()
      and is_open(old db, seen.value.number)
      and introduces(old db, user.id, seen.value) {
    succeeds and saves_answer(old db, db, seen.value.number, user.id, is_known)
  }

  // One that's late changes no foursome, apart from one in which the same two are strangers now.
  claim if succeeds and (old db).is_valid() and not is_open(old db, seen.value.number) {
    every number: Int {
      db.foursomes.row(number) == (old db).foursomes.row(number)
        or (stranger_in(old db, number, user.id) == stranger_in(old db, seen.value.number, user.id)
          and saves_answer(old db, db, number, user.id, is_known: true))
    }
  }

  // Knowing a stranger goes on record however late it's said.
  claim if is_known
      and (old db).is_valid()
      and stranger_in(old db, seen.value.number, user.id) is some(stranger_id)
      and (introduces(old db, user.id, seen.value) or not is_open(old db, seen.value.number)) {
    succeeds and db.is_on_record(user.id, stranger_id)
  }

  // Nothing else goes on record.
  claim every one: Text {
    every other: Text {
      if db.is_on_record(one, other) and not (old db).is_on_record(one, other) {
        is_known and one == user.id and other == stranger_in(old db, seen.value.number, user.id)
      }
    }
  }

  number = seen.value.number
  (foursome, seat) = access.own_foursome(db, user, number)
  if is_known and foursome.status is not :proposed {
    return recognize_late(edit db, edit tx, user, foursome.volunteers.at(seat.stranger()))
  }

  foursome.check_is_proposed()
  seen.check_unchanged(introduce(db, number, foursome, seat))
  save_answer(edit db, edit tx, user, number, foursome, seat, is_known)
}

// The proposal that they were asked about has been settled, but they still know that person.
inline fn recognize_late(edit db: State, edit tx: Tx, user: User, stranger_id: Str) {
  if db.last_foursome_of(user.id) is some((number, foursome))
      and foursome.stands()
      and foursome.seat_of(user.id) is some(seat)
      and foursome.volunteers.at(seat.stranger()) == stranger_id {
    if foursome.status is :proposed {
      save_answer(edit db, edit tx, user, number, foursome, seat, is_known: true)
    } else {
      recognize_confirmed(edit db, edit tx, user, number, foursome, seat)
    }
  } else {
    prove every number: Int {
      if db.is_valid() and db.foursomes.row(number) is some(it) and it.stands() {
        not are_strangers_in(it.volunteers, user.id, stranger_id)
      }
    } by {
      prove if db.foursomes.row(number) is some(it) and it.stands() {
        db.has_seat_for(number, user.id) == not it.volunteers.all(id => id != user.id)
      }

      state.seats_four_people(db, number)
    }

    db.note_acquaintance(user.id, stranger_id, tx.now)
  }
}

// The foursome stays confirmed, since the two may only have met through the study.
inline fn recognize_confirmed(
  edit db: State,
  edit tx: Tx,
  user: User,
  number: Int,
  foursome: Foursome,
  seat: Seat,
) {
  proof state.seats_four_people(db, number)
  db.note_acquaintance(user.id, foursome.volunteers.at(seat.stranger()), tx.now)
  db.foursomes.put(number, foursome.with_answer(seat, :known))
  if foursome.answers.at(seat) is not :known { outbox.alert_coordinators(edit tx) }
}

inline fn save_answer(
  edit db: State,
  edit tx: Tx,
  user: User,
  number: Int,
  foursome: Foursome,
  seat: Seat,
  is_known: Bool,
) {
  proved require db.foursomes.row(number) == foursome and foursome.status is :proposed
  proved require foursome.volunteers.at(seat) == user.id

  proof state.seats_four_people(db, number)
  answered = foursome.with_answer(seat, if is_known { :known } else { :unknown })
  if is_known {
    db.note_acquaintance(user.id, foursome.volunteers.at(seat.stranger()), tx.now)
    proposals.conclude(edit db, edit tx, number, answered, :called_off(:acquainted))
    prove if (old db).is_valid() {
      every other: Int { not db.has_seat_for(other, user.id) }
    } by {
      prove (old db).has_seat_for(number, user.id)
    }
  } else {
    db.foursomes.put(number, answered)
  }
}

fn introduce(db: State, number: Int, foursome: Foursome, seat: Seat) -> Introduction {
  stranger_id = foursome.volunteers.at(seat.stranger())
  Introduction { number, stranger_name: account.name_of(db, stranger_id) }
}

// ## What the claims mean
// These don't use `Seat.stranger` or the lookups in access.stet, so they'd notice a slip in those.

spec fn introduces(db: State, id: Text, shown: Introduction) -> Bool {
  db.foursomes.row(shown.number) is some(foursome)
    and stranger_of(foursome.volunteers, id) is some(stranger_id)
    and (db.names.row(stranger_id) else "") == shown.stranger_name
}

// What they said is saved in their seat, and no other answer changes. "Known" calls off a proposal,
// and leaves a confirmed foursome confirmed.
spec fn saves_answer(before: State, after: State, number: Int, id: Text, is_known: Bool) -> Bool {
  after.foursomes.differs_only_at(before.foursomes, number)
    and before.foursomes.row(number) is some(was)
    and after.foursomes.row(number) is some(it)
    and is_open(after, number) == not is_known
    and (it.status is :confirmed) == (was.status is :confirmed)
    and every seat: Seat {
      it.answers.at(seat)
        == if was.volunteers.at(seat) != id {
          was.answers.at(seat)
        } else if is_known {
          :known
        } else {
          :unknown
        }
    }
}

spec fn stranger_in(db: State, number: Int, id: Text) -> Text? {
  stranger_of((try db.foursomes.row(number)).volunteers, id)
}

spec fn are_strangers_in(ids: Four<Text>, one: Text, other: Text) -> Bool {
  (ids.a == one and ids.c == other)
    or (ids.c == one and ids.a == other)
    or (ids.b == one and ids.d == other)
    or (ids.d == one and ids.b == other)
}

spec fn stranger_of(ids: Four<Text>, id: Text) -> Text? {
  if id == ids.a { return ids.c }
  if id == ids.b { return ids.d }
  if id == ids.c { return ids.a }
  if id == ids.d { return ids.b }
  none
}

spec fn is_open(db: State, number: Int) -> Bool { db.foursomes.row(number)?.status == :proposed }
