// What a volunteer is told about their foursome, and their answer about their stranger. They learn
// nothing of the others' ages or answers, or why a proposal was called off.
import calls { Seen }
import server/backend { Tx, User }
import ../share/seats { Four, Seat }
import ./access
import ./account
import ./foursome { Foursome }
import ./proposals
import ./state { State }

pub data Introduction { number: Int, stranger_name: Text }

// `fell_through` means that their pair's last proposal was called off.
pub type Match =
  | none_yet
  | fell_through
  | asked(Introduction)
  | answered(Introduction)
  | confirmed(Introduction)

export query mine(user: User, db: State) -> Match {
  claim if succeeds and result is :asked(it) | :answered(it) | :confirmed(it) {
    introduces(db, user.id, it)
  }

  (number, foursome, seat) = access.latest_foursome(db, user) else return :none_yet
  introduction = introduce(db, number, foursome, seat)
  match foursome.status {
    :called_off(_) => :fell_through
    :confirmed => :confirmed(introduction)
    :proposed if foursome.answers.at(seat) is :awaited => :asked(introduction)
    :proposed => :answered(introduction)
  }
}

export mutation answer(
  user: User,
  edit db: State,
  edit tx: Tx,
  seen: Seen<Introduction>,
  is_known: Bool,
) {
  // It's taken exactly when it's about their stranger, by name, in a foursome that's proposed.
  claim if succeeds {
    is_open(old db, seen.value.number) and introduces(old db, user.id, seen.value)
  }

  claim if (old db).is_valid()
      and is_open(old db, seen.value.number)
      and introduces(old db, user.id, seen.value) {
    succeeds
  }

  // What they said is saved in their seat, and no other answer changes.
  claim if succeeds and (old db).is_valid() {
    db.foursomes.differs_only_at(old db.foursomes, seen.value.number)
      and (old db).foursomes.row(seen.value.number) is some(was)
      and db.foursomes.row(seen.value.number) is some(it)
      and every seat: Seat {
        it.answers.at(seat)
          == if was.volunteers.at(seat) != user.id {
            was.answers.at(seat)
          } else if is_known {
            :known
          } else {
            :unknown
          }
      }
  }

  claim if succeeds { is_open(db, seen.value.number) == not is_known }

  // Knowing a stranger goes on record however late it's said, unless the two have been confirmed.
  claim if is_known
      and (old db).is_valid()
      and stranger_in(old db, seen.value.number, user.id) is some(stranger_id)
      and (introduces(old db, user.id, seen.value) or not is_open(old db, seen.value.number)) {
    (succeeds and db.is_on_record(user.id, stranger_id))
      or are_confirmed_strangers(old db, user.id, stranger_id)
  }

  number = seen.value.number
  (foursome, seat) = access.own_foursome(db, user, number)
  foursome.check_is_proposed()
  seen.check_unchanged(introduce(db, number, foursome, seat))

  proof state.seats_four_people(db, number)
  answered = foursome.with_answer(seat, if is_known { :known } else { :unknown })
  if is_known {
    db.note_acquaintance(user.id, foursome.volunteers.at(seat.stranger()), tx.now)
    proposals.conclude(edit db, edit tx, number, answered, :called_off(:acquainted))
    prove if (old db).is_valid() {
      every other: Int { not db.has_seat_for(other, user.id) }
    } by {
      prove (old db).has_seat_for(number, user.id)
    }
  } else {
    db.foursomes.put(number, answered)
  }
}

fn introduce(db: State, number: Int, foursome: Foursome, seat: Seat) -> Introduction {
  stranger_id = foursome.volunteers.at(seat.stranger())
  Introduction { number, stranger_name: account.name_of(db, stranger_id) }
}

// ## What the claims mean
// These don't use `Seat.stranger` or the lookups in access.stet, so they'd notice a slip in those.

spec fn introduces(db: State, id: Text, shown: Introduction) -> Bool {
  db.foursomes.row(shown.number) is some(foursome)
    and stranger_of(foursome.volunteers, id) is some(stranger_id)
    and (db.names.row(stranger_id) else "") == shown.stranger_name
}

spec fn stranger_in(db: State, number: Int, id: Text) -> Text? {
  stranger_of((try db.foursomes.row(number)).volunteers, id)
}

spec fn are_confirmed_strangers(db: State, id: Text, other_id: Text) -> Bool {
  any number: Int {
    db.foursomes.row(number)?.status == :confirmed and stranger_in(db, number, id) == other_id
  }
}

spec fn stranger_of(ids: Four<Text>, id: Text) -> Text? {
  if id == ids.a { return ids.c }
  if id == ids.b { return ids.d }
  if id == ids.c { return ids.a }
  if id == ids.d { return ids.b }
  none
}

spec fn is_open(db: State, number: Int) -> Bool { db.foursomes.row(number)?.status == :proposed }
