// What a volunteer is told about their foursome, and their answer about their stranger. They learn
// nothing of the others' ages or answers, or why a proposal was called off.
import calls { Seen }
import server/backend { Tx, User }
import ../share/seats { Seat }
import ./access
import ./account
import ./foursome { Foursome }
import ./proposals
import ./state { State }

pub data Introduction { number: Int, stranger_name: Text }

// `fell_through` means that their pair's last proposal was called off.
pub type Match =
  | none_yet
  | fell_through
  | asked(Introduction)
  | answered(Introduction)
  | confirmed(Introduction)

export query mine(user: User, db: State) -> Match {
  (number, foursome, seat) = access.latest_foursome(db, user) else return :none_yet
  introduction = introduce(db, number, foursome, seat)
  match foursome.status {
    :called_off(_) => :fell_through
    :confirmed => :confirmed(introduction)
    :proposed if foursome.answers.at(seat) is :awaited => :asked(introduction)
    :proposed => :answered(introduction)
  }
}

export mutation answer(
  user: User,
  edit db: State,
  edit tx: Tx,
  seen: Seen<Introduction>,
  is_known: Bool,
) {
  number = seen.value.number
  (foursome, seat) = access.own_foursome(db, user, number)
  foursome.check_is_proposed()
  seen.check_unchanged(introduce(db, number, foursome, seat))

  answers = foursome.answers.replacing(seat, if is_known { :known } else { :unknown })
  answered = Foursome { ..foursome, answers }
  if is_known {
    db.note_acquaintance(user.id, foursome.volunteers.at(seat.stranger()), tx.now)
    proposals.conclude(edit db, edit tx, number, answered, :called_off(:acquainted))
    prove if (old db).is_valid() {
      every other: Int { not db.has_seat_for(other, user.id) }
    } by {
      prove (old db).has_seat_for(number, user.id)
    }
  } else {
    db.foursomes.put(number, answered)
  }
}

fn introduce(db: State, number: Int, foursome: Foursome, seat: Seat) -> Introduction {
  stranger_id = foursome.volunteers.at(seat.stranger())
  Introduction { number, stranger_name: account.name_of(db, stranger_id) }
}
