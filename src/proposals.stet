// What a coordinator does with a foursome.
import calls { Seen }
import server/backend { Staff, Tx }
import ../share/seats { Four, Seat }
import ./access
import ./bookings
import ./crossing { Crossing }
import ./foursome { Answer, Foursome, Status }
import ./leaving
import ./notices
import ./outbox
import ./state { Pair, State }
import ./timetable { Timetable }

// Asks each of the four whether they know their stranger, and returns the foursome's number.
export mutation propose(staff: Staff, edit db: State, edit tx: Tx, seen: Seen<Crossing>) -> Int {
  // The four are seated just as the coordinator saw them, and have the ages that were shown.
  claim if succeeds {
    db.foursomes.row(result)?.volunteers == seen.value.ids() and seen.value.is_true_to(db)
  }

  Crossing { upper_pair, lower_pair, people, .. } = seen.value
  if upper_pair == lower_pair { fail calls.invalid("A foursome takes two different pairs.") }
  (upper, lower) = (free_pair(db, upper_pair), free_pair(db, lower_pair))
  volunteers = upper.seated_with(lower, is_swapped: people.c.id == lower.second)
  seen.check_unchanged(crossing.of(db, staff, upper_pair, lower_pair, volunteers))
  access.check_all_strangers(db, staff, volunteers)

  number = (db.foursomes.all().keys().max() else 0) + 1
  db.foursomes.insert(number, Foursome(upper_pair, lower_pair, volunteers, tx.now))
  tell_all(edit tx, volunteers, :proposed)
  number
}

fn free_pair(db: State, id: Str) -> Pair {
  pair = db.pairs.get(id) else fail calls.invalid("Two of them are no longer a pair.")
  if db.is_in_foursome(pair.first) or db.is_in_foursome(pair.second) {
    fail calls.invalid("One of those pairs is already in a foursome.")
  }

  if pair.is_paused { fail calls.invalid("One of those pairs has been paused.") }
  pair
}

// Mails those who haven't answered.
export mutation remind(staff: Staff, edit db: State, edit tx: Tx, number: Int) {
  foursome = access.any_foursome(db, staff, number)
  foursome.check_is_proposed()
  if foursome.is_ready() { fail calls.invalid("All four have answered.") }
  if foursome.reminded_at is some(last) and tx.now < last + 24h {
    fail calls.invalid("They've had a reminder in the last 24 hours.")
  }

  db.foursomes.put(number, foursome.with_reminder(tx.now))
  for seat in Seat.all.filter(it => foursome.answers.at(it) is :awaited) {
    outbox.queue_notice(edit tx, foursome.volunteers.at(seat), :reminder)
  }
}

// A foursome's people and ages can't change, so its number says all that's being confirmed.
export mutation confirm(staff: Staff, edit db: State, edit tx: Tx, number: Int) {
  claim succeeds == ((old db).foursomes.row(number) is some(it) and it.is_ready())
  claim if succeeds { db.foursomes.row(number)?.status == :confirmed }
  claim db.foursomes.differs_only_at(old db.foursomes, number)

  foursome = access.any_foursome(db, staff, number)
  foursome.check_can_confirm()
  db.timetables.put(number, Timetable(db.next_order()))
  conclude(edit db, edit tx, number, foursome, :confirmed)
}

// A coordinator who is tired of waiting should first see an answer that has just come.
pub data Progress { number: Int, answers: Four<Answer> }

export mutation call_off(staff: Staff, edit db: State, edit tx: Tx, seen: Seen<Progress>) {
  claim if succeeds {
    db.foursomes.row(seen.value.number)?.status == :called_off(:by_coordinator)
  }

  claim db.foursomes.differs_only_at(old db.foursomes, seen.value.number)

  number = seen.value.number
  foursome = access.any_foursome(db, staff, number)
  foursome.check_is_proposed()
  seen.check_unchanged(Progress { number, answers: foursome.answers })
  conclude(edit db, edit tx, number, foursome, :called_off(:by_coordinator))
}

// This is apart from `call_off`, so that a screen which still shows a proposal can't do it.
export mutation call_off_confirmed(staff: Staff, edit db: State, edit tx: Tx, number: Int) {
  claim if (old db).is_valid() {
    succeeds
      == ((old db).foursomes.row(number)?.status == :confirmed
        and not (old db).timetable_of(number).has_begun(old tx.now))
  }

  claim if succeeds {
    db.foursomes.row(number)?.status == :called_off(:after_confirmation)
  }

  claim db.foursomes.differs_only_at(old db.foursomes, number)
  claim if succeeds and (old db).is_valid() { db.is_valid() }
  claim if succeeds and (old db).is_valid() {
    (old db).foursomes.row(number)?.volunteers is some(ids)
      and leaving.removes_just_the_unable(old db, db, old tx.members, [ids.a, ids.b, ids.c, ids.d])
  }

  foursome = access.any_foursome(db, staff, number)
  foursome.check_is_confirmed()
  bookings.free_all(edit db, number, tx.now)
  conclude(edit db, edit tx, number, foursome, :called_off(:after_confirmation))
  Four { a, b, c, d } = foursome.volunteers
  prove if (old db).is_valid() { db.is_valid() }
  prove every id in [a, b, c, d] { (old db).has_seat_for(number, id) }
  prove if (old db).is_valid() { leaving.are_free(db, [a, b, c, d]) }
  leaving.remove_unable(edit db, tx.members, [a, b, c, d])
}

// Saves a foursome as confirmed or called off, and tells the four.
pub fn conclude(edit db: State, edit tx: Tx, number: Int, foursome: Foursome, status: Status) {
  claim db.foursomes.differs_only_at(old db.foursomes, number)
  claim db.foursomes.row(number) == foursome.with_status(status, old tx.now)

  db.foursomes.put(number, foursome.with_status(status, tx.now))
  tell_all(
    edit tx,
    foursome.volunteers,
    if status is :confirmed { :confirmed } else { :called_off },
  )
}

fn tell_all(edit tx: Tx, volunteers: Four<Text>, kind: notices.Kind) {
  for seat in Seat.all { outbox.queue_notice(edit tx, volunteers.at(seat), kind) }
}
