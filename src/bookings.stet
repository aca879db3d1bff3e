// What a coordinator does with a conversation.
import calls { CallError, Seen }
import server/backend { Staff, Tx }
import server/members { Members }
import ../share/conversations { LocalStart, Pairing }
import ../share/names { shown }
import ./access
import ./account
import ./center_time
import ./outbox
import ./state { State }
import ./timetable { Booking, Obstacle, Timetable }

// A conversation, as it was when a screen showed it. `number` is its foursome's.
pub data Version { number: Int, pairing: Pairing, revision: Int }

// Books a conversation, or moves it if it was seen to be booked.
export mutation book(
  staff: Staff,
  edit db: State,
  edit tx: Tx,
  seen: Seen<Version>,
  local: LocalStart,
) {
  claim db.timetables.differs_only_at(old db.timetables, seen.value.number)
  claim if succeeds {
    seen.value.is_current_in(old db)
      and db.timetable_of(seen.value.number).start(seen.value.pairing) is some(it)
      and it > old tx.now
      and db.timetable_of(seen.value.number)
        .differs_only_at((old db).timetable_of(seen.value.number), seen.value.pairing, :booked(it))
  }

  Version { number, pairing, .. } = seen.value
  current = timetable_as_seen(db, staff, seen)
  start = center_time.to_moment(local)
  booked = current.with_start(pairing, start, tx.now) catch it { fail refusal(db, number, it) }
  check_both_enabled(db, tx.members, number, pairing)
  if db.clash_with(number, pairing, start) is some((other_number, other_pairing)) {
    clash = describe(db, other_number, other_pairing)
    fail calls.invalid("That would overlap {clash}, in foursome {other_number}.")
  }

  db.timetables.put(number, booked)
  outbox.queue_changes(edit db, edit tx, number, current)
}

// Gives each of two coming conversations the other's start. The two times stay taken, so neither
// can come to overlap a third.
export mutation swap(
  staff: Staff,
  edit db: State,
  edit tx: Tx,
  seen: Seen<Version>,
  other_seen: Seen<Version>,
) {
  claim succeeds == allows_swap(old db, old tx, seen.value, other_seen.value)
  claim if succeeds { follows_swapping(db, old db, seen.value, other_seen.value) }
  claim if fails { identical(db, old db) and identical(tx, old tx) }

  // No mail is written from a swap that's half made.
  claim before outbox.queue_changes(state, _, _, _) {
    follows_swapping(state, old db, seen.value, other_seen.value)
  }

  (one, other) = (seen.value, other_seen.value)
  if (one.number, one.pairing) == (other.number, other.pairing) {
    fail calls.invalid("A conversation can't be swapped with itself.")
  }

  (times, start) = swappable(db, staff, tx, seen)
  (other_times, other_start) = swappable(db, staff, tx, other_seen)
  moved = times.with_start(one.pairing, other_start, tx.now) catch it {
    fail swap_refusal(db, one, it)
  }

  // Two of one foursome share a row, so the second move has to build on the first.
  shares_row = one.number == other.number
  base = if shares_row { moved } else { other_times }
  other_moved = base.with_start(other.pairing, start, tx.now) catch it {
    fail swap_refusal(db, other, it)
  }

  db.timetables.put(one.number, moved)
  db.timetables.put(other.number, other_moved)
  proof swapping_makes_no_overlap(db, old db, one, other)
  outbox.queue_changes(edit db, edit tx, one.number, times)
  if not shares_row {
    outbox.queue_changes(edit db, edit tx, other.number, other_times)
  }
}

export mutation cancel(staff: Staff, edit db: State, edit tx: Tx, seen: Seen<Version>) {
  claim db.timetables.differs_only_at(old db.timetables, seen.value.number)
  claim if succeeds {
    seen.value.is_current_in(old db)
      and db.timetable_of(seen.value.number)
        .follows_canceling((old db).timetable_of(seen.value.number), seen.value.pairing)
  }

  Version { number, pairing, .. } = seen.value
  current = timetable_as_seen(db, staff, seen)
  canceled = current.with_canceled(pairing) catch it { fail refusal(db, number, it) }
  db.timetables.put(number, canceled)
  outbox.queue_changes(edit db, edit tx, number, current)
}

export mutation mark_done(staff: Staff, edit db: State, edit tx: Tx, seen: Seen<Version>) {
  claim db.timetables.differs_only_at(old db.timetables, seen.value.number)
  claim if succeeds {
    seen.value.is_current_in(old db)
      and (old db).timetable_of(seen.value.number).start(seen.value.pairing) is some(it)
      and it <= old tx.now
      and db.timetable_of(seen.value.number)
        .differs_only_at((old db).timetable_of(seen.value.number), seen.value.pairing, :done(it))
  }

  Version { number, pairing, .. } = seen.value
  current = timetable_as_seen(db, staff, seen)
  done = current.with_done(pairing, tx.now) catch it { fail refusal(db, number, it) }
  db.timetables.put(number, done)
}

// This is for a call-off, and refuses a foursome that has begun.
pub fn free_all(edit db: State, number: Int, now: Moment) {
  cleared = db.timetable_of(number).cleared(now) catch it { fail refusal(db, number, it) }
  db.timetables.put(number, cleared)
}

// Refuses a foursome that isn't confirmed, and a conversation that has changed.
fn timetable_as_seen(
  db: State,
  staff: Staff,
  seen: Seen<Version>,
  if_changed: Str = "This conversation has changed since it was shown.",
) -> Timetable {
  Version { number, pairing, .. } = seen.value
  current = access.any_timetable(db, staff, number)
  seen.check_unchanged(
    Version { number, pairing, revision: current.revision(pairing) },
    message: "{if_changed} Look at the Schedule again.",
  )
  current
}

// Returns a conversation's timetable and its start. A swap is about two, so a refusal says which.
fn swappable(db: State, staff: Staff, tx: Tx, seen: Seen<Version>) -> (Timetable, Moment) {
  claim succeeds == seen.value.is_free_to_swap(db, tx)
  claim if succeeds {
    result.0 == db.timetable_of(seen.value.number)
      and seen.value.booking_in(db) == :booked(result.1)
  }

  Version { number, pairing, .. } = seen.value
  if not access.any_foursome(db, staff, number).stands() {
    fail calls.invalid("Foursome {number} has been called off.")
  }

  which = describe(db, number, pairing)
  current = timetable_as_seen(db, staff, seen, "{which} has changed since it was chosen.")
  if current.start(pairing) is none { fail calls.invalid("{which} isn't booked.") }
  start = current.coming_start(pairing, tx.now) else fail calls.invalid("{which} has begun.")
  check_both_enabled(db, tx.members, number, pairing)
  (current, start)
}

fn check_both_enabled(db: State, accounts: Members, number: Int, pairing: Pairing) {
  (one, other) = db.volunteers_in(number, pairing)
  for id in [one, other] {
    if account.is_disabled(accounts, id) {
      name = shown(account.name_of(db, id))
      fail calls.invalid("{name} is disabled, so their conversation can't be booked or moved.")
    }
  }
}

fn refusal(db: State, number: Int, obstacle: Obstacle) -> CallError {
  calls.invalid(match obstacle {
    :is_done => "This conversation is done, so it can't change."
    :not_booked => "This conversation isn't booked."
    :not_started => "This conversation hasn't started yet."
    :in_the_past => "The start has to be in the future."
    :needs_booked(other) => "First book {describe(db, number, other)}."
    :needs_done(other) => "First mark {describe(db, number, other)} done."
    :must_follow(other) => "This can't start until {describe(db, number, other)} has ended."
    :must_precede(other) => "This has to end before {describe(db, number, other)} starts."
    :has_begun(it) => "{describe(db, number, it)} has begun, so the foursome can't be called off."
  })
}

fn swap_refusal(db: State, moving: Version, obstacle: Obstacle) -> CallError {
  (first, second) = match obstacle {
    :must_follow(it) => (it, moving.pairing)
    :must_precede(it) => (moving.pairing, it)
    else => panic("only the order keeps a coming conversation from a start in the future")
  }

  (earlier, later) = (describe(db, moving.number, first), describe(db, moving.number, second))
  calls.invalid(
    "That would break foursome {moving.number}'s order. {earlier} has to end before {later} starts."
  )
}

fn describe(db: State, number: Int, pairing: Pairing) -> Text {
  (one, other) = db.volunteers_in(number, pairing)
  (name, other_name) = (account.name_of(db, one), account.name_of(db, other))
  whose: Text = "{shown(name)} and {shown(other_name)}'s conversation"
  start = db.timetable_of(number).start(pairing) else return whose
  "{whose} ({center_time.to_local(start).text()})"
}

spec fn Version.is_current_in(self, db: State) -> Bool {
  db.timetable_of(@number).revision(@pairing) == @revision
}

spec fn Version.booking_in(self, db: State) -> Booking {
  db.timetable_of(@number).booking(@pairing)
}

spec fn allows_swap(db: State, tx: Tx, one: Version, other: Version) -> Bool {
  (one.number != other.number or one.pairing != other.pairing)
    and one.is_free_to_swap(db, tx)
    and other.is_free_to_swap(db, tx)
    and one.may_take_start_of(other, db, tx.now)
    and other.may_take_start_of(one, db, tx.now)
}

spec fn Version.is_free_to_swap(self, db: State, tx: Tx) -> Bool {
  db.foursomes.row(@number) is some(it)
    and it.status is :confirmed
    and tx.members.get(it.volunteers.at(@pairing.one))?.disabled != true
    and tx.members.get(it.volunteers.at(@pairing.other))?.disabled != true
    and @is_current_in(db)
    and @booking_in(db) is :booked(start)
    and start > tx.now
}

spec fn Version.may_take_start_of(self, other: Version, db: State, now: Moment) -> Bool {
  other.booking_in(db) is :booked(start)
    and db.timetable_of(@number).allows_start(@pairing, start, now)
}

// Each of the two has the other's booking, and every other conversation has its own.
spec fn follows_swapping(db: State, was: State, one: Version, other: Version) -> Bool {
  every number: Int {
    every pairing: Pairing {
      db.timetable_of(number).booking(pairing)
        == if number == one.number and pairing == one.pairing {
          other.booking_in(was)
        } else if number == other.number and pairing == other.pairing {
          one.booking_in(was)
        } else {
          was.timetable_of(number).booking(pairing)
        }
    }
  }
}

proof fn swapping_makes_no_overlap(db: State, was: State, one: Version, other: Version) {
  require follows_swapping(db, was, one, other)

  claim if was.has_no_overlap() { db.has_no_overlap() }

  prove every number: Int {
    every pairing: Pairing {
      db.timetables.row(number)?.start(pairing)
        == if number == one.number and pairing == one.pairing {
          was.timetables.row(other.number)?.start(other.pairing)
        } else if number == other.number and pairing == other.pairing {
          was.timetables.row(one.number)?.start(one.pairing)
        } else {
          was.timetables.row(number)?.start(pairing)
        }
    }
  }
}
