// When a confirmed foursome has its conversations, and the rules that are about those four alone.
import server/store
import ../share/conversations { Kind, Order, Pairing, length, pairing_for }
import ../share/seats { Seat }

pub type Booking = not_booked | booked(Moment) | done(Moment)

// `revision` counts its changes, so that a screen or a mail can be found to be out of date.
data Slot { booking: Booking = :not_booked, revision: Int = 0 }

pub type Timetable {
  pub readonly order: Order,
  ab: Slot = Slot {},
  cd: Slot = Slot {},
  ac: Slot = Slot {},
  bd: Slot = Slot {},
}
  // Each of the second kind waits for both of the first.
  claim if @order is :friend_first {
    both_precede(@ab, @cd, @ac) and both_precede(@ab, @cd, @bd)
  } else {
    both_precede(@ac, @bd, @ab) and both_precede(@ac, @bd, @cd)
  }

pub Timetable is store.Row

// Why a change is refused. A Pairing is the conversation that's in the way.
pub type Obstacle =
  | is_done
  | not_booked
  | in_the_past
  | not_started
  | needs_booked(Pairing)
  | needs_done(Pairing)
  | must_follow(Pairing)
  | must_precede(Pairing)
  | has_begun(Pairing)

pub fn Timetable.new(order: Order) -> Timetable { Timetable { order } }

fn Timetable.slot(self, pairing: Pairing) -> Slot {
  match pairing {
    :ab => @ab
    :cd => @cd
    :ac => @ac
    :bd => @bd
  }
}

pub fn Timetable.booking(self, pairing: Pairing) -> Booking { @slot(pairing).booking }
pub fn Timetable.revision(self, pairing: Pairing) -> Int { @slot(pairing).revision }
pub fn Timetable.is_first(self, pairing: Pairing) -> Bool { pairing.kind == @order.first }

pub fn Timetable.booking_for(self, seat: Seat, kind: Kind) -> Booking {
  @booking(pairing_for(seat, kind))
}

pub fn Timetable.start(self, pairing: Pairing) -> Moment? {
  match @booking(pairing) {
    :not_booked => none
    :booked(start) | :done(start) => start
  }
}

pub fn Timetable.has_begun(self, now: Moment) -> Bool {
  Pairing.all.any(it => @booking(it) is :done(_) or (@start(it) is some(start) and start <= now))
}

// Returns the start of a conversation that's booked and hasn't started.
pub fn Timetable.coming_start(self, pairing: Pairing, now: Moment) -> Moment? {
  if @booking(pairing) is :booked(start) and start > now { start } else { none }
}

pub fn Timetable.is_complete(self) -> Bool { Pairing.all.all(it => @booking(it) is :done(_)) }

// ## Changes

// Books a conversation, or moves it.
pub fn Timetable.with_start(self, pairing: Pairing, start: Moment, now: Moment) -> Timetable {
  claim succeeds == @allows_start(pairing, start, now)
  claim if succeeds { result.differs_only_at(self, pairing, :booked(start)) }
  claim if succeeds { result.order == @order }

  if @booking(pairing) is :done(_) { fail Obstacle.is_done }
  if start <= now { fail Obstacle.in_the_past }
  for other in Pairing.all {
    if other.kind == pairing.kind { continue }
    if @is_first(other) {
      earlier = @start(other) else fail Obstacle.needs_booked(other)
      if start < earlier + length { fail Obstacle.must_follow(other) }
    } else if @start(other) is some(later) and later < start + length {
      fail Obstacle.must_precede(other)
    }
  }

  @changed(it => if it == pairing { :booked(start) } else { @booking(it) })
}

// Canceling one of the first kind cancels those of the second too.
pub fn Timetable.with_canceled(self, pairing: Pairing) -> Timetable {
  claim succeeds == (@booking(pairing) is :booked(_))
  claim if succeeds { result.follows_canceling(self, pairing) }

  _ = @booked_start(pairing)
  @changed(it => {
    is_canceled = it == pairing or (@is_first(pairing) and not @is_first(it))
    if is_canceled { :not_booked } else { @booking(it) }
  })
}

pub fn Timetable.with_done(self, pairing: Pairing, now: Moment) -> Timetable {
  claim succeeds == @allows_done(pairing, now)
  claim if succeeds {
    @start(pairing) is some(it) and result.differs_only_at(self, pairing, :done(it))
  }

  start = @booked_start(pairing)
  if now < start { fail Obstacle.not_started }
  for other in Pairing.all {
    if @is_first(other) and not @is_first(pairing) and @booking(other) is not :done(_) {
      fail Obstacle.needs_done(other)
    }
  }

  @changed(it => if it == pairing { :done(start) } else { @booking(it) })
}

// Frees every booking, for a foursome that's being called off.
pub fn Timetable.cleared(self, now: Moment) -> Timetable {
  claim fails == @has_begun(now)
  claim if succeeds {
    every it: Pairing { result.booking(it) is :not_booked }
  }

  for pairing in Pairing.all {
    match @booking(pairing) {
      :done(_) => fail Obstacle.has_begun(pairing)
      :booked(start) if start <= now => fail Obstacle.has_begun(pairing)
      else => {}
    }
  }

  @changed(_ => :not_booked)
}

fn Timetable.booked_start(self, pairing: Pairing) -> Moment {
  match @booking(pairing) {
    :not_booked => fail Obstacle.not_booked
    :booked(start) => start
    :done(_) => fail Obstacle.is_done
  }
}

inline fn Timetable.changed(self, booking_for: fn(Pairing) -> Booking) -> Timetable {
  Timetable {
    order: @order,
    ab: @ab.holding(booking_for(:ab)),
    cd: @cd.holding(booking_for(:cd)),
    ac: @ac.holding(booking_for(:ac)),
    bd: @bd.holding(booking_for(:bd)),
  }
}

fn Slot.holding(self, booking: Booking) -> Slot {
  if booking == @booking { self } else { Slot { booking, revision: @revision + 1 } }
}

// ## What the claims mean
// These don't use `length` or `is_first`, so they'd notice a slip in those.

pub spec fn ends_by(start: Moment, later: Moment) -> Bool { start + 1h <= later }

spec fn both_precede(one: Slot, other: Slot, second: Slot) -> Bool {
  precedes(one.booking, second.booking) and precedes(other.booking, second.booking)
}

spec fn precedes(first: Booking, second: Booking) -> Bool {
  match second {
    :not_booked => true
    :booked(later) => first is :booked(start) | :done(start) and ends_by(start, later)
    :done(later) => first is :done(start) and ends_by(start, later)
  }
}

spec fn Timetable.waits_for(self, second: Pairing, first: Pairing) -> Bool {
  if @order is :friend_first {
    first is :ab | :cd and second is :ac | :bd
  } else {
    first is :ac | :bd and second is :ab | :cd
  }
}

pub spec fn Timetable.allows_start(self, pairing: Pairing, start: Moment, now: Moment) -> Bool {
  @booking(pairing) is not :done(_) and start > now and every it: Pairing {
    (not @waits_for(pairing, it) or precedes(@booking(it), :booked(start)))
      and (not @waits_for(it, pairing) or precedes(:booked(start), @booking(it)))
  }
}

spec fn Timetable.allows_done(self, pairing: Pairing, now: Moment) -> Bool {
  @booking(pairing) is :booked(start) and start <= now and every it: Pairing {
    if @waits_for(pairing, it) { @booking(it) is :done(_) }
  }
}

pub spec fn Timetable.differs_only_at(
  self,
  was: Timetable,
  pairing: Pairing,
  booking: Booking,
) -> Bool {
  every it: Pairing {
    @booking(it) == if it == pairing { booking } else { was.booking(it) }
  }
}

pub spec fn Timetable.follows_canceling(self, was: Timetable, pairing: Pairing) -> Bool {
  every it: Pairing {
    @booking(it)
      == if it == pairing or was.waits_for(it, pairing) { :not_booked } else { was.booking(it) }
  }
}

// The harm, from a volunteer's side: nobody is booked for their second, or has it, ahead of their
// first.
pub proof fn everyone_talks_in_order(times: Timetable, seat: Seat) {
  claim if times.order is :friend_first {
    precedes(times.booking(pairing_for(seat, :friend)), times.booking(pairing_for(seat, :stranger)))
  } else {
    precedes(times.booking(pairing_for(seat, :stranger)), times.booking(pairing_for(seat, :friend)))
  }
}
