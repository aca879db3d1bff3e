// One volunteer's conversations.
import server/backend { User }
import ../share/conversations { Kind, LocalStart, Status, pairing_for }
import ../share/seats { Seat }
import ./access
import ./center_time
import ./state { State }
import ./timetable { Timetable }

pub data Appointment { kind: Kind, status: Status, start: LocalStart? }

pub data Appointments { zone: Text, first: Appointment, second: Appointment }

// Gives none unless the user's foursome is confirmed.
export query mine(user: User, db: State) -> Appointments? {
  (times, seat) = try access.own_timetable(db, user)
  Appointments {
    zone: center_time.zone_name(),
    first: of(times, seat, times.order.first),
    second: of(times, seat, times.order.second),
  }
}

pub fn of(times: Timetable, seat: Seat, kind: Kind) -> Appointment {
  pairing = pairing_for(seat, kind)
  status: Status = match times.booking(pairing) {
    :not_booked => :not_booked
    :booked(_) => :booked
    :done(_) => :done
  }

  Appointment { kind, status, start: times.start(pairing).map(it => center_time.to_local(it)) }
}
