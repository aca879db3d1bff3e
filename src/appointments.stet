// One volunteer's conversations.
import server/backend { User }
import ../share/conversations { Kind, LocalStart, Status }
import ./access
import ./center_time
import ./state { State }
import ./timetable { Booking }

pub data Appointment { kind: Kind, status: Status, start: LocalStart? }

pub data Appointments { zone: Text, first: Appointment, second: Appointment }

// Gives none unless the user's foursome is confirmed.
export query mine(user: User, db: State) -> Appointments? {
  (order, first, second) = try access.own_bookings(db, user)
  Appointments {
    zone: center_time.zone_name(),
    first: of(order.first, first),
    second: of(order.second, second),
  }
}

pub fn of(kind: Kind, booking: Booking) -> Appointment {
  match booking {
    :not_booked => Appointment { kind, status: :not_booked, start: none }
    :booked(it) => Appointment { kind, status: :booked, start: center_time.to_local(it) }
    :done(it) => Appointment { kind, status: :done, start: center_time.to_local(it) }
  }
}
