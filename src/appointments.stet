// One volunteer's conversations.
import ../share/conversations { Kind, LocalStart, Status, pairing_for }
import ../share/seats { Seat }
import ./center_time
import ./timetable { Timetable }

pub data Appointment { key kind: Kind, status: Status, start: LocalStart? }

pub fn of(times: Timetable, seat: Seat, kind: Kind) -> Appointment {
  pairing = pairing_for(seat, kind)
  status: Status = match times.booking(pairing) {
    :not_booked => :not_booked
    :booked(_) => :booked
    :done(_) => :done
  }

  Appointment { kind, status, start: times.start(pairing).map(it => center_time.to_local(it)) }
}
