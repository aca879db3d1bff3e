// What a coordinator sees of the conversations.
import server/backend { Now, Staff }
import server/members { Members }
import ../share/conversations { LocalStart, Order, Pairing }
import ../share/seats { Seat }
import ./access
import ./account
import ./bookings { Version }
import ./center_time
import ./foursome { Foursome }
import ./records
import ./state { database, NewsId, State }
import ./timetable { Booking }

// The parts of the schedule, in order.
pub type Part = started | coming | to_book | done

pub data Talker { name: Text, warning: Text, is_unmailed: Bool }

pub data Entry {
  version: Version,
  order: Order,
  one: Talker,
  other: Talker,
  part: Part,
  start: LocalStart?,
}

pub data Schedule { zone: Text, entries: List<Entry> }

// Each part is in order of start, or else of foursome, with its first kind first.
export query list(staff: Staff, now: Now) -> Schedule {
  (db, accounts) = (database.state(), database.members())
  var entries = List<Entry>()
  for (number, foursome) in access.all_foursomes(db, staff) {
    if foursome.status is not :confirmed { continue }
    times = access.any_timetable(db, staff, number)
    for pairing in Pairing.all.sorted_by(it => not times.is_first(it)) {
      version = Version { number, pairing, revision: times.revision(pairing) }
      entries.push(Entry {
        version,
        order: times.order,
        one: talker(db, accounts, foursome, pairing.one, version, now),
        other: talker(db, accounts, foursome, pairing.other, version, now),
        part: part_for(times.booking(pairing), now),
        start: times.start(pairing).map(it => center_time.to_local(it)),
      })
    }
  }

  entries.sort_by(it => (Int(it.part), it.start?.text() else ""))
  Schedule { zone: center_time.zone_name(), entries }
}

fn part_for(booking: Booking, now: Moment) -> Part {
  match booking {
    :booked(start) => if start <= now { :started } else { :coming }
    :not_booked => :to_book
    :done(_) => :done
  }
}

fn talker(
  db: State,
  accounts: Members,
  foursome: Foursome,
  seat: Seat,
  version: Version,
  now: Moment,
) -> Talker {
  id = foursome.volunteers.at(seat)

  // Only the conversation's last change counts. Marking one done is a change that has no mail.
  Version { number, pairing, revision } = version
  newest = NewsId { recipient_id: id, number, pairing, revision }
  Talker {
    name: account.name_of(db, id),
    warning: records.warning_at(accounts, foursome, seat),
    is_unmailed: not account.is_disabled(accounts, id) and db.is_news_overdue(newest, now),
  }
}
