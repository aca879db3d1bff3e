// Four volunteers in their seats, as a coordinator sees them.
import server/backend { Staff }
import ../share/seats { Four }
import ./access
import ./account
import ./matching
import ./state { Age, State }

pub data Person { id: Text, name: Text, age: Age }

pub data Crossing {
  upper_pair: Text,
  lower_pair: Text,
  people: Four<Person>,
  gaps: Four<Int>,
  largest_gap: Int,
}

// This is for someone who is in a pair.
pub fn person(db: State, staff: Staff, id: Str) -> Person {
  profile = access.any_profile(db, staff, id) else panic("a volunteer in a pair has a profile")
  Person { id, name: account.name_of(db, id), age: profile.age }
}

pub fn of(db: State, staff: Staff, upper_pair: Str, lower_pair: Str, ids: Four<Text>) -> Crossing {
  people = seats.for_each_seat(seat => person(db, staff, ids.at(seat)))
  ages = seats.for_each_seat(seat => people.at(seat).age)
  Crossing {
    upper_pair,
    lower_pair,
    people,
    gaps: seats.for_each_seat(seat => matching.gap(ages, seat)),
    largest_gap: matching.largest_gap(ages),
  }
}
