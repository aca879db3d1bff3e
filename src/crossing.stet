// Four volunteers in their seats, as a coordinator sees them.
import server/backend { Staff }
import ../share/seats { Four, Seat }
import ./access
import ./account
import ./matching
import ./state { Age, State }

pub data Person { id: Text, name: Text, age: Age }

pub data Crossing {
  upper_pair: Text,
  lower_pair: Text,
  people: Four<Person>,
  gaps: Four<Int>,
  largest_gap: Int,
}

// A panic here would take a screen from every coordinator, so callers prove that it can't happen.
pub fn person(db: State, staff: Staff, id: Str) -> Person {
  proved require if db.is_valid() { db.age_of(id) is not none }
  claim result.id == id
    and result.age == db.age_of(id)
    and result.name == (db.names.row(id) else "")

  profile = access.any_profile(db, staff, id) else panic("a volunteer in a pair has a profile")
  Person { id, name: account.name_of(db, id), age: profile.age }
}

pub fn of(db: State, staff: Staff, upper_pair: Str, lower_pair: Str, ids: Four<Text>) -> Crossing {
  proved require if db.is_valid() {
    every seat: Seat { db.age_of(ids.at(seat)) is not none }
  }

  claim result.upper_pair == upper_pair and result.lower_pair == lower_pair
  claim result.ids() == ids
  claim result.is_true_to(db)

  people = seats.for_each_seat(seat => person(db, staff, ids.at(seat)))
  ages = seats.for_each_seat(seat => people.at(seat).age)
  Crossing {
    upper_pair,
    lower_pair,
    people,
    gaps: seats.for_each_seat(seat => matching.gap(ages, seat)),
    largest_gap: matching.largest_gap(ages),
  }
}

pub spec fn Crossing.ids(self) -> Four<Text> {
  Four { a: @people.a.id, b: @people.b.id, c: @people.c.id, d: @people.d.id }
}

// It has the saved names and ages, and each gap is between a volunteer's stranger and their friend.
pub spec fn Crossing.is_true_to(self, db: State) -> Bool {
  Four { a, b, c, d } = @people
  [a, b, c, d].all(it => it.age == db.age_of(it.id) and it.name == (db.names.row(it.id) else ""))
    and @gaps.a == (c.age - b.age).abs()
    and @gaps.b == (d.age - a.age).abs()
    and @gaps.c == (a.age - d.age).abs()
    and @gaps.d == (b.age - c.age).abs()
    and @largest_gap == max(max(@gaps.a, @gaps.b), max(@gaps.c, @gaps.d))
}
