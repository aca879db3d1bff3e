// The four seats of a foursome. Friends sit side by side, and each diagonal joins two strangers:
//
//     a ─ b
//       ╳
//     d ─ c
pub type Seat = a | b | c | d

pub table Seat.friend(self) -> Seat {
  :a => :b
  :b => :a
  :c => :d
  :d => :c
}

pub table Seat.stranger(self) -> Seat {
  :a => :c
  :b => :d
  :c => :a
  :d => :b
}

// Friends and strangers are mutual, and nobody's stranger is their friend or themselves.
claim every seat: Seat {
  seat.friend().friend() == seat and seat.stranger().stranger() == seat
}

claim every seat: Seat { seat.stranger() != seat and seat.stranger() != seat.friend() }

// One value for each seat.
pub data Four<T> { a: T, b: T, c: T, d: T }

pub fn Four.at<T>(self, seat: Seat) -> read T {
  match seat {
    :a => @a
    :b => @b
    :c => @c
    :d => @d
  }
}

pub fn for_each_seat<T: Owned>(value_at: fn(Seat) -> T) -> Four<T> {
  Four { a: value_at(:a), b: value_at(:b), c: value_at(:c), d: value_at(:d) }
}

pub fn Four.all<T>(self, test: fn(T) -> Bool) -> Bool {
  test(@a) and test(@b) and test(@c) and test(@d)
}

pub fn Four.replacing<T: Copy + Owned>(self, seat: Seat, value: T) -> Four<T> {
  for_each_seat(other => if other == seat { copy value } else { copy @at(other) })
}
