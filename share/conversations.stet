// A confirmed foursome's four conversations, in the words that the server and the page share.
import time
import ./seats { Seat }

// How long each one lasts.
pub const length = 60m

// Whom a conversation is with.
pub type Kind = friend | stranger

pub table Order  | label: Str       | first: Kind | second: Kind {
  friend_first   | "Friend first"   | :friend     | :stranger
  stranger_first | "Stranger first" | :stranger   | :friend
}

// A conversation goes by the seats of its two volunteers.
pub table Pairing | kind: Kind | one: Seat | other: Seat {
  ab              | :friend    | :a        | :b
  cd              | :friend    | :c        | :d
  ac              | :stranger  | :a        | :c
  bd              | :stranger  | :b        | :d
}

pub table pairing_for(seat: Seat, kind: Kind) -> Pairing {
  :a or :b | :friend   => :ab
  :c or :d | :friend   => :cd
  :a or :c | :stranger => :ac
  :b or :d | :stranger => :bd
}

// A volunteer's conversation of each kind is with their own friend, or their own stranger.
claim every seat: Seat {
  pairing_for(seat, :friend).joins(seat, seat.friend(), :friend)
    and pairing_for(seat, :stranger).joins(seat, seat.stranger(), :stranger)
}

fn Pairing.joins(self, seat: Seat, partner: Seat, kind: Kind) -> Bool {
  @kind == kind and ((@one, @other) == (seat, partner) or (@one, @other) == (partner, seat))
}

pub table Status | label: Str   | tone: Literal {
  not_booked     | "Not booked" | "muted"
  booked         | "Booked"     | "primary"
  done           | "Done"       | "success"
}

// A start, as the center's calendar and clock show it.
pub data LocalStart { date: time.Date, time: time.TimeOfDay }

pub fn LocalStart.clock(self) -> Text { "{@time.hour.zero_pad(2)}:{@time.minute.zero_pad(2)}" }
pub fn LocalStart.text(self) -> Text { "{@date} {@clock()}" }
