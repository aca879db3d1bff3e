// A foursome is two pairs of friends who exchange partners.
import calls
import server/store
import ../share/seats { Four, Seat }

// What a volunteer has said about their stranger. In a confirmed foursome, `known` came afterwards.
pub type Answer = awaited | unknown | known

pub type Reason = acquainted | by_coordinator | pair_ended | after_confirmation
pub type Status = proposed | confirmed | called_off(Reason)

// The upper pair has seats a and b, and the lower has c and d. `status_since` is when it was
// proposed, confirmed or called off. Other modules can only change an answer by `with_answer`.
pub type Foursome {
  pub readonly upper_pair: Text,
  pub readonly lower_pair: Text,
  pub readonly volunteers: Four<Text>,
  pub readonly answers: Four<Answer> = no_answers,
  pub readonly status: Status = :proposed,
  pub readonly status_since: Moment,
  pub readonly reminded_at: Moment? = none,
} where status != :confirmed or answers.all(answer => answer != :awaited)

pub Foursome is store.Row

pub const no_answers: Four<Answer> = Four { a: :awaited, b: :awaited, c: :awaited, d: :awaited }
pub const all_unknown: Four<Answer> = Four { a: :unknown, b: :unknown, c: :unknown, d: :unknown }

pub fn Foursome.new(
  upper_pair: Str,
  lower_pair: Str,
  volunteers: Four<Text>,
  now: Moment,
) -> Foursome {
  claim result.answers == no_answers

  Foursome { upper_pair, lower_pair, volunteers, status_since: now }
}

// main.stet claims that only strangers.answer calls this.
pub fn Foursome.with_answer(self, seat: Seat, answer: Answer) -> Foursome {
  claim every other: Seat {
    result.answers.at(other) == if other == seat { answer } else { @answers.at(other) }
  }

  Foursome { ..self, answers: @answers.replacing(seat, answer) }
}

pub fn Foursome.with_status(self, status: Status, now: Moment) -> Foursome {
  claim result.answers == @answers

  Foursome { ..self, status, status_since: now }
}

pub fn Foursome.with_reminder(self, now: Moment) -> Foursome {
  claim result.answers == @answers

  Foursome { ..self, reminded_at: now }
}

// A foursome that's proposed or confirmed stands, and keeps its volunteers out of any other.
pub fn Foursome.stands(self) -> Bool { @status is not :called_off(_) }

pub fn Foursome.seat_of(self, volunteer_id: Str) -> Seat? {
  Seat.all.first_where(seat => @volunteers.at(seat) == volunteer_id)
}

pub fn Foursome.check_is_proposed(self) {
  match @status {
    :proposed => {}
    :confirmed => fail calls.invalid("This foursome has already been confirmed.")
    :called_off(_) => fail calls.invalid("This foursome has been called off.")
  }
}

pub fn Foursome.check_is_confirmed(self) {
  match @status {
    :proposed => fail calls.invalid("This foursome hasn't been confirmed.")
    :confirmed => {}
    :called_off(_) => fail calls.invalid("This foursome has been called off.")
  }
}

pub fn Foursome.is_ready(self) -> Bool {
  claim result == (@status is :proposed and every seat: Seat { @answers.at(seat) is :unknown })

  @status is :proposed and @answers == all_unknown
}

// The rules would all hold if nothing could be confirmed, so this claims exactly when it can.
pub fn Foursome.check_can_confirm(self) {
  claim succeeds == @is_ready()

  @check_is_proposed()
  if @answers != all_unknown {
    fail calls.invalid("All four have to say that their stranger is unknown to them first.")
  }
}
