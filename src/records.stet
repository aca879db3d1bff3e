// The foursomes that have been confirmed or called off, for coordinators.
import csv
import fields
import time
import server/backend { Request, Staff }
import server/http
import server/members { Members }
import server/sheets
import ../share/conversations { Order, Status }
import ../share/names { plain, shown }
import ../share/seats { Seat }
import ./access
import ./account
import ./appointments
import ./crossing
import ./foursome { Foursome, Reason }
import ./state { database, State }

// One volunteer's two conversations. `gap` is between their friend's age and their stranger's.
pub data Conversations {
  id: Text,
  foursome: Int,
  name: Text,
  email: Text,
  age: Int,
  friend: Text,
  friend_age: Int,
  stranger: Text,
  stranger_age: Int,
  gap: Int,
  confirmed_at: Moment,
  order: Order,
  friend_start: Text,
  friend_status: Status,
  stranger_start: Text,
  stranger_status: Status,
  is_complete: Bool,
  warning: Text,
}

pub Conversations is fields.Fields

export query confirmed(staff: Staff) -> List<Conversations> {
  all_conversations(database.state(), database.members(), staff)
}

// The volunteers' ages are left out, since they may have changed or been deleted since.
pub data CalledOff { foursome: Int, volunteers: Text, reason: Text, called_off_at: Moment }

pub CalledOff is fields.Fields

export query called_off(staff: Staff, db: State) -> List<CalledOff> {
  access.all_foursomes(db, staff).filter_map(((number, it)) => {
    :called_off(reason) = it.status else return none
    CalledOff {
      foursome: number,
      volunteers: Seat.all.map(seat => name_at(db, it, seat)).join(", "),
      reason: explain(db, it, reason),
      called_off_at: it.status_since,
    }
  })
}

// Serves the confirmed foursomes as a spreadsheet.
pub fn download(staff: Staff, request: Request) -> http.Response {
  accounts = database.members()
  database.read(request, db => {
    var sheet = csv.Writer.for_people(',')
    sheet.write_row(headings)
    for it in all_conversations(db, accounts, staff) {
      sheet.write_row([
        "{it.foursome}",
        plain(it.name),
        it.email,
        "{it.age}",
        plain(it.friend),
        "{it.friend_age}",
        plain(it.stranger),
        "{it.stranger_age}",
        "{it.gap}",
        "{time.date(it.confirmed_at)}",
        it.order.label,
        it.friend_start,
        it.friend_status.label,
        it.stranger_start,
        it.stranger_status.label,
        it.warning,
      ])
    }

    sheets.download("foursomes.csv", sheet)
  })
}

const headings: List<Text> = [
  "Foursome", "Volunteer", "Email", "Age", "Friend", "Friend's age", "Stranger", "Stranger's age",
  "Age gap", "Confirmed (UTC)", "Order", "Friend start", "Friend status", "Stranger start",
  "Stranger status", "Warning",
]

fn all_conversations(db: State, accounts: Members, staff: Staff) -> List<Conversations> {
  access.all_foursomes(db, staff)
    .filter(((_, it)) => it.status is :confirmed)
    .flat_map(((number, it)) => conversations_in(db, accounts, staff, number, it))
}

fn conversations_in(
  db: State,
  accounts: Members,
  staff: Staff,
  number: Int,
  it: Foursome,
) -> List<Conversations> {
  proved require db.foursomes.row(number) == it and it.status is :confirmed

  proof state.all_four_have_ages(db, number)
  crossed = crossing.of(db, staff, it.upper_pair, it.lower_pair, it.volunteers)
  times = db.timetable_of(number)
  Seat.all.map(seat => {
    person = crossed.people.at(seat)
    (friend, stranger) = (crossed.people.at(seat.friend()), crossed.people.at(seat.stranger()))
    profile = access.any_profile(db, staff, person.id) else panic("they've just been described")
    with_friend = appointments.of(:friend, times.booking_for(seat, :friend))
    with_stranger = appointments.of(:stranger, times.booking_for(seat, :stranger))
    Conversations {
      id: person.id,
      foursome: number,
      name: person.name,
      email: profile.email,
      age: person.age,
      friend: friend.name,
      friend_age: friend.age,
      stranger: stranger.name,
      stranger_age: stranger.age,
      gap: crossed.gaps.at(seat),
      confirmed_at: it.status_since,
      order: times.order,
      friend_start: with_friend.start?.text() else "",
      friend_status: with_friend.status,
      stranger_start: with_stranger.start?.text() else "",
      stranger_status: with_stranger.status,
      is_complete: times.is_complete(),
      warning: warning_at(accounts, it, seat),
    }
  })
}

pub fn warning_at(accounts: Members, it: Foursome, seat: Seat) -> Text {
  warning(it.answers.at(seat) is :known, account.is_disabled(accounts, it.volunteers.at(seat)))
}

table warning(knows_stranger: Bool, is_disabled: Bool) -> Str {
  false | false => ""
  true  | false => "Knows their stranger"
  false | true  => "Disabled"
  true  | true  => "Knows their stranger; Disabled"
}

fn explain(db: State, foursome: Foursome, reason: Reason) -> Text {
  match reason {
    :by_coordinator => "A coordinator called it off"
    :after_confirmation => "A coordinator called it off after confirmation"
    :pair_ended => "One of the pairs ended"
    :acquainted => {
      seat =
        Seat.all.first_where(it => foursome.answers.at(it) is :known) else panic("someone said so")
      "{name_at(db, foursome, seat)} knows {name_at(db, foursome, seat.stranger())}"
    }
  }
}

fn name_at(db: State, foursome: Foursome, seat: Seat) -> Text {
  shown(account.name_of(db, foursome.volunteers.at(seat)))
}
