// The foursomes that have been confirmed or called off, for coordinators.
import csv
import fields
import time
import server/backend { Request, Staff }
import server/http
import server/members { Members }
import server/sheets
import ../share/conversations { Order, Status }
import ../share/names { plain, shown }
import ../share/seats { Seat }
import ./access
import ./account
import ./appointments
import ./crossing
import ./foursome { Foursome, Reason }
import ./state { database, State }

// One confirmed volunteer, in the table and the spreadsheet. `gap` is between their friend's age
// and their stranger's.
pub data VolunteerRow {
  id: Text,
  foursome: Int,
  name: Text,
  email: Text,
  age: Int,
  friend: Text,
  friend_age: Int,
  stranger: Text,
  stranger_age: Int,
  gap: Int,
  confirmed_at: Moment,
  order: Order,
  friend_start: Text,
  friend_status: Status,
  stranger_start: Text,
  stranger_status: Status,
  is_complete: Bool,
  warning: Text,
}

pub VolunteerRow is fields.Fields

export query confirmed(staff: Staff) -> List<VolunteerRow> {
  all_rows(database.state(), database.members(), staff)
}

// The volunteers' ages are left out, since they may have changed or been deleted since.
pub data CalledOff { foursome: Int, volunteers: Text, reason: Text, called_off_at: Moment }

pub CalledOff is fields.Fields

export query called_off(staff: Staff, db: State) -> List<CalledOff> {
  access.all_foursomes(db, staff).filter_map(((number, it)) => {
    :called_off(reason) = it.status else return none
    CalledOff {
      foursome: number,
      volunteers: Seat.all.map(seat => name_at(db, it, seat)).join(", "),
      reason: explain(db, it, reason),
      called_off_at: it.status_since,
    }
  })
}

// Serves the confirmed foursomes as a spreadsheet.
pub fn download(staff: Staff, request: Request) -> http.Response {
  accounts = database.members()
  database.read(request, db => {
    var sheet = csv.Writer.for_people(',')
    sheet.write_row(Column.all.map(it => Text(it.heading)))
    for row in all_rows(db, accounts, staff) { sheet.write_row(Column.all.map(it => it.cell(row))) }
    sheets.download("foursomes.csv", sheet)
  })
}

// The spreadsheet's columns, in order. A new one won't compile until it has a cell.
table Column      | heading: Str {
  foursome        | "Foursome"
  volunteer       | "Volunteer"
  email           | "Email"
  age             | "Age"
  friend          | "Friend"
  friend_age      | "Friend's age"
  stranger        | "Stranger"
  stranger_age    | "Stranger's age"
  gap             | "Age gap"
  confirmed       | "Confirmed (UTC)"
  order           | "Order"
  friend_start    | "Friend start"
  friend_status   | "Friend status"
  stranger_start  | "Stranger start"
  stranger_status | "Stranger status"
  warning         | "Warning"
}

fn Column.cell(self, row: VolunteerRow) -> Text {
  match self {
    :foursome => "{row.foursome}"
    :volunteer => plain(row.name)
    :email => row.email
    :age => "{row.age}"
    :friend => plain(row.friend)
    :friend_age => "{row.friend_age}"
    :stranger => plain(row.stranger)
    :stranger_age => "{row.stranger_age}"
    :gap => "{row.gap}"
    :confirmed => "{time.date(row.confirmed_at)}"
    :order => row.order.label
    :friend_start => row.friend_start
    :friend_status => row.friend_status.label
    :stranger_start => row.stranger_start
    :stranger_status => row.stranger_status.label
    :warning => row.warning
  }
}

fn all_rows(db: State, accounts: Members, staff: Staff) -> List<VolunteerRow> {
  access.all_foursomes(db, staff)
    .filter(((_, it)) => it.status is :confirmed)
    .flat_map(((number, it)) => rows_in(db, accounts, staff, number, it))
}

fn rows_in(
  db: State,
  accounts: Members,
  staff: Staff,
  number: Int,
  it: Foursome,
) -> List<VolunteerRow> {
  proved require db.foursomes.row(number) == it and it.status is :confirmed

  proof state.all_four_have_ages(db, number)
  crossed = crossing.of(db, staff, it.upper_pair, it.lower_pair, it.volunteers)
  times = db.timetable_of(number)
  Seat.all.map(seat => {
    person = crossed.people.at(seat)
    (friend, stranger) = (crossed.people.at(seat.friend()), crossed.people.at(seat.stranger()))
    profile = access.any_profile(db, staff, person.id) else panic("they've just been described")
    with_friend = appointments.of(:friend, times.booking_for(seat, :friend))
    with_stranger = appointments.of(:stranger, times.booking_for(seat, :stranger))
    VolunteerRow {
      id: person.id,
      foursome: number,
      name: person.name,
      email: profile.email,
      age: person.age,
      friend: friend.name,
      friend_age: friend.age,
      stranger: stranger.name,
      stranger_age: stranger.age,
      gap: crossed.gaps.at(seat),
      confirmed_at: it.status_since,
      order: times.order,
      friend_start: with_friend.start?.text() else "",
      friend_status: with_friend.status,
      stranger_start: with_stranger.start?.text() else "",
      stranger_status: with_stranger.status,
      is_complete: times.is_complete(),
      warning: warning_at(accounts, it, seat),
    }
  })
}

pub fn warning_at(accounts: Members, it: Foursome, seat: Seat) -> Text {
  warning(it.answers.at(seat) is :known, account.is_disabled(accounts, it.volunteers.at(seat)))
}

table warning(knows_stranger: Bool, is_disabled: Bool) -> Str {
  false | false => ""
  true  | false => "Knows their stranger"
  false | true  => "Disabled"
  true  | true  => "Knows their stranger; Disabled"
}

fn explain(db: State, foursome: Foursome, reason: Reason) -> Text {
  match reason {
    :by_coordinator => "A coordinator called it off"
    :after_confirmation => "A coordinator called it off after confirmation"
    :pair_ended => "One of the pairs ended"
    :acquainted => {
      seat =
        Seat.all.first_where(it => foursome.answers.at(it) is :known) else panic("someone said so")
      "{name_at(db, foursome, seat)} knows {name_at(db, foursome, seat.stranger())}"
    }
  }
}

fn name_at(db: State, foursome: Foursome, seat: Seat) -> Text {
  shown(account.name_of(db, foursome.volunteers.at(seat)))
}
