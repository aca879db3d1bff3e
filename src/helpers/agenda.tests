// Changing and reading the Schedule. The center is in New York, and a time is on March 8 unless it
// has a date. A helper whose name ends in "ing" returns a call, for a client to send.
import calls { ExportCall, Seen }
import test_tabs { css }
import time
import server/scenarios { TestClient, checkpoint, move_clock }
import ../../share/conversations { LocalStart }
import ../bookings { Version }
import ../schedule

// Takes "09:00" or "2027-03-14 09:00".
pub fn at(text: Str) -> LocalStart {
  whole: Text = if text.has(' ') { text } else { "2027-03-08 {text}" }
  LocalStart {
    date: time.Date.parse(whole[..10]) else panic("not a date"),
    time: time.TimeOfDay.parse(whole[11..]) else panic("not a time"),
  }
}

// Until March 14, New York is five hours behind UTC.
pub fn set_clock(when: Str) {
  local = at(when)
  move_clock(local.date.at(local.time) + 5h - Moment.from_ms(checkpoint().at))
}

// Takes a conversation's names, as in "Ann-Bo".
pub fn seen_now(staff: TestClient, names: Str) -> Seen<Version> {
  entries = staff.send(Server.schedule.list()).entries
  entry =
    entries.first_where(it => "{it.one.name}-{it.other.name}" == names) else panic("not listed")
  Seen.of(entry.version)
}

pub fn booking(staff: TestClient, names: Str, when: Str) -> ExportCall<()> {
  Server.bookings.book(seen_now(staff, names), at(when))
}

pub fn canceling(staff: TestClient, names: Str) -> ExportCall<()> {
  Server.bookings.cancel(seen_now(staff, names))
}

pub fn finishing(staff: TestClient, names: Str) -> ExportCall<()> {
  Server.bookings.mark_done(seen_now(staff, names))
}

pub fn swapping(staff: TestClient, names: Str, other_names: Str) -> ExportCall<()> {
  Server.bookings.swap(seen_now(staff, names), seen_now(staff, other_names))
}

// Returns those that have a start, as in "Ann-Bo 09:00 coming".
pub fn scheduled(staff: TestClient) -> List<Text> {
  staff.send(Server.schedule.list()).entries.filter_map(it => {
    "{it.one.name}-{it.other.name} {(try it.start).clock()} {it.part.name}"
  })
}

// Returns why a call is refused, having checked that it changed nothing.
pub fn refused(staff: TestClient, call: ExportCall<()>) -> Text {
  before = staff.send(Server.schedule.list())
  staff.send(call) catch e {
    expect staff.send(Server.schedule.list()) == before
    return e.message
  }

  panic("it wasn't refused")
}

// Returns the names in each of the Schedule's rows that has a mark.
pub fn marked(staff: TestClient) -> List<Text> {
  tab = staff.open_tab("/schedule")
  expect tab.texts(css("h1")) == ["Schedule"]
  rows = tab.texts(css(".names")).filter(it => it.contains("Not mailed"))
  tab.close()
  rows
}
