// The center's time zone, which the setting TIME_ZONE names. A start is saved as an instant, and is
// entered and shown by the center's clock.
import calls
import settings
import settings { Given }
import tzdata
import zone { LocalTime, Zone }
import ../share/conversations { LocalStart }

pub fn from_settings() -> Zone {
  tzdata.load(Env.get("TIME_ZONE") else "UTC")
    else fail settings.invalid("TIME_ZONE", "it has to name a zone, such as America/New_York")
}

pub fn zone_name() -> Text {
  center = Given<Zone>.get()
  (center.name() else panic("tzdata names its zones")).replace("_", " ")
}

pub fn to_local(start: Moment) -> LocalStart {
  LocalTime { date, time } = Given<Zone>.get().to_local(start)
  LocalStart { date, time }
}

pub fn to_moment(start: LocalStart) -> Moment {
  LocalStart { date, time } = start
  if time.second != 0 or time.ms != 0 { fail calls.invalid("Give the start to the minute.") }
  match Given<Zone>.get().to_moment(LocalTime { date, time }) {
    :unique(moment) if to_local(moment) == start => moment
    // In UTC it's after 9999.
    :unique(_) => fail calls.invalid("That's past the end of the calendar.")
    :skipped(_, _) =>
      fail calls.invalid("A clock change skips {start.text()}. Choose another time.")
    :ambiguous(_, _) =>
      fail calls.invalid("A clock change repeats {start.text()}. Choose another time.")
  }
}
