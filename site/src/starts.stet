// The server sends each start as the center's clock shows it, so the browser's zone plays no part.
import locale
import ../../share/conversations { LocalStart, length }

pub fn in_words(start: LocalStart) -> Text {
  "{locale.date(start.date, style: :full)} at {start.clock()}"
}

pub fn explain(zone: Str) -> Text {
  "A conversation lasts {length / 1m} minutes, and starts are in {zone} time."
}
