// The server sends each start as the center's clock shows it, so the browser's zone plays no part.
import locale
import ../../share/conversations { LocalStart }

pub fn in_words(start: LocalStart) -> Text {
  "{locale.date(start.date, style: :full)} at {start.clock()}"
}

pub fn explain(zone: Str) -> Text {
  "A conversation lasts 60 minutes, and starts are in {zone} time."
}
