// Showing someone's name, so that it doesn't change how anything beside it reads.

// Use this wherever a name is put among other words. A right-to-left one would take in the number
// or the name next to it, so it goes between Unicode's marks for an isolate.
pub fn shown(name: Str) -> Text {
  if not name.chars.any(is_right_to_left) { return plain(name) }
  var isolated = "\u{2068}"
  for letter in plain(name).chars {
    isolated.push_char(if ends_isolate(letter) { ' ' } else { letter })
  }

  "{isolated}\u{2069}"
}

// This is enough for a name that has a cell or a box to itself. It leaves out the overrides,
// embeddings and isolates, whose effect can run on past the name.
pub fn plain(name: Str) -> Text {
  var kept = ""
  for letter in name.chars {
    if letter is not '\u{202a}'..='\u{202e}' | '\u{2066}'..='\u{2069}' { kept.push_char(letter) }
  }

  kept
}

// These are the ranges that Unicode keeps for right-to-left scripts, and the right-to-left mark.
fn is_right_to_left(letter: Char) -> Bool {
  letter is '\u{590}'..='\u{8ff}' | '\u{200f}' | '\u{fb1d}'..='\u{fdff}' | '\u{fe70}'..='\u{fefe}'
    | '\u{10800}'..='\u{10fff}' | '\u{1e800}'..='\u{1efff}'
}

// An isolate ends with its paragraph or its line.
fn ends_isolate(letter: Char) -> Bool {
  letter is '\n'..='\r' | '\u{1c}'..='\u{1e}' | '\u{85}' | '\u{2028}' | '\u{2029}'
}
