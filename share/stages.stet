// How far someone has got in the study, in the words that a coordinator sees.
pub table Stage | label: Str                | tone: Literal {
  invited       | "Invited"                 | "muted"
  no_age        | "No age entered"          | "muted"
  no_friend     | "No friend yet"           | "muted"
  asked_friend  | "Friend hasn't confirmed" | "muted"
  paused        | "Paused"                  | "muted"
  waiting       | "Waiting for a match"     | "primary"
  asked         | "Hasn't answered"         | "warning"
  answered      | "Answered"                | "primary"
  confirmed     | "Confirmed"               | "success"
  coordinating  | "Coordinating"            | "hue-4"
  disabled      | "Disabled"                | "danger"
}
