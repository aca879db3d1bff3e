// The ways to read the mail that Stet's own relay has taken. relay.tests has one that can go wrong
// for a single mail.
import server/scenarios { Checkpoint, becomes_true, checkpoint, set_peer, wait }
import ../notices { Kind }

// `to` is a name, as in "Ann".
pub data Mail { to: Text, subject: Text, lines: List<Text> }

// Everyone in casts.tests, in the order that their mail is listed.
const everyone: List<Text> = ["admin", "lee", "Ann", "Bo", "Cy", "Di", "Ed", "Flo", "Gus", "Hal"]

// Returns what one person has been sent so far, oldest first.
pub fn mail_to(name: Str, since: Checkpoint) -> List<Mail> {
  since.outgoing_calls("MAIL {name}@example.com").map(it => {
    Mail { to: name, subject: it.header("subject"), lines: it.body.lines().map(line => Text(line)) }
  })
}

pub fn last_mail_to(name: Str, since: Checkpoint) -> Mail {
  copy mail_to(name, since).last() else panic("they've had no mail")
}

// Waits for the mail to go, and returns all of it. It fails if any went to someone else.
pub fn mail_since(since: Checkpoint) -> List<Mail> {
  wait(30s)
  sent = everyone.flat_map(name => mail_to(name, since))
  expect since.outgoing_calls("MAIL").size == sent.size
  sent
}

// The same, with each as in "Ann: Your foursome is confirmed".
pub fn subjects_since(since: Checkpoint) -> List<Text> {
  mail_since(since).map(it => "{it.to}: {it.subject}")
}

// The same, with just the name from each mail of one kind.
pub fn recipients_of(kind: Kind, since: Checkpoint) -> List<Text> {
  mail_since(since).filter(it => it.lines.has(kind.text)).map(it => it.to)
}

pub fn not_going_ahead(names: [Str]) -> List<Text> {
  names.map(name => "{name}: Your foursome isn't going ahead")
}

// Waits for a mail, and returns the code in the newest, which starts with that or with a link that
// ends in it. With no name, it may be to any address.
pub fn mailed_code(since: Checkpoint, name: Str? = none) -> Text {
  prefix: Text = if name is some(it) { "MAIL {it.lower_ascii()}@example.com" } else { "MAIL" }
  expect becomes_true(20s, () => not since.outgoing_calls(prefix).is_empty())
  line = copy scenarios.last_as_reply(since.outgoing_calls(prefix)).body.lines()[0]
  Text(line.cut('#').1 else line)
}

// Follows `set_peer("smtp", :down)`. Returns the point from which the held-up mail has gone.
pub fn relay_comes_back() -> Checkpoint {
  since = checkpoint()
  set_peer("smtp", :ok)
  wait(15m)
  since
}
