// A mail relay for scenes in which some mail goes wrong and the rest doesn't. Stet's own treats all
// mail alike, and doesn't say when it took one.
import net
import streams
import tasks
import server/scenarios { start }

// It's `slow` to take a mail that it has all of, and `stalls` before it has been sent the text.
pub type Trouble = slow(Duration) | stalls | refuses(reply: Text)

pub data TakenMail { to: Text, text: Text }

// A trouble is for each mail whose recipient or text has its words.
pub type FakeRelay { troubles: Map<Text, Trouble> = Map(), mails: List<TakenMail> = [] }

pub shared port Relay = FakeRelay { start_over, set_trouble, mend, trouble_for, accept, taken_for }

pub fn FakeRelay.new() -> FakeRelay { FakeRelay {} }

pub fn FakeRelay.start_over(edit self) { self = FakeRelay {} }
pub fn FakeRelay.set_trouble(edit self, words: Str, trouble: Trouble) { @troubles[words] = trouble }
pub fn FakeRelay.mend(edit self) { @troubles = Map() }
pub fn FakeRelay.accept(edit self, mail: TakenMail) { @mails.push(mail) }

pub fn FakeRelay.trouble_for(self, part: Str) -> Trouble? {
  for words, trouble in @troubles {
    if part.contains(words) { return trouble }
  }

  none
}

// Returns the first line of each of someone's mails, in the order that the relay took them.
pub fn FakeRelay.taken_for(self, name: Str) -> List<Text> {
  @mails.filter(it => it.to.contains("<{name}@")).map(it => Text(it.text.lines()[0]))
}

// Restarts the server with this relay in place of Stet's, and plays the rest of a scene.
pub fn with_own_relay(scene: fn()) {
  Relay.start_over()
  listener = net.listen("127.0.0.1", 2525)
  start(["SMTP=127.0.0.1:2525"])
  tasks.cancel_when(scene, () => {
    tasks.workers(() => listener.next_client(), client => talk(client) catch _ {})
  })
}

fn talk(client: net.Conn) {
  var lines = streams.LineReader(1000), to = ""
  client.add("220 relay\r\n")
  while client.next_line(edit lines) {
    command = lines.line().utf8_lossy()
    if command.starts_with("RCPT") { to = command }
    if command == "DATA" {
      client.add("354 go on\r\n")
      client.add("{receive(client, edit lines, to)}\r\n")
    } else if command.starts_with("RCPT") and Relay.trouble_for(to) is some(trouble) {
      if trouble is :stalls { continue }
      client.add("{if trouble is :refuses(reply) { reply } else { "250 ok" }}\r\n")
    } else {
      client.add("250 ok\r\n")
    }
  }
}

// Returns the reply.
fn receive(client: net.Conn, edit lines: streams.LineReader, to: Str) -> Text {
  var message = ""
  loop {
    if not client.next_line(edit lines) { return "421 cut off" }
    line = lines.line().utf8_lossy()
    if line == "." { break }
    message += "{line}\n"
  }

  text: Text = (message.cut_text("\n\n").1 else "").replace("=\n", "")
  match Relay.trouble_for("{to} {text}") {
    some(:refuses(reply)) => return reply
    some(:slow(delay)) => _ = tasks.sleep(delay)
    else => {}
  }

  Relay.accept(TakenMail { to, text })
  "250 taken"
}
