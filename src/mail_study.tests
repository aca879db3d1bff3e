// Lets a coordinator do anything to one foursome while the relay goes wrong in any way. It goes
// only by what the Schedule shows and what the relay takes.
import calls { ExportCall, Seen }
import random
import server/scenarios { TestClient, wait }
import ./bookings
import ./main { play }
import ./notices { Kind }
import ./proposals
import ./schedule { Entry }
import ./helpers/agenda { at }
import ./helpers/casts { Cast, fully_booked }
import ./helpers/relay { FakeRelay, Relay, Trouble, with_own_relay }
import ./helpers/steps { propose_best, say_unknown }

with Relay = FakeRelay()

const four: List<Text> = ["Ann", "Bo", "Cy", "Di"]

// `news` has what each volunteer should be told, in order, as the first line of its mail.
data Story {
  lee: TestClient,
  volunteers: List<TestClient>,
  number: Int = 1,
  news: Map<Text, List<Text>> = Map(),
}

test "however slow the relay is, each volunteer hears of things in the order that they happened"
    with scenarios {
  set_time_limit(5m)
  var mail_count = 0
  for seed in 0..12 {
    tell_story(seed, [:slow(3s), :slow(40s), :slow(5m), :stalls, :refuses("451 Later")], story => {
      Relay.mend()
      wait(30m)
      for name, news in story.news {
        taken = Relay.taken_for(name)
        mail_count += taken.size
        for topic in ["with your friend", "with your stranger", "foursome"] {
          (heard, happened) = (about(topic, taken), about(topic, news))
          expect is_in_order(heard, happened)

          // Held-up mail of a call-off is dropped once there's a newer foursome.
          if topic == "foursome" or happened.last() != Kind.called_off.text {
            expect heard.last() == happened.last()
          }
        }
      }
    })
  }

  expect mail_count > 200
}

test "whatever the relay does, the Schedule marks just those whose newest mail it hasn't taken"
    with scenarios {
  set_time_limit(5m)
  troubles: List<Trouble> = [
    :slow(5m),
    :slow(100h),
    :stalls,
    :refuses("451 Later"),
    :refuses("550 5.1.1 No such user"),
    :refuses("554 Relay access denied"),
  ]

  var mark_count = 0
  for seed in 0..12 {
    tell_story(seed, troubles, story => {
      for _ in 0..2 {
        wait(10m)
        for entry in story.entries() {
          for talker in [entry.one, entry.other] {
            topic = "with your {entry.version.pairing.kind.name}"
            expect talker.is_unmailed == story.is_untold(talker.name, topic)
            if talker.is_unmailed { mark_count += 1 }
          }
        }

        Relay.mend()
      }
    })
  }

  expect mark_count > 20
}

fn Story.is_untold(self, name: Str, topic: Str) -> Bool {
  newest = about(topic, @news.get(name) else []).last() else return false
  newest != Kind.called_off.text and about(topic, Relay.taken_for(name)).last() != newest
}

// A call-off is news of both conversations. Hearing a thing twice running does no harm.
fn about(topic: Str, lines: [Text]) -> List<Text> {
  var found = List<Text>()
  for line in lines {
    is_about = line == Kind.called_off.text
      or if topic == "foursome" { not line.contains(" with your ") } else { line.contains(topic) }
    if is_about and found.last() != line { found.push(line) }
  }

  found
}

// Whether `heard` is `happened` with some left out.
fn is_in_order(heard: [Text], happened: [Text]) -> Bool {
  var matched = 0
  for line in happened {
    if heard.get(matched) == line { matched += 1 }
  }

  matched == heard.size
}

fn tell_story(seed: Int, troubles: [Trouble], check: fn(Story)) {
  play(() => {
    (Cast { ann, bo, cy, di, .. }, lee) = fully_booked()
    var story = Story { lee, volunteers: [ann, bo, cy, di] }, rng = random.new(u64(seed))
    with_own_relay(() => {
      for minute in 0..40 {
        words: List<Text> = four.map(it => "{it}@") + ["booked", "moved", "canceled", "center"]
        match rng.below(6) {
          0 | 1 => Relay.set_trouble(words[rng.below(8)], troubles[rng.below(troubles.size)])
          2 if minute < 25 => Relay.mend()
          else => {}
        }

        story.act(edit rng, minute)
        wait([0s, 1s, 5s, 1m][rng.below(4)])
      }

      check(story)
    })
  })
}

// `minute` makes each start a new one.
fn Story.act(edit self, edit rng: random.Rng, minute: Int) {
  entries = @entries()
  if entries.is_empty() {
    @number = propose_best(@lee)
    @tell(four, Kind.proposed.text)
    say_unknown(@volunteers)
    @lee.send(Server.proposals.confirm(@number))
    return @tell(four, Kind.confirmed.text)
  }

  (entry, other) = (entries[rng.below(4)], entries[rng.below(4)])
  seen = Seen.of(entry.version)
  match rng.below(16) {
    0 => {
      @lee.send(Server.proposals.call_off_confirmed(@number))
      @tell(four, Kind.called_off.text)
    }
    1..=4 => @change(Server.bookings.cancel(seen))
    5 | 6 => @change(Server.bookings.swap(seen, Seen.of(other.version)))
    else => {
      day = if entry.version.pairing.kind == entry.order.first { 10 } else { 11 }
      start = at("2027-03-{day} {10 + 2 * rng.below(6)}:{minute.zero_pad(2)}")
      @change(Server.bookings.book(seen, start))
    }
  }
}

fn Story.entries(self) -> List<Entry> {
  @lee.send(Server.schedule.list()).entries.sorted_by(it => Int(it.version.pairing))
}

// The call may be refused.
fn Story.change(edit self, call: ExportCall<()>) {
  before = @entries()
  expect @lee.post_call(call).status() < 500
  for i, entry in @entries() {
    zone = "(America/New York time)"
    what: Text = match (before[i].start, entry.start) {
      (none, some(it)) => " is booked for {it.text()} {zone}."
      (some(was), some(it)) if was != it => " has moved to {it.text()} {zone}."
      (some(was), none) => ", which was booked for {was.text()} {zone}, is canceled."
      else => continue
    }

    line = "Your conversation with your {entry.version.pairing.kind.name}{what}"
    @tell([entry.one.name, entry.other.name], line)
  }
}

fn Story.tell(edit self, names: [Text], line: Str) {
  for name in names { @news.get_or_insert(name, []).push(line) }
}
