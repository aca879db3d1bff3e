// Lets eight volunteers and a coordinator do anything in any order, and checks after each step that
// none of the harms in the brief has come about. It goes only by what it has seen them do, and by
// what the server shows them.
import calls { ExportCall, Seen }
import server/scenarios { TestClient }
import ./account { signed_in }
import ./friends { asking, friend_of, paired }
import ./main { play }
import ./pool { candidates_of }
import ./profiles { Details }
import ./proposals { Progress }
import ./strangers { answering, introduction_of }
import ./board
import ./leaving
import ./records

const names: List<Text> = ["Ann", "Bo", "Cy", "Di", "Ed", "Flo", "Gus", "Hal"]

type Who = Int where 0 <= it < 8

// `others_say_unknown` makes it likelier that a run gets as far as confirming.
type Step =
  | propose(Who)
  | say_unknown(Who)
  | others_say_unknown(Who)
  | say_known(Who)
  | confirm
  | call_off
  | start_over(Who, friend: Who)

// The sets have the names of a volunteer and of whom they were asked about.
data Study {
  kim: TestClient,
  volunteers: List<TestClient>,
  said_unknown: Set<(Int, Text, Text)> = Set(),  // after the foursome's number
  said_known: Set<(Text, Text)> = Set(),
  confirmed: Map<Text, Int> = Map(),  // each volunteer's foursome
}

test "whatever people do, nobody is confirmed twice, or with someone they know" (steps: [Step; 24])
    with scenarios {
  set_time_limit(2m)
  play(() => {
    var study = Study { kim: signed_in("admin"), volunteers: [] }
    for n in 0..4 {
      (first, second) = paired(names[2 * n], 20 + n, names[2 * n + 1], 30 + 2 * n)
      study.volunteers.extend([first, second])
    }

    for step in steps {
      study.take_step(step)
      study.check_confirmed()
    }
  })
}

fn Study.take_step(edit self, step: Step) {
  match step {
    :propose(place) => {
      candidates = candidates_of(@kim)
      if candidates.is_empty() { return }
      _ = @kim.send(Server.proposals.propose(Seen.of(candidates[place % candidates.size])))
    }
    :say_unknown(who) => @answer(who, is_known: false)
    :others_say_unknown(who) => for other in 0..8 {
      if other != who { @answer(other, is_known: false) }
    }
    :say_known(who) => @answer(who, is_known: true)
    :confirm => for it in @kim.send(Server.board.proposals()) {
      expect works(@kim, Server.proposals.confirm(it.number)) == it.is_ready
    }
    :call_off => if @kim.send(Server.board.proposals()).first() is some(it) {
      @kim.send(Server.proposals.call_off(Seen.of(Progress {
        number: it.number,
        answers: it.answers,
      })))
    }
    :start_over(who, friend) => {
      for (one, other) in [(who, friend), (friend, who)] {
        _ = works(@volunteers[one], Server.leaving.leave())
        _ = works(@volunteers[one], Server.profiles.enroll(Details { name: names[one], age: 25 }))
        _ = works(@volunteers[one], asking(names[other]))
      }
    }
  }
}

fn Study.answer(edit self, who: Int, is_known: Bool) {
  volunteer = copy @volunteers[who]
  if volunteer.send(Server.strangers.mine()) is not :asked(_) | :answered(_) { return }
  asked = introduction_of(volunteer)
  volunteer.send(answering(volunteer, is_known))
  if is_known {
    @said_known.add((names[who], asked.stranger_name))
  } else {
    @said_unknown.add((asked.number, names[who], asked.stranger_name))
  }
}

fn Study.check_confirmed(edit self) {
  rows = @kim.send(Server.records.confirmed())
  for row in rows {
    expect @confirmed.get_or_insert(row.name, row.foursome) == row.foursome
    expect @said_unknown.has((row.foursome, row.name, row.stranger))
    expect not @said_known.has((row.name, row.stranger))
    expect friend_of(@volunteers[names.find(row.name) else panic("a stray name")]) == row.friend
  }

  expect rows.size == @confirmed.size
}

// A call may be refused, but never by a broken rule or a panic.
fn works(client: TestClient, call: ExportCall<()>) -> Bool {
  status = client.post_call(call).status()
  expect status < 500
  status == 200
}
