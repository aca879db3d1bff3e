// The steps from naming a friend to answering about a stranger. A helper whose name ends in "ing"
// returns a call, for a client to send.
import calls { Seen }
import server/scenarios { TestClient }
import ../../share/seats { Four }
import ../crossing { Crossing }
import ../friends
import ../pool
import ../proposals
import ../strangers { Introduction }
import ./users { enrolled }

// ## Friends

// Returns two friends who have confirmed each other.
pub fn paired(name: Str, age: Int, friend_name: Str, friend_age: Int) -> (TestClient, TestClient) {
  (first, second) = (enrolled(name, age), enrolled(friend_name, friend_age))
  first.send(asking(friend_name))
  second.send(asking(name))
  (first, second)
}

pub fn asking(name: Str) -> calls.ExportCall<()> { Server.friends.ask("{name}@example.com") }

pub fn friend_of(volunteer: TestClient) -> Text? {
  volunteer.send(Server.friends.mine()).pair?.friend_name
}

pub fn pair_id_of(volunteer: TestClient) -> Text {
  volunteer.send(Server.friends.mine()).pair?.id else panic("they have no pair")
}

// ## Candidates

pub fn candidates_of(kim: TestClient) -> List<Crossing> {
  kim.send(Server.pool.overview(none, 1)).candidates.map(it => it.crossing)
}

// Each candidate's two meetings, and its largest gap.
pub fn listed(kim: TestClient) -> List<Text> {
  candidates_of(kim).map(it => {
    Four { a, b, c, d } = it.people
    "{a.name}-{c.name} {b.name}-{d.name} {it.largest_gap}"
  })
}

// Proposes the best candidate, and returns the foursome's number.
pub fn propose_best(kim: TestClient) -> Int {
  kim.send(Server.proposals.propose(Seen.of(candidates_of(kim)[0])))
}

// ## Answers

pub fn introduction_of(volunteer: TestClient) -> Introduction {
  match volunteer.send(Server.strangers.mine()) {
    :asked(it) | :answered(it) | :confirmed(it) | :recognized(it) => copy it
    else => panic("they have no stranger")
  }
}

pub fn answering(volunteer: TestClient, is_known: Bool) -> calls.ExportCall<()> {
  Server.strangers.answer(Seen.of(introduction_of(volunteer)), is_known)
}

pub fn say_unknown(volunteers: [TestClient]) {
  for volunteer in volunteers { volunteer.send(answering(volunteer, is_known: false)) }
}
