// The people that scenes share, and how far they've got. mail.tests lists their names too.
import calls
import server/scenarios { TestClient, wait }
import ../proposals
import ./agenda { booking }
import ./steps { candidates_of, paired, propose_best, say_unknown }
import ./users { invited, signed_in }

// Kim is the admin, whose name and mail go by "admin".
pub data Cast {
  kim: TestClient,
  ann: TestClient,
  bo: TestClient,
  cy: TestClient,
  di: TestClient,
  ed: TestClient,
  flo: TestClient,
}

// ## Before a foursome is confirmed

// Returns a coordinator, Kim, and three pairs. These are their candidates:
//
//     1. Ann meets Di, and Bo meets Cy, with gaps of 1 and 2.
//     2. Cy meets Ed, and Di meets Flo, with gaps of 5 and 7.
//     3. Ann meets Ed, and Bo meets Flo, with gaps of 6 and 9.
pub fn three_pairs() -> Cast {
  (ann, bo) = paired("Ann", 20, "Bo", 40)
  (cy, di) = paired("Cy", 22, "Di", 41)
  (ed, flo) = paired("Ed", 46, "Flo", 29)
  Cast { kim: signed_in("admin"), ann, bo, cy, di, ed, flo }
}

// Returns `three_pairs` with foursome 1 proposed, in which Ann meets Di and Bo meets Cy.
pub fn proposed() -> Cast {
  cast = three_pairs()
  _ = propose_best(cast.kim)
  cast
}

// The same, once all four have said that their stranger is unknown.
pub fn ready() -> Cast {
  cast = proposed()
  say_unknown([cast.ann, cast.bo, cast.cy, cast.di])
  cast
}

// ## Afterwards
// The ages here aren't those above, so the strangers differ. Each cast's mail has gone.

// Returns three pairs and the admin Kim, and then a coordinator, Lee. Foursome 1 is confirmed, and
// is Friend first. In it Ann meets Cy, and Bo meets Di. Ed and Flo are waiting.
pub fn one_confirmed() -> (Cast, TestClient) {
  (ann, bo) = paired("Ann", 30, "Bo", 40)
  (cy, di) = paired("Cy", 41, "Di", 32)
  (ed, flo) = paired("Ed", 44, "Flo", 35)
  (kim, (lee, _)) = (signed_in("admin"), invited("lee", :coordinator))
  _ = propose_best(kim)
  say_unknown([ann, bo, cy, di])
  kim.send(Server.proposals.confirm(1))
  wait(30s)
  (Cast { kim, ann, bo, cy, di, ed, flo }, lee)
}

// Returns `one_confirmed` with its four conversations booked.
pub fn fully_booked() -> (Cast, TestClient) {
  (cast, lee) = one_confirmed()
  for (names, when) in [
    ("Ann-Bo", "09:00"), ("Cy-Di", "10:00"), ("Ann-Cy", "11:00"), ("Bo-Di", "13:00"),
  ] {
    lee.send(booking(lee, names, when))
  }

  wait(30s)
  (cast, lee)
}

// Returns Kim, Lee and two confirmed foursomes, with all but Gus-Hal booked.
//
//     Foursome  Friends             Strangers           Order
//     1         Ann-Bo and Cy-Di    Ann-Cy and Bo-Di    Friend first
//     2         Ed-Flo and Gus-Hal  Ed-Gus and Flo-Hal  Stranger first
pub fn two_booked() -> (Cast, TestClient) {
  (cast, lee) = one_confirmed()
  (gus, hal) = paired("Gus", 35, "Hal", 44)
  _ = propose_best(lee)
  say_unknown([cast.ed, cast.flo, gus, hal])
  lee.send(Server.proposals.confirm(2))
  for (names, when) in [
    ("Ann-Bo", "09:00"), ("Cy-Di", "10:00"), ("Ann-Cy", "14:00"), ("Bo-Di", "15:00"),
    ("Ed-Gus", "11:00"), ("Flo-Hal", "12:00"), ("Ed-Flo", "2027-03-15 09:00"),
  ] {
    lee.send(booking(lee, names, when))
  }

  wait(30s)
  (cast, lee)
}

// What `scheduled` gives for `two_booked`.
pub const as_booked: List<Text> = [
  "Ann-Bo 09:00 coming", "Cy-Di 10:00 coming", "Ed-Gus 11:00 coming", "Flo-Hal 12:00 coming",
  "Ann-Cy 14:00 coming", "Bo-Di 15:00 coming", "Ed-Flo 09:00 coming",
]

// After Cy-Di is swapped with Ed-Gus.
pub const as_swapped: List<Text> = [
  "Ann-Bo 09:00 coming", "Ed-Gus 10:00 coming", "Cy-Di 11:00 coming", "Flo-Hal 12:00 coming",
  "Ann-Cy 14:00 coming", "Bo-Di 15:00 coming", "Ed-Flo 09:00 coming",
]

// ## More foursomes

// Proposes four newcomers, of whom A meets C and B meets D, and has them all answer.
pub fn another_ready(staff: TestClient, number: Int) {
  (a, b) = paired("A{number}", 60 + 5 * number, "B{number}", 62 + 5 * number)
  (c, d) = paired("C{number}", 62 + 5 * number, "D{number}", 60 + 5 * number)
  theirs = copy candidates_of(staff).first_where(it => it.people.a.name == "A{number}")
    else panic("they aren't listed")
  expect staff.send(Server.proposals.propose(calls.Seen.of(theirs))) == number
  say_unknown([a, b, c, d])
}

pub fn confirm_another(staff: TestClient, number: Int) {
  another_ready(staff, number)
  staff.send(Server.proposals.confirm(number))
}
