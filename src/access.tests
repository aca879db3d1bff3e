import calls { Edit, Seen }
import server/access_test { Customer }
import server/scenarios { TestClient, anonymous }
import server/two_worlds
import ./account
import ./bookings
import ./foursome { no_answers }
import ./main { play }
import ./people
import ./profiles { Details }
import ./proposals { Progress }
import ./schedule
import ./helpers/agenda { at }
import ./helpers/casts { Cast, one_confirmed, proposed, three_pairs }
import ./helpers/steps { answering, asking, paired, propose_best, say_unknown }
import ./helpers/users { enrolled, id_of, invited, joined, signed_in }

// This fails if a user can see or change what's another's, or use what's only for staff. It finds
// each export by itself.
test "each route keeps users apart" with scenarios {
  set_time_limit(5m)
  access_test.run(play, set_up_users, [
    :shared("/_calls/account/join"),
    :shared("/_calls/reset/*"),
  ])
}

// The test above lets a `:shared` route send anything. This one plays a scene twice, changing only
// a secret, and fails if any route then sends an outsider something different.
test "only staff can tell what a member's email address is" with scenarios {
  set_time_limit(5m)
  two_worlds.run(play, worlds => {
    (admin, (bo, _)) = (signed_in("admin"), invited("bo"))
    _ = worlds.secretly_either(
      owner: admin,
      outsiders: [bo, anonymous()],
      () => admin.post_call(Server.people.invite("Ann", "ann@example.com", :volunteer)),
      () => admin.post_call(Server.people.invite("Ann", "amy@example.com", :volunteer)),
    )
  })
}

test "naming a friend doesn't reveal whether they're a volunteer" with scenarios {
  set_time_limit(5m)
  two_worlds.run(play, worlds => {
    (ann, bo) = (enrolled("ann", 30), joined("bo"))
    enrolling = Server.profiles.enroll(Details { name: "bo", age: 31 })
    _ = worlds.secretly(owner: bo, outsiders: [ann, anonymous()], () => bo.post_call(enrolling))
    ann.send(asking("bo"))
  })
}

test "neither a friend nor a stranger can tell a volunteer's age" with scenarios {
  set_time_limit(5m)
  two_worlds.run(play, worlds => {
    Cast { kim, bo, di, ann, .. } = three_pairs()
    was = Details { name: "Ann", age: 20 }
    _ = worlds.secretly_either(
      owner: ann,
      outsiders: [bo, di],
      () => ann.post_call(Server.profiles.update(Edit.of(was, Details { ..was, age: 21 }))),
      () => ann.post_call(Server.profiles.update(Edit.of(was, Details { ..was, age: 24 }))),
    )
    _ = propose_best(kim)
    say_unknown([bo, di])
  })
}

test "neither a friend nor a stranger can tell whether a volunteer has answered" with scenarios {
  set_time_limit(5m)
  two_worlds.run(play, worlds => {
    Cast { ann, bo, di, .. } = proposed()
    answer = answering(ann, is_known: false)
    _ = worlds.secretly(owner: ann, outsiders: [bo, di], () => ann.post_call(answer))
    say_unknown([bo, di])
  })
}

test "a stranger can't tell that they were recognized" with scenarios {
  set_time_limit(5m)
  two_worlds.run(play, worlds => {
    Cast { kim, ann, bo, di, .. } = proposed()
    recognizing = answering(ann, is_known: true)
    calling_off = Server.proposals.call_off(Seen.of(Progress { number: 1, answers: no_answers }))
    _ = worlds.secretly_either(
      owner: kim,
      outsiders: [bo, di],
      () => ann.post_call(recognizing),
      () => kim.post_call(calling_off),
    )
  })
}

test "the other three can't tell that someone has recognized their confirmed stranger"
    with scenarios {
  set_time_limit(5m)
  two_worlds.run(play, worlds => {
    (Cast { ann, bo, cy, di, .. }, _) = one_confirmed()
    recognizing = answering(ann, is_known: true)
    _ = worlds.secretly(owner: ann, outsiders: [bo, cy, di], () => ann.post_call(recognizing))
    cy.send(answering(cy, is_known: true))
  })
}

test "neither a friend nor a stranger can tell that a confirmed volunteer is disabled"
    with scenarios {
  set_time_limit(5m)
  two_worlds.run(
    play,
    worlds => {
      (Cast { bo, cy, .. }, lee) = one_confirmed()
      disabling = Server.people.set_disabled(id_of(lee, "Di"), true)
      _ = worlds.secretly(owner: lee, outsiders: [bo, cy], () => lee.post_call(disabling))

      // Left to itself, the test would sign in with Di's own password, which only she has.
      _ = bo.post_call(Server.account.sign_in("di@example.com", "a-wrong-guess"))
    },
    except: ["POST /_calls/account/sign_in"],
  )
}

// List what a lower role may use after `except`, so that a route that's added later is refused too.
const only_for_admins = """
  /_calls/people/* except /_calls/people/invite /_calls/people/withdraw
  /_calls/people/set_disabled
  """

// This is called for each of two users, on one server. If the test can't make an export work, it
// prints a line to add here, and a release waits for that.
fn set_up_users(name: Str) -> Customer {
  (user, asker) = (enrolled(name, 30), enrolled("asker-{name}", 31))
  asker.send(asking(name))
  (signed_out, admin) = (joined("old-{name}"), signed_in("admin"))
  expect signed_out.post("/_calls/sign_out", "").status() == 204
  ((clerk, _), (leaver, leaver_id)) =
    (invited("clerk-{name}", :coordinator), invited("left-{name}", :coordinator))
  admin.send(Server.people.set_role(id_of(admin, "old-{name}"), :coordinator))
  newcomer = joined("new-{name}")

  // The two customers' ages are far apart, so each one's own pairs are the best candidate.
  age = if name == access_test.names[0] { 30 } else { 70 }
  (matched, _) = paired("a-{name}", age, "b-{name}", age + 10)
  _ = paired("c-{name}", age + 1, "d-{name}", age + 11)
  _ = propose_best(admin)
  say_unknown([matched])
  swap_two(admin, name, age)
  Customer {
    people: [user, asker, matched, newcomer],
    staff: [copy admin, copy clerk],  // They may see every user's data.
    staff_only: [
      "/_calls/board/*", "/_calls/bookings/*", "/_calls/pausing/set_any", "/_calls/people/*",
      "/_calls/pool/*", "/_calls/proposals/*", "/_calls/records/*", "/_calls/roster/*",
      "/_calls/schedule/list", "/foursomes.csv",
    ],
    refused: [(signed_out, "/_calls/account/my_name"), (clerk, only_for_admins)],
    leavers: [(leaver, admin.new_call(Server.people.set_disabled(leaver_id, true)))],
  }
}

// The test can't get as far as a swap by itself.
fn swap_two(admin: TestClient, name: Str, age: Int) {
  (e, f) = paired("e-{name}", age, "f-{name}", age + 10)
  (g, h) = paired("g-{name}", age + 1, "h-{name}", age + 11)
  number = propose_best(admin)
  say_unknown([e, f, g, h])
  admin.send(Server.proposals.confirm(number))
  for hour in [10, 11] {
    next = admin.send(Server.schedule.list()).entries
      .first_where(it => { it.version.number == number and it.part is :to_book })
    seen = Seen.of(next?.version else panic("it has four to book"))
    admin.send(Server.bookings.book(seen, at("{2027 + number}-06-01 {hour}:00")))
  }

  theirs = admin.send(Server.schedule.list()).entries.filter(it => it.version.number == number)
  admin.send(Server.bookings.swap(Seen.of(theirs[0].version), Seen.of(theirs[1].version)))
}
