// Swapping the starts of two conversations. The center is in New York, and a time is on March 8
// unless it has a date.
import calls { ExportCall, Seen }
import tasks
import test_tabs { css }
import server/scenarios { TestClient, checkpoint, kill, set_peer, start, wait }
import ./bookings { Version }
import ./main { play }
import ./people
import ./proposals
import ./helpers/agenda {
  at, booking, canceling, finishing, refused, scheduled, seen_now, set_clock, swapping,
}
import ./helpers/casts { Cast, as_booked, as_swapped, two_booked }
import ./helpers/mail { Mail, mail_since, relay_comes_back }
import ./helpers/steps { answering, propose_best }
import ./helpers/tables { sheet_from_order }
import ./helpers/users { id_of }

fn moved(names: [Str], kind: Str, clock: Str) -> List<Mail> {
  lines: List<Text> = [
    "Your conversation with your {kind} has moved to 2027-03-08 {clock} (America/New York time).",
    "",
    "https://app.example",
  ]

  names.map(it => Mail { to: it, subject: "Your conversation has moved", lines })
}

// Returns why a swap is refused, having checked that it changed nothing and sent nothing.
fn why_not(staff: TestClient, swap: ExportCall<()>) -> Text {
  wait(30s)
  since = checkpoint()
  why = refused(staff, swap)
  expect mail_since(since) == []
  why
}

// The same, whichever of the two is pressed first.
fn why_neither_way(staff: TestClient, one: Seen<Version>, other: Seen<Version>) -> Text {
  why = why_not(staff, Server.bookings.swap(one, other))
  expect why_not(staff, Server.bookings.swap(other, one)) == why
  why
}

test "each takes the other's start for good, and just their four are told of a move"
    with scenarios {
  play(() => {
    ((_, lee), since) = (two_booked(), checkpoint())
    lee.send(swapping(lee, "Cy-Di", "Ed-Gus"))
    expect mail_since(since)
      == moved(["Cy", "Di"], "friend", "11:00") + moved(["Ed", "Gus"], "stranger", "10:00")
    for _ in 0..2 {
      expect scheduled(lee) == as_swapped
      expect sheet_from_order(lee, "Cy")[1] == "2027-03-08 11:00"
      kill()
      start([])
    }
  })
}

test "two of one foursome are swapped, and the same swap made again doesn't undo it"
    with scenarios, test_tabs {
  play(() => {
    ((Cast { kim, ann, di, .. }, lee), since) = (two_booked(), checkpoint())
    same_swap = swapping(kim, "Ann-Bo", "Cy-Di")
    lee.send(swapping(lee, "Ann-Bo", "Cy-Di"))
    expect mail_since(since)
      == moved(["Ann", "Bo"], "friend", "10:00") + moved(["Cy", "Di"], "friend", "09:00")

    (tabs, shown) =
      ([ann, di].map(it => it.open_tab("/")), css(".conversations :is(strong, .start)"))
    expect tabs[0].texts(shown)
      == ["Bo", "Monday, March 8, 2027 at 10:00", "Cy", "Monday, March 8, 2027 at 14:00"]
    expect tabs[1].texts(shown)
      == ["Cy", "Monday, March 8, 2027 at 09:00", "Bo", "Monday, March 8, 2027 at 15:00"]
    expect not tabs.any(it => it.screen().lower_ascii().contains("swap"))

    expect why_not(kim, same_swap).contains("has changed")
    kim.send(swapping(kim, "Ann-Bo", "Cy-Di"))
    expect scheduled(lee) == as_booked
    expect why_not(kim, same_swap).contains("has changed")
  })
}

test "a swap is refused if either has changed since it was chosen" with scenarios {
  play(() => {
    (Cast { kim, .. }, lee) = two_booked()
    (one, other) = (seen_now(lee, "Cy-Di"), seen_now(lee, "Ed-Gus"))
    changed = "has changed since it was chosen. Look at the Schedule again."
    (change, why) = match each(0..3) {
      0 => (
        booking(kim, "Ed-Gus", "13:00"),
        "Ed and Gus's conversation (2027-03-08 13:00) {changed}",
      )
      1 => (booking(kim, "Cy-Di", "08:00"), "Cy and Di's conversation (2027-03-08 08:00) {changed}")
      else => (Server.proposals.call_off_confirmed(2), "Foursome 2 has been called off.")
    }

    kim.send(change)
    expect why_neither_way(lee, one, other) == why
  })
}

test "a move or a canceling that's out of date is refused in its own words" with scenarios {
  play(() => {
    (Cast { kim, .. }, lee) = two_booked()
    stale = [booking(lee, "Ann-Bo", "08:00"), canceling(lee, "Ann-Bo")]
    kim.send(booking(kim, "Ann-Bo", "07:00"))
    for call in stale {
      expect refused(lee, call)
        == "This conversation has changed since it was shown. Look at the Schedule again."
    }
  })
}

test "only a swap names the foursome that's called off, and a proposal has nothing to book or swap"
    with scenarios {
  play(() => {
    (Cast { kim, .. }, lee) = two_booked()
    stale = [booking(lee, "Ann-Bo", "08:00"), canceling(lee, "Ann-Bo")]
    (ann_bo, ed_gus) = (seen_now(lee, "Ann-Bo"), seen_now(lee, "Ed-Gus"))
    kim.send(Server.proposals.call_off_confirmed(1))
    for call in stale {
      expect refused(lee, call) == "This foursome has been called off."
    }

    expect why_neither_way(lee, ann_bo, ed_gus) == "Foursome 1 has been called off."

    expect propose_best(lee) == 3
    early = Seen.of(Version { number: 3, pairing: :ab, revision: 0 })
    unconfirmed = "This foursome hasn't been confirmed."
    expect refused(lee, Server.bookings.book(early, at("08:00"))) == unconfirmed
    expect why_neither_way(lee, early, ed_gus) == unconfirmed
  })
}

test "a swap takes two conversations that are booked and haven't begun" with scenarios {
  play(() => {
    (_, lee) = two_booked()
    (ann_bo, cy_di) = (seen_now(lee, "Ann-Bo"), seen_now(lee, "Cy-Di"))
    expect why_neither_way(lee, cy_di, cy_di) == "A conversation can't be swapped with itself."
    expect why_neither_way(lee, cy_di, seen_now(lee, "Gus-Hal"))
      == "Gus and Hal's conversation isn't booked."
    expect why_neither_way(lee, cy_di, Seen.of(Version { ..cy_di.value, number: 3 }))
      == "There's no such foursome."

    begun = "Ann and Bo's conversation (2027-03-08 09:00) has begun."
    set_clock("09:00")
    expect refused(lee, Server.bookings.swap(ann_bo, cy_di)) == begun
    lee.send(finishing(lee, "Ann-Bo"))
    expect why_neither_way(lee, seen_now(lee, "Ann-Bo"), cy_di) == begun
  })
}

test "a swap can't put anyone's second conversation ahead of their first" with scenarios {
  play(() => {
    (_, lee) = two_booked()
    expect why_neither_way(lee, seen_now(lee, "Ann-Bo"), seen_now(lee, "Ann-Cy"))
      == "That would break foursome 1's order. Ann and Bo's conversation (2027-03-08 09:00) has to end before Ann and Cy's conversation (2027-03-08 14:00) starts."

    // Here it's a third conversation that's in the way, and of just one of the two.
    lee.send(swapping(lee, "Ann-Cy", "Ed-Flo"))
    expect why_neither_way(lee, seen_now(lee, "Bo-Di"), seen_now(lee, "Flo-Hal"))
      == "That would break foursome 2's order. Flo and Hal's conversation (2027-03-08 12:00) has to end before Ed and Flo's conversation (2027-03-08 14:00) starts."
  })
}

test "a disabled volunteer stops a swap and a recognition doesn't, but only a coordinator may"
    with scenarios {
  play(() => {
    ((Cast { ann, .. }, lee), name) = (two_booked(), each("Gus", "Ed"))
    lee.send(Server.people.set_disabled(id_of(lee, name), true))
    expect why_neither_way(lee, seen_now(lee, "Cy-Di"), seen_now(lee, "Ed-Gus"))
      == "{name} is disabled, so their conversation can't be booked or moved."

    ann.send(answering(ann, is_known: true))
    swap = swapping(lee, "Ann-Cy", "Bo-Di")
    expect ann.send(swap) fails e and e.kind is :forbidden
    lee.send(swap)
    expect scheduled(lee)[4..6] == ["Bo-Di 14:00 coming", "Ann-Cy 15:00 coming"]
  })
}

test "of held-up mail about a swap and a later move, only the newest goes" with scenarios {
  play(() => {
    (_, lee) = two_booked()
    set_peer("smtp", :down)
    lee.send(swapping(lee, "Cy-Di", "Ed-Gus"))
    lee.send(booking(lee, "Ed-Gus", "13:00"))
    expect mail_since(relay_comes_back())
      == moved(["Cy", "Di"], "friend", "11:00") + moved(["Ed", "Gus"], "stranger", "13:00")
  })
}

test "of two swaps and a move at once that share a conversation, one goes ahead" with scenarios {
  play(() => {
    (Cast { kim, .. }, lee) = two_booked()
    racers = [
      (lee, swapping(lee, "Cy-Di", "Ed-Gus")),
      (kim, swapping(kim, "Ed-Gus", "Cy-Di")),
      (kim, booking(kim, "Ed-Gus", "13:00")),
    ]

    simulate(only: [], () => {
      statuses = tasks.map_index(3, i => racers[i].0.post_call(racers[i].1).status())
      expect statuses.count(it => it == 200) == 1 and statuses.all(it => it < 500)
      if statuses[2] == 200 {
        expect scheduled(lee)[1..4]
          == ["Cy-Di 10:00 coming", "Flo-Hal 12:00 coming", "Ed-Gus 13:00 coming"]
      } else {
        expect scheduled(lee) == as_swapped
      }
    })
  })
}

test "whatever fails, both are swapped and their four are told, or neither is and nobody is"
    with scenarios {
  set_time_limit(5m)
  play(() => {
    ((_, lee), since) = (two_booked(), checkpoint())
    swap = swapping(lee, "Cy-Di", "Ed-Gus")
    end = simulate(() => lee.post_call(swap).end)
    wait(15m)

    // A crash can send a mail twice.
    (starts, sent) = (scheduled(lee), Set.of(mail_since(since)))
    if end == :status(200) or starts != as_booked {
      expect starts == as_swapped
      expect sent == Set.of(
        moved(["Cy", "Di"], "friend", "11:00") + moved(["Ed", "Gus"], "stranger", "10:00")
      )
    } else {
      expect sent.size == 0
    }
  })
}
