// The center is in New York, and a time is on March 8 unless it has a date.
import tasks
import server/scenarios { start }
import ./main { play }
import ./people
import ./proposals
import ./schedule
import ./helpers/agenda { at, booking, canceling, finishing, refused, scheduled, set_clock }
import ./helpers/casts { Cast, confirm_another, fully_booked, one_confirmed }
import ./helpers/users { id_of }

// ## Booking and moving

test "a start has to be free, in the future, and a minute that the clock shows once"
    with scenarios {
  play(() => {
    (_, lee) = one_confirmed()
    lee.send(booking(lee, "Ann-Bo", "09:00"))
    overlap = "That would overlap Ann and Bo's conversation (2027-03-08 09:00), in foursome 1."
    for (when, why) in [
      ("08:01", overlap),
      ("09:00", overlap),
      ("09:59", overlap),
      ("10:00:30", "Give the start to the minute."),
      ("2027-02-28 10:00", "The start has to be in the future."),
      ("0000-01-01 00:00", "The start has to be in the future."),
      ("9999-12-31 23:59", "That's past the end of the calendar."),
      ("2027-03-14 02:30", "A clock change skips 2027-03-14 02:30. Choose another time."),
      ("2027-11-07 01:30", "A clock change repeats 2027-11-07 01:30. Choose another time."),
    ] {
      expect refused(lee, booking(lee, "Cy-Di", when)) == why
    }

    for when in ["08:00", "9999-12-31 18:59", "10:00"] {
      lee.send(booking(lee, "Cy-Di", when))
      expect lee.send(Server.schedule.list()).entries.any(it => it.start == at(when))
    }
  })
}

test "an hour is 60 minutes across a clock change" with scenarios {
  play(() => {
    (_, lee) = one_confirmed()
    lee.send(booking(lee, "Ann-Bo", "2027-03-14 01:30"))
    expect refused(lee, booking(lee, "Cy-Di", "2027-03-14 03:29")).contains("overlap")
    lee.send(booking(lee, "Cy-Di", "2027-03-14 03:30"))
  })
}

test "the second kind follows both of the first, and foursomes share the suite" with scenarios {
  play(() => {
    (_, lee) = one_confirmed()
    lee.send(booking(lee, "Ann-Bo", "09:00"))
    expect refused(lee, booking(lee, "Ann-Cy", "15:00")) == "First book Cy and Di's conversation."
    lee.send(booking(lee, "Cy-Di", "10:00"))
    expect refused(lee, booking(lee, "Ann-Cy", "08:00"))
      == "This can't start until Ann and Bo's conversation (2027-03-08 09:00) has ended."
    lee.send(booking(lee, "Ann-Cy", "11:00"))

    confirm_another(lee, 2)  // It's Stranger first.
    expect refused(lee, booking(lee, "A2-C2", "11:30")).contains("overlap Ann and Cy's")
    lee.send(booking(lee, "A2-C2", "12:00"))
    expect refused(lee, booking(lee, "A2-B2", "15:00")) == "First book B2 and D2's conversation."
    lee.send(booking(lee, "B2-D2", "08:00"))
    lee.send(booking(lee, "A2-B2", "15:00"))
    expect scheduled(lee) == [
      "B2-D2 08:00 coming", "Ann-Bo 09:00 coming", "Cy-Di 10:00 coming", "Ann-Cy 11:00 coming",
      "A2-C2 12:00 coming", "A2-B2 15:00 coming",
    ]
  })
}

test "a move keeps the order, and is refused to a volunteer or an out-of-date screen"
    with scenarios {
  play(() => {
    (Cast { ann, .. }, lee) = fully_booked()
    expect refused(lee, booking(lee, "Cy-Di", "12:00"))
      == "This has to end before Ann and Cy's conversation (2027-03-08 11:00) starts."
    expect ann.send(booking(lee, "Ann-Bo", "08:00")) fails e and e.kind is :forbidden

    stale = booking(lee, "Bo-Di", "15:00")
    for when in ["13:30", "13:00"] {
      lee.send(booking(lee, "Bo-Di", when))
      expect scheduled(lee)[3] == "Bo-Di {when} coming"
      expect refused(lee, stale).contains("has changed")
    }
  })
}

test "a disabled volunteer's conversations stay booked, and can't be moved" with scenarios {
  play(() => {
    ((_, lee), name) = (fully_booked(), each("Bo", "Di"))
    lee.send(Server.people.set_disabled(id_of(lee, name), true))
    expect scheduled(lee).size == 4
    lee.send(booking(lee, "Ann-Cy", "12:00"))
    expect refused(lee, booking(lee, "Bo-Di", "14:00")).starts_with("{name} is disabled")
  })
}

test "of three bookings at once that share a time or a conversation, none clash" with scenarios {
  play(() => {
    (Cast { kim, .. }, lee) = one_confirmed()
    confirm_another(lee, 2)
    racers = [
      (kim, booking(kim, "Ann-Bo", "09:00")),
      (lee, booking(lee, "Ann-Bo", "09:15")),
      (lee, booking(lee, "A2-C2", "09:30")),
    ]

    simulate(only: [], () => {
      statuses = tasks.map_index(3, i => racers[i].0.post_call(racers[i].1).status())
      expect statuses.count(it => it == 200) == 1 and statuses.all(it => it < 500)
      expect scheduled(lee).size == 1
    })
  })
}

test "a booking keeps its instant if the center's zone is changed" with scenarios {
  play(() => {
    (_, lee) = fully_booked()
    expect lee.send(Server.schedule.list()).zone == "America/New York"
    start(["TIME_ZONE=Asia/Kolkata"])
    expect scheduled(lee)[0] == "Ann-Bo 19:30 coming"
  })
}

// ## Canceling, marking done and calling off

test "canceling one of the second kind leaves the others, unless the screen is out of date"
    with scenarios {
  play(() => {
    (Cast { ann, .. }, lee) = fully_booked()
    stale = canceling(lee, "Bo-Di")
    lee.send(booking(lee, "Bo-Di", "13:30"))
    expect refused(lee, stale).contains("has changed")
    expect ann.send(canceling(lee, "Ann-Cy")) fails e and e.kind is :forbidden

    lee.send(canceling(lee, "Ann-Cy"))
    expect scheduled(lee) == ["Ann-Bo 09:00 coming", "Cy-Di 10:00 coming", "Bo-Di 13:30 coming"]
    for call in [canceling(lee, "Ann-Cy"), finishing(lee, "Ann-Cy")] {
      expect refused(lee, call) == "This conversation isn't booked."
    }
  })
}

test "a no-show cancels the second kind too, and what's done never changes" with scenarios {
  play(() => {
    (_, lee) = fully_booked()
    set_clock("08:59")
    expect refused(lee, finishing(lee, "Ann-Bo")) == "This conversation hasn't started yet."
    set_clock("09:00")
    lee.send(finishing(lee, "Ann-Bo"))
    expect refused(lee, booking(lee, "Cy-Di", "09:30")).contains("overlap Ann and Bo's")

    set_clock("10:20")
    lee.send(canceling(lee, "Cy-Di"))
    expect scheduled(lee) == ["Ann-Bo 09:00 done"]
    for call in [
      booking(lee, "Ann-Bo", "15:00"),
      canceling(lee, "Ann-Bo"),
      finishing(lee, "Ann-Bo"),
    ] {
      expect refused(lee, call) == "This conversation is done, so it can't change."
    }

    expect refused(lee, Server.proposals.call_off_confirmed(1)).contains("can't be called off")
  })
}

test "a call-off waits for what has started to be canceled, and frees the rest" with scenarios {
  play(() => {
    (_, lee) = fully_booked()
    confirm_another(lee, 2)
    set_clock("09:10")
    expect refused(lee, Server.proposals.call_off_confirmed(1))
      == "Ann and Bo's conversation (2027-03-08 09:00) has begun, so the foursome can't be called off."

    lee.send(canceling(lee, "Ann-Bo"))
    late = booking(lee, "Ann-Bo", "15:00")
    lee.send(Server.proposals.call_off_confirmed(1))
    expect refused(lee, late) == "This foursome has been called off."
    lee.send(booking(lee, "A2-C2", "10:00"))
    expect scheduled(lee) == ["A2-C2 10:00 coming"]
  })
}

test "if it's marked done, canceled and called off at once, a done one's foursome stays"
    with scenarios {
  play(() => {
    (Cast { kim, .. }, lee) = fully_booked()
    set_clock("09:10")
    racers = [
      (lee, finishing(lee, "Ann-Bo")),
      (kim, canceling(kim, "Ann-Bo")),
      (kim, Server.proposals.call_off_confirmed(1)),
    ]

    simulate(only: [], () => {
      worked = tasks.map_index(3, i => racers[i].0.post_call(racers[i].1).status() == 200)
      expect if worked[0] { not worked[1] and not worked[2] } else { worked[1] }
      expect scheduled(lee).has("Ann-Bo 09:00 done") == worked[0]
    })
  })
}
