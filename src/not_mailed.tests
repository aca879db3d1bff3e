// The Schedule's mark for a volunteer whose mail hasn't gone.
import test_tabs { css }
import server/scenarios { checkpoint, kill, set_peer, start, wait }
import ./main { play }
import ./people
import ./proposals
import ./helpers/agenda { booking, canceling, finishing, marked, set_clock }
import ./helpers/casts { Cast, two_booked }
import ./helpers/mail { not_going_ahead, relay_comes_back, subjects_since }
import ./helpers/relay { FakeRelay, Relay, Trouble, with_own_relay }
import ./helpers/users { id_of }

with Relay = FakeRelay()

const no_such_user: Trouble = :refuses("550 5.1.1 No such user")

test "a booking that the relay refuses is marked, until a later try works"
    with scenarios, test_tabs {
  play(() => {
    ((_, lee), refusing_for) = (two_booked(), each(3s, 10m))
    with_own_relay(() => {
      Relay.set_trouble("@", :refuses("554 Relay access denied"))
      lee.send(booking(lee, "Gus-Hal", "16:00"))
      wait(refusing_for)
      if refusing_for == 10m { expect marked(lee) == ["Gus Not mailed and Hal Not mailed"] }
      Relay.mend()
      wait(10m)
      expect ["Gus", "Hal"].all(it => Relay.taken_for(it).size == 1) and marked(lee) == []
    })
  })
}

test "a mail that hangs is marked ten minutes after the change" with scenarios, test_tabs {
  play(() => {
    (_, lee) = two_booked()
    with_own_relay(() => {
      Relay.set_trouble("Ann@", each(Trouble.stalls, :slow(100h)))
      lee.send(booking(lee, "Ann-Bo", "08:00"))
      lee.send(booking(lee, "Flo-Hal", "13:00"))
      wait(1m)
      expect ["Bo", "Flo", "Hal"].all(it => Relay.taken_for(it).size == 1)
      wait(8m + 50s)
      expect marked(lee) == []
      wait(10s)
      expect marked(lee) == ["Ann Not mailed and Bo"]
    })
  })
}

test "a mark outlasts a restart, isn't a change, and goes with a newer mail"
    with scenarios, test_tabs {
  set_time_limit(2m)
  play(() => {
    (Cast { kim, ann, bo, .. }, lee) = two_booked()
    with_own_relay(() => {
      Relay.set_trouble("Bo@", no_such_user)
      lee.send(booking(lee, "Ann-Bo", "08:00"))
      kims = kim.open_tab("/schedule")
      kims.click("Move Ann and Bo")
      screens = [ann, bo].map(it => it.open_tab("/").screen())
      wait(10m)
      expect marked(lee) == ["Ann and Bo Not mailed"]
      kill()
      start([])
      expect marked(lee) == ["Ann and Bo Not mailed"]
      expect [ann, bo].map(it => it.open_tab("/").screen()) == screens
      wait(1m)
      expect kims.texts(css(".names"))[0] == "Ann and Bo Not mailed"

      Relay.mend()
      kims.type("Start", "07:00")
      kims.click("Move it")
      wait(30s)
      expect Relay.taken_for("Bo") == [
        "Your conversation with your friend has moved to 2027-03-08 07:00 (America/New York time).",
      ]
      wait(11m)
      expect marked(lee) == [] and not kims.screen().contains("Not mailed")
    })
  })
}

test "a canceling's marks go when the relay is back, unless its mail has been given up"
    with scenarios, test_tabs {
  set_time_limit(2m)
  play(() => {
    ((_, lee), outage) = (two_booked(), each(1h, 74h))
    both: List<Text> = ["Bo Not mailed and Di Not mailed"]
    set_peer("smtp", :down)
    lee.send(canceling(lee, "Bo-Di"))
    wait(10m)
    tab = lee.open_tab("/schedule")
    expect tab.texts(css("[aria-label='Still to book'] .names")) == both + ["Gus and Hal"]
    tab.close()
    wait(outage - 10m)
    sent = subjects_since(relay_comes_back())
    if outage == 1h {
      expect sent == ["Bo: Your conversation is canceled", "Di: Your conversation is canceled"]
      expect marked(lee) == []
    } else {
      expect sent == [] and marked(lee) == both
      since = checkpoint()
      lee.send(Server.proposals.call_off_confirmed(1))
      expect subjects_since(since) == not_going_ahead(["Ann", "Bo", "Cy", "Di"])
    }
  })
}

test "there's no mark once it's done, while they're disabled, or for mail that's withheld"
    with scenarios, test_tabs {
  play(() => {
    (_, lee) = two_booked()
    bo_id = id_of(lee, "Bo")
    with_own_relay(() => {
      Relay.set_trouble("Bo@", no_such_user)
      lee.send(booking(lee, "Ann-Bo", "08:00"))
      lee.send(booking(lee, "Bo-Di", "16:00"))
      wait(10m)
      lee.send(Server.people.set_disabled(bo_id, true))
      expect marked(lee) == []
      lee.send(canceling(lee, "Bo-Di"))
      lee.send(Server.people.set_disabled(bo_id, false))
      wait(10m)
      expect marked(lee) == ["Ann and Bo Not mailed"]
      set_clock("08:30")
      lee.send(finishing(lee, "Ann-Bo"))
      wait(10m)
      expect marked(lee) == []
      expect not lee.open_tab("/schedule?tab=done").screen().contains("Not mailed")
    })
  })
}

test "nor is there one for held-up mail that's withheld as it goes" with scenarios, test_tabs {
  play(() => {
    (_, lee) = two_booked()
    set_peer("smtp", :down)
    lee.send(canceling(lee, "Bo-Di"))
    lee.send(Server.people.set_disabled(id_of(lee, "Bo"), true))
    wait(1m)
    lee.send(Server.people.set_disabled(id_of(lee, "Bo"), false))
    wait(10m)
    expect marked(lee) == ["Bo and Di Not mailed"]
  })
}

test "the Swap dialog's list has the marks too" with scenarios, test_tabs {
  play(() => {
    (_, lee) = two_booked()
    set_peer("smtp", :down)
    lee.send(booking(lee, "Ann-Bo", "08:00"))
    wait(10m)
    tab = lee.open_tab("/schedule")
    tab.click("Swap Cy and Di")
    expect tab.texts(css("[role=option] .names")) == [
      "Ann Not mailed and Bo Not mailed",
      "Ed and Gus",
      "Flo and Hal",
      "Ann and Cy",
      "Bo and Di",
      "Ed and Flo",
    ]
  })
}
