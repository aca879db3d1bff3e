// The order of a volunteer's mail, when the relay is slow or refuses some.
import server/scenarios { wait }
import ./main { play }
import ./notices { Kind }
import ./pausing
import ./proposals
import ./helpers/agenda { booking, canceling }
import ./helpers/casts { Cast, three_pairs, two_booked }
import ./helpers/relay { FakeRelay, Relay, Trouble, with_own_relay }
import ./helpers/steps { pair_id_of, propose_best }

with Relay = FakeRelay()

fn moved(clock: Str) -> Text {
  "Your conversation with your friend has moved to 2027-03-08 {clock} (America/New York time)."
}

const called_off = "The foursome that we proposed for you has been called off."

test "a slow mail isn't overtaken by a newer one, or by a call-off" with scenarios {
  play(() => {
    ((_, lee), is_call_off) = (two_booked(), each(false, true))
    with_own_relay(() => {
      Relay.set_trouble("08:00", :slow(8s))
      lee.send(booking(lee, "Ann-Bo", "08:00"))
      wait(4s)
      lee.send(
        if is_call_off {
          Server.proposals.call_off_confirmed(1)
        } else {
          booking(lee, "Ann-Bo", "07:00")
        }
      )

      wait(1m)
      last: Text = if is_call_off { called_off } else { moved("07:00") }
      for name in ["Ann", "Bo"] { expect Relay.taken_for(name) == [moved("08:00"), last] }
    })
  })
}

test "mail of a canceling that was put off still goes, ahead of the call-off's" with scenarios {
  play(() => {
    (_, lee) = two_booked()
    with_own_relay(() => {
      Relay.set_trouble("Bo@", :refuses("451 4.3.0 Try again later"))
      lee.send(canceling(lee, "Bo-Di"))
      wait(1m)
      Relay.mend()
      lee.send(Server.proposals.call_off_confirmed(1))
      wait(15m)
      expect Relay.taken_for("Bo") == [
        "Your conversation with your stranger, which was booked for 2027-03-08 15:00 (America/New York time), is canceled.",
        called_off,
      ]
    })
  })
}

test "one that's put off again doesn't keep back the call-off's, and never follows it"
    with scenarios {
  play(() => {
    (_, lee) = two_booked()
    with_own_relay(() => {
      Relay.set_trouble("is canceled", :refuses("451 4.3.0 Try again later"))
      lee.send(canceling(lee, "Bo-Di"))
      wait(1m)
      lee.send(Server.proposals.call_off_confirmed(1))
      for pause in [1m, 1h] {
        wait(pause)
        for name in ["Ann", "Bo", "Cy", "Di"] { expect Relay.taken_for(name) == [called_off] }
        Relay.mend()
      }
    })
  })
}

test "mail about a foursome doesn't wait for a slow one about the pair" with scenarios {
  play(() => {
    Cast { kim, ann, .. } = three_pairs()
    with_own_relay(() => {
      Relay.set_trouble(Kind.pair_paused.text, :slow(8s))
      kim.send(Server.pausing.set_any(pair_id_of(ann), true))
      wait(1s)
      kim.send(Server.pausing.set_any(pair_id_of(ann), false))
      _ = propose_best(kim)
      wait(1m)
      expect Relay.taken_for("Ann") == [Kind.proposed.text, Kind.pair_paused.text]
    })
  })
}

test "while the relay hangs on one volunteer's mail, the others get theirs" with scenarios {
  set_time_limit(2m)
  play(() => {
    (_, lee) = two_booked()
    with_own_relay(() => {
      Relay.set_trouble("Ann@", each(Trouble.stalls, :slow(100h)))
      for n in 0..20 {
        clock: Text = "07:{10 + n}"
        lee.send(booking(lee, "Ann-Bo", clock))
        lee.send(booking(lee, "Flo-Hal", "2027-03-09 {clock}"))
        wait(5s)
        expect Relay.taken_for("Bo").last() == moved(clock)
        expect ["Flo", "Hal"].all(it => Relay.taken_for(it).size == n + 1)
        wait(if n < 10 { 1s } else { 4m })
      }
    })
  })
}

test "nor is their mail held up once hers has been failing for a while" with scenarios {
  set_time_limit(2m)
  play(() => {
    (_, lee) = two_booked()
    with_own_relay(() => {
      Relay.set_trouble("Ann@", each(Trouble.stalls, :slow(100h), :refuses("421 Busy")))
      lee.send(booking(lee, "Ann-Bo", "08:00"))
      lee.send(booking(lee, "Ann-Cy", "16:00"))
      wait(each(61s, 130s, 200s, 330s, 500s, 11m, 25m, 45m, 70m))
      lee.send(booking(lee, "Flo-Hal", "13:00"))
      wait(5s)
      expect ["Flo", "Hal"].all(it => Relay.taken_for(it).size == 1)
    })
  })
}
