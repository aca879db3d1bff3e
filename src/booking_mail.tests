import server/scenarios { checkpoint, kill, set_peer, start, wait }
import ./main { play }
import ./people
import ./proposals
import ./helpers/agenda { booking, canceling, finishing, set_clock }
import ./helpers/casts { fully_booked, one_confirmed }
import ./helpers/mail { last_mail_to, not_going_ahead, relay_comes_back, subjects_since }
import ./helpers/steps { propose_best }
import ./helpers/users { id_of }

test "its two volunteers alone are told of a booking, by the center's clock" with scenarios {
  play(() => {
    ((_, lee), since) = (one_confirmed(), checkpoint())
    lee.send(booking(lee, "Ann-Bo", "09:00"))
    expect subjects_since(since)
      == ["Ann: Your conversation is booked", "Bo: Your conversation is booked"]
    expect last_mail_to("Bo", since).lines == [
      "Your conversation with your friend is booked for 2027-03-08 09:00 (America/New York time).",
      "",
      "https://app.example",
    ]
  })
}

test "a move is told, unless it's to the start that it has" with scenarios {
  play(() => {
    ((_, lee), since) = (fully_booked(), checkpoint())
    for _ in 0..2 {
      lee.send(booking(lee, "Bo-Di", "13:30"))
      expect subjects_since(since)
        == ["Bo: Your conversation has moved", "Di: Your conversation has moved"]
    }

    expect last_mail_to("Di", since).lines[0]
      == "Your conversation with your stranger has moved to 2027-03-08 13:30 (America/New York time)."
  })
}

test "each conversation that a no-show cancels has its own mail" with scenarios {
  play(() => {
    ((_, lee), since) = (fully_booked(), checkpoint())
    set_clock("10:20")
    lee.send(finishing(lee, "Ann-Bo"))
    lee.send(canceling(lee, "Cy-Di"))
    expect subjects_since(since)
      == ["Ann", "Bo", "Cy", "Cy", "Di", "Di"].map(it => "{it}: Your conversation is canceled")
    expect last_mail_to("Ann", since).lines[0]
      == "Your conversation with your stranger, which was booked for 2027-03-08 11:00 (America/New York time), is canceled."
  })
}

test "a call-off sends only the usual mail" with scenarios {
  play(() => {
    (_, lee) = fully_booked()
    set_clock("09:10")
    lee.send(canceling(lee, "Ann-Bo"))
    wait(30s)
    since = checkpoint()
    lee.send(Server.proposals.call_off_confirmed(1))
    expect subjects_since(since) == not_going_ahead(["Ann", "Bo", "Cy", "Di"])
  })
}

test "someone who is disabled at the change, or when its mail goes, isn't told" with scenarios {
  play(() => {
    ((_, lee), is_disabled) = (fully_booked(), each(true, false))
    set_peer("smtp", :down)
    lee.send(Server.people.set_disabled(id_of(lee, "Di"), is_disabled))
    lee.send(canceling(lee, "Bo-Di"))
    lee.send(Server.people.set_disabled(id_of(lee, "Di"), not is_disabled))
    expect subjects_since(relay_comes_back()) == ["Bo: Your conversation is canceled"]
  })
}

test "of held-up mail about a conversation, only the newest goes, even after a crash"
    with scenarios {
  play(() => {
    (_, lee) = one_confirmed()
    set_peer("smtp", :down)
    for when in [each("09:00", "11:00"), "10:00", "11:00"] {
      lee.send(booking(lee, "Ann-Bo", when))
    }

    kill()
    start([])
    since = relay_comes_back()
    expect subjects_since(since)
      == ["Ann: Your conversation has moved", "Bo: Your conversation has moved"]
    expect ["Ann", "Bo"].all(it => last_mail_to(it, since).lines[0].contains("2027-03-08 11:00"))
  })
}

test "after a call-off, held-up mail of a canceling still goes, until there's a newer foursome"
    with scenarios {
  play(() => {
    ((_, lee), is_proposed_again) = (fully_booked(), each(false, true))
    set_peer("smtp", :down)
    lee.send(booking(lee, "Ann-Bo", "08:00"))
    lee.send(canceling(lee, "Ann-Cy"))
    lee.send(Server.proposals.call_off_confirmed(1))
    if is_proposed_again { _ = propose_best(lee) }
    canceled: List<Text> = [
      "Ann: Your conversation is canceled",
      "Cy: Your conversation is canceled",
    ]
    expect subjects_since(relay_comes_back()).filter(it => it.contains("conversation"))
      == if is_proposed_again { [] } else { canceled }
  })
}
