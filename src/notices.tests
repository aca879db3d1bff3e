import calls
import test_tabs { css }
import server/scenarios { checkpoint, kill, set_peer, start, wait }
import ./foursome
import ./leaving
import ./main { play }
import ./pausing
import ./people
import ./proposals
import ./helpers/casts { Cast, one_confirmed, proposed, ready, three_pairs }
import ./helpers/mail { last_mail_to, mail_to, recipients_of, relay_comes_back, subjects_since }
import ./helpers/steps { answering, asking, pair_id_of, propose_best, say_unknown }
import ./helpers/users { id_of }

test "the four are mailed a link when they're proposed, and when they're confirmed" with scenarios {
  play(() => {
    (Cast { kim, ann, bo, cy, di, .. }, since) = (three_pairs(), checkpoint())
    _ = propose_best(kim)
    expect recipients_of(:proposed, since) == ["Ann", "Bo", "Cy", "Di"]
    expect last_mail_to("Ann", since).lines == [Kind.proposed.text, "", "https://app.example"]

    say_unknown([ann, bo, cy, di])
    kim.send(Server.proposals.confirm(1))
    expect recipients_of(:confirmed, since) == ["Ann", "Bo", "Cy", "Di"]
    expect recipients_of(:called_off, since).is_empty()
  })
}

// A mail that was being handed over at the crash may be sent again, so this doesn't count them.
test "a crash loses no mail" with scenarios {
  play(() => {
    (kim, since) = (ready().kim, checkpoint())
    kim.send(Server.proposals.confirm(1))
    kill()
    start([])
    expect Set.of(recipients_of(:confirmed, since))
      == Set.of(["Ann", "Bo", "Cy", "Di"].map(it => Text(it)))
  })
}

test "after the relay was down, a confirmed volunteer isn't told that it's called off"
    with scenarios {
  play(() => {
    Cast { kim, ann, bo, cy, di, .. } = proposed()
    wait(1m)
    set_peer("smtp", :down)
    progress = proposals.Progress { number: 1, answers: foursome.no_answers }
    kim.send(Server.proposals.call_off(calls.Seen.of(progress)))
    wait(20m)
    number = propose_best(kim)
    say_unknown([ann, bo, cy, di])

    since = checkpoint()
    set_peer("smtp", :ok)
    kim.send(Server.proposals.confirm(number))
    wait(30m)
    expect mail_to("Ann", since).map(it => it.subject) == ["Your foursome is confirmed"]
  })
}

test "those who are still in the study are told that it's called off" with scenarios {
  play(() => {
    (Cast { ann, .. }, since) = (ready(), checkpoint())
    if each(true, false) {
      ann.send(answering(ann, is_known: true))
      expect recipients_of(:called_off, since) == ["Ann", "Bo", "Cy", "Di"]
    } else {
      ann.send(Server.leaving.leave())
      expect recipients_of(:called_off, since) == ["Bo", "Cy", "Di"]
    }
  })
}

test "the mail is the same, whoever called it off and why" with scenarios {
  play(() => {
    (Cast { kim, ann, .. }, since) = (proposed(), checkpoint())
    progress = proposals.Progress { number: 1, answers: foursome.no_answers }
    match each(1, 2, 3) {
      1 => ann.send(answering(ann, is_known: true))
      2 => ann.send(Server.leaving.leave())
      else => kim.send(Server.proposals.call_off(calls.Seen.of(progress)))
    }

    wait(30s)
    sent = last_mail_to("Di", since)
    expect sent.subject == "Your foursome isn't going ahead"
    expect sent.lines
      == ["The foursome that we proposed for you has been called off.", "", "https://app.example"]
  })
}

test "a reminder goes to those who haven't answered, at most once a day" with scenarios, test_tabs {
  play(() => {
    (Cast { kim, ann, bo, cy, di, .. }, since) = (proposed(), checkpoint())
    say_unknown([ann, cy])
    tab = kim.open_tab("/foursomes")
    tab.click("Send a reminder for foursome 1")
    expect tab.has_text(css(".cards"), "Reminded now.")
    expect recipients_of(:reminder, since) == ["Bo", "Di"]
    tab.close()

    wait(23h + 58m)
    expect kim.send(Server.proposals.remind(1)) fails e and e.message.contains("24 hours")
    wait(2m)
    say_unknown([bo])
    kim.send(Server.proposals.remind(1))
    expect recipients_of(:reminder, since) == ["Bo", "Di", "Di"]

    say_unknown([di])
    expect kim.send(Server.proposals.remind(1)) fails e and e.message == "All four have answered."
  })
}

// ## Mail about a pair

test "a pause is told once, a resumption never, and a leaving to the friend alone" with scenarios {
  play(() => {
    ((Cast { ed, flo, .. }, lee), since) = (one_confirmed(), checkpoint())
    for _ in 0..2 {
      lee.send(Server.pausing.set_any(pair_id_of(ed), true))
      expect subjects_since(since) == ["Ed: Your pair is paused", "Flo: Your pair is paused"]
    }

    since_pause = checkpoint()
    flo.send(Server.pausing.set_own(pair_id_of(flo), false))
    expect subjects_since(since_pause) == []
    ed.send(Server.leaving.leave())
    expect subjects_since(since_pause) == ["Flo: Your pair has ended"]
  })
}

test "the mail is the same, however a waiting pair was ended" with scenarios {
  play(() => {
    (Cast { kim, ed, .. }, since) = (three_pairs(), checkpoint())
    match each(1, 2, 3) {
      1 => ed.send(Server.leaving.end_pair(pair_id_of(ed)))
      2 => ed.send(Server.leaving.leave())
      else => kim.send(Server.people.set_disabled(id_of(kim, "Ed"), true))
    }

    expect subjects_since(since) == ["Flo: Your pair has ended"]
    expect last_mail_to("Flo", since).lines == [
      "You're still in the study. To be matched, please name a friend.",
      "",
      "https://app.example",
    ]
  })
}

test "held-up mail about a pair is dropped once it's untrue, even if the same happens again"
    with scenarios {
  play(() => {
    Cast { ed, flo, .. } = three_pairs()
    (pair_id, is_pause, happens_again) = (pair_id_of(ed), each(true, false), each(false, true))
    set_peer("smtp", :down)
    if is_pause {
      for is_paused in [true, false] { ed.send(Server.pausing.set_own(pair_id, is_paused)) }
      if happens_again { flo.send(Server.pausing.set_own(pair_id, true)) }
    } else {
      ed.send(Server.leaving.end_pair(pair_id))
      ed.send(asking("Flo"))
      flo.send(asking("Ed"))
      if happens_again { flo.send(Server.leaving.end_pair(pair_id_of(flo))) }
    }

    since = relay_comes_back()
    to_ed: List<Text> = [
      if is_pause { "Ed: Your pair is paused" } else { "Ed: Your pair has ended" },
    ]
    expect subjects_since(since) == if happens_again { to_ed } else { [] }
  })
}
