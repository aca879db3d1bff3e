// What can still happen once a foursome is confirmed.
import calls { Seen }
import tasks
import test_tabs { css }
import server/scenarios { becomes_true, checkpoint, set_peer, wait }
import ./foursome { all_unknown }
import ./leaving
import ./main { play }
import ./people
import ./proposals { Progress }
import ./records
import ./roster
import ./strangers
import ./helpers/casts { Cast, one_confirmed, ready }
import ./helpers/mail { not_going_ahead, relay_comes_back, subjects_since }
import ./helpers/steps {
  answering, asking, friend_of, listed, pair_id_of, paired, propose_best, say_unknown,
}
import ./helpers/tables { cells, warnings_in_sheet }
import ./helpers/users { id_of }

// ## Recognizing a stranger

const both_told: List<Text> = [
  "admin: A volunteer knows their stranger",
  "lee: A volunteer knows their stranger",
]

test "a late \"I know them\" tells each coordinator once, and the other three see nothing"
    with scenarios, test_tabs {
  play(() => {
    ((Cast { ann, bo, cy, di, .. }, lee), since) = (one_confirmed(), checkpoint())
    screens = [bo, cy, di].map(it => it.open_tab("/").screen())
    recognizing = answering(ann, is_known: true)
    for _ in 0..2 {
      ann.send(recognizing)
      expect subjects_since(since) == both_told
    }

    expect lee.send(Server.records.confirmed()).size == 4
    expect [bo, cy, di].map(it => it.open_tab("/").screen()) == screens
  })
}

test "a coordinator who can't sign in isn't told, and nor is one who is demoted before the mail goes"
    with scenarios {
  play(() => {
    (Cast { kim, ann, .. }, _) = one_confirmed()
    kim.send(Server.people.invite("Mo", "mo@example.com", :coordinator))
    is_disabled = each(true, false)
    kim.send(Server.people.set_disabled(id_of(kim, "lee"), is_disabled))
    wait(30s)
    set_peer("smtp", :down)
    ann.send(answering(ann, is_known: true))
    if not is_disabled {
      kim.send(Server.people.set_role(id_of(kim, "lee"), :volunteer))
    }

    expect subjects_since(relay_comes_back()) == both_told[..1]
  })
}

const told = "You said that you know Cy. The coordinators have been told."

test "the confirmed screen offers it, asks first, and says that the coordinators have been told"
    with scenarios, test_tabs {
  play(() => {
    tab = one_confirmed().0.ann.open_tab("/")
    tab.click("I do know them after all")
    tab.click("Cancel")
    expect not tab.is_visible(told)
    tab.click("I do know them after all")
    tab.click("Yes, tell the coordinators")
    expect tab.is_visible(told) and tab.has_text(css("main"), "You're in foursome 1.")
    expect tab.count(css("main button")) == 0
  })
}

test "someone who is saying so as it's confirmed or called off can finish"
    with scenarios, test_tabs {
  play(() => {
    Cast { kim, ann, bo, .. } = ready()
    tab = ann.open_tab("/")
    tab.click("I do know them after all")
    if each(true, false) {
      kim.send(Server.proposals.confirm(1))
      wait(15s)
      tab.click("Yes, tell the coordinators")
      expect tab.has_text(css("main"), "The coordinators have been told.")
    } else {
      bo.send(Server.leaving.end_pair(pair_id_of(bo)))
      wait(15s)
      tab.click("Yes, find someone else")
      ann.send(asking("Bo"))
      bo.send(asking("Ann"))
      expect listed(kim) == ["Cy-Ed Di-Flo 7", "Ed-Ann Flo-Bo 9", "Cy-Ann Di-Bo 21"]
    }
  })
}

// ## Warnings

test "a volunteer's own row in the spreadsheet has their warning, for as long as it's true"
    with scenarios {
  play(() => {
    (Cast { di, .. }, lee) = one_confirmed()
    (is_known, while_disabled, otherwise) = each(
      (false, "Disabled", ""),
      (true, "Knows their stranger; Disabled", "Knows their stranger"),
    )

    if is_known { di.send(answering(di, is_known: true)) }
    for (is_disabled, warning) in [(true, while_disabled), (false, otherwise)] {
      lee.send(Server.people.set_disabled(id_of(lee, "Di"), is_disabled))
      expect warnings_in_sheet(lee)
        == [("Volunteer", "Warning"), ("Ann", ""), ("Bo", ""), ("Cy", ""), ("Di", warning)]
    }
  })
}

test "the Foursomes screen says which have a warning, whichever tab is open"
    with scenarios, test_tabs {
  play(() => {
    (Cast { ann, ed, flo, .. }, lee) = one_confirmed()
    (gus, hal) = paired("Gus", 35, "Hal", 44)
    number = propose_best(lee)
    say_unknown([ed, flo, gus, hal])
    lee.send(Server.proposals.confirm(number))
    (tab, notice) = (lee.open_tab("/foursomes"), css(".alert p"))
    expect tab.count(notice) == 0

    ann.send(answering(ann, is_known: true))
    expect becomes_true(15s, () => tab.texts(notice) == ["Foursome 1 has a warning."])
    tab.click("See the warnings")
    expect tab.has_text(css("thead th:last-child"), "Warning")
    expect tab.texts(css("tbody td:last-child")) == ["Knows their stranger", "", "", ""]

    lee.send(Server.people.set_disabled(id_of(lee, "Flo"), true))
    expect becomes_true(15s, () => tab.texts(notice) == ["Foursomes 1 and 2 have a warning."])
    expect tab.texts(css("tbody td:last-child"))
      == ["", "Disabled", "", "", "Knows their stranger", "", "", ""]
  })
}

// ## Calling it off

test "after a warning and a call-off, both pairs wait again, and those two aren't offered"
    with scenarios {
  play(() => {
    (Cast { ann, .. }, lee) = one_confirmed()
    ann.send(answering(ann, is_known: true))
    wait(30s)
    since = checkpoint()
    lee.send(Server.proposals.call_off_confirmed(1))
    expect subjects_since(since) == not_going_ahead(["Ann", "Bo", "Cy", "Di"])
    expect warnings_in_sheet(lee) == [("Volunteer", "Warning")]
    expect listed(lee) == ["Cy-Flo Di-Ed 3", "Ann-Ed Bo-Flo 5", "Ann-Di Bo-Cy 11"]
    expect lee.send(Server.records.called_off()).map(it => it.reason)
      == ["A coordinator called it off after confirmation"]
  })
}

test "one that's called off never comes back, and the same four are asked afresh" with scenarios {
  play(() => {
    (Cast { ann, bo, cy, di, .. }, lee) = one_confirmed()
    lee.send(Server.proposals.call_off_confirmed(1))
    expect listed(lee) == ["Ann-Cy Bo-Di 2", "Cy-Flo Di-Ed 3", "Ann-Ed Bo-Flo 5"]
    expect lee.send(Server.proposals.confirm(1)) fails e and e.message.contains("called off")

    expect propose_best(lee) == 2
    for volunteer in [ann, bo, cy, di] {
      expect lee.send(Server.proposals.confirm(2)) fails e and e.message.contains("All four")
      say_unknown([volunteer])
    }

    lee.send(Server.proposals.confirm(2))
  })
}

test "whoever is by then disabled or a coordinator leaves the study, and their friend gets one mail"
    with scenarios {
  play(() => {
    ((Cast { kim, bo, .. }, lee), since) = (one_confirmed(), checkpoint())
    lee.send(Server.people.set_disabled(id_of(lee, "Di"), true))
    kim.send(Server.people.set_role(id_of(kim, "Bo"), each(:coordinator, :admin)))
    [lee, bo][each(0, 1)].send(Server.proposals.call_off_confirmed(1))

    in_study =
      lee.send(Server.roster.list()).filter(it => it.age is not none or it.friend is not none)
    expect in_study.map(it => "{it.name} {it.age else 0} {it.stage.name}").sorted()
      == ["Ann 30 no_friend", "Cy 41 no_friend", "Ed 44 waiting", "Flo 35 waiting"]
    expect subjects_since(since) == not_going_ahead(["Ann", "Cy"])
  })
}

test "neither a volunteer nor a screen that still shows a proposal can undo it" with scenarios {
  play(() => {
    (Cast { ann, .. }, lee) = one_confirmed()
    expect ann.send(Server.proposals.call_off_confirmed(1)) fails e and e.kind is :forbidden
    for call in [Server.leaving.end_pair(pair_id_of(ann)), Server.leaving.leave()] {
      expect ann.send(call) fails e and e.message.contains("Your foursome is confirmed")
    }

    stale = Seen.of(Progress { number: 1, answers: all_unknown })
    expect lee.send(Server.proposals.call_off(stale)) fails e
      and e.message.contains("already been confirmed")
    expect ann.send(Server.strangers.mine()) is :confirmed(_)
  })
}

test "the table has one Call off for a foursome, which first says what it's for"
    with scenarios, test_tabs {
  play(() => {
    (Cast { ann, .. }, lee) = one_confirmed()
    tab = lee.open_tab("/foursomes?tab=confirmed")
    tab.type(css("input[type=search]"), each("", "di@"))
    wait(1s)
    tab.click("Call off foursome 1")
    expect tab.has_text(css("dialog"), "only for a foursome whose conversations haven't begun")
    tab.click("Keep it")
    expect ann.send(Server.strangers.mine()) is :confirmed(_)

    tab.click("Call off foursome 1")
    tab.click("Call it off")
    expect tab.texts(css("[role=tab]")) == ["Proposed (0)", "Confirmed (0)", "Called off (1)"]
    tab.click("Called off (1)")
    expect cells(tab, 3) == ["A coordinator called it off after confirmation"]
    expect ann.open_tab("/")
      .is_visible("The last proposal didn't go ahead. You've kept your place.")
  })
}

test "two call-offs, a recognition and a disabling at once come to the same in any order"
    with scenarios {
  play(() => {
    (Cast { kim, ann, cy, .. }, lee) = one_confirmed()
    racers = [
      (kim, Server.proposals.call_off_confirmed(1)),
      (lee, Server.proposals.call_off_confirmed(1)),
      (ann, answering(ann, is_known: true)),
      (lee, Server.people.set_disabled(id_of(lee, "Di"), true)),
    ]

    simulate(only: [], () => {
      statuses = tasks.map_index(4, i => racers[i].0.post_call(racers[i].1).status())
      expect statuses[..2].sorted() == [200, 400] and statuses[2..] == [200, 200]
      expect listed(kim) == ["Ann-Ed Bo-Flo 5"] and friend_of(cy) is none
    })
  })
}
