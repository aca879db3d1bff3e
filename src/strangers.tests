import test_tabs { css }
import server/scenarios { becomes_true, wait }
import ./foursome { no_answers }
import ./main { play }
import ./proposals { Progress }
import ./helpers/casts { Cast, proposed, ready, three_pairs }
import ./helpers/steps {
  answering, candidates_of, introduction_of, listed, propose_best, say_unknown,
}

test "each of the four is asked about their own stranger, and nobody else is" with scenarios {
  play(() => {
    Cast { ann, bo, cy, di, ed, .. } = proposed()
    expect [ann, bo, cy, di].map(it => introduction_of(it).stranger_name)
      == ["Di", "Cy", "Bo", "Ann"]
    expect ed.send(Server.strangers.mine()) is :none_yet
  })
}

test "knowing a stranger frees both pairs, and those two aren't offered again" with scenarios {
  play(() => {
    Cast { kim, ann, bo, cy, di, .. } = if each(true, false) { proposed() } else { ready() }
    speaker = [ann, bo, cy, di][each(0..4)]
    speaker.send(answering(speaker, is_known: true))
    expect [ann, bo, cy, di].all(it => it.send(Server.strangers.mine()) is :fell_through)
    expect listed(kim) == ["Cy-Ed Di-Flo 7", "Ann-Ed Bo-Flo 9", "Ann-Cy Bo-Di 21"]
  })
}

test "a coordinator whose list is out of date can't propose two who know each other"
    with scenarios {
  play(() => {
    Cast { kim, cy, .. } = three_pairs()
    stale = Server.proposals.propose(Seen.of(candidates_of(kim)[0]))
    _ = kim.send(stale)
    cy.send(answering(cy, is_known: true))
    expect kim.send(stale) fails e and e.message.contains("already know each other")
  })
}

test "an outsider or a coordinator can't answer" with scenarios {
  play(() => {
    Cast { kim, ann, ed, .. } = proposed()
    for other in [ed, kim] {
      expect other.send(answering(ann, each(true, false))) fails e and e.kind is :not_found
    }
  })
}

test "an answer about an earlier stranger doesn't count for the next" with scenarios {
  play(() => {
    Cast { kim, ann, cy, .. } = proposed()
    late = answering(cy, is_known: false)
    ann.send(answering(ann, is_known: true))
    _ = propose_best(kim)
    expect cy.send(late) fails e and e.message == "This foursome has been called off."
    expect cy.send(Server.strangers.mine())
      == :asked(Introduction { number: 2, stranger_name: "Ed" })
  })
}

test "knowing a stranger counts even if it arrives just after the proposal was called off"
    with scenarios {
  play(() => {
    Cast { kim, ann, .. } = proposed()
    late = answering(ann, is_known: true)
    kim.send(Server.proposals.call_off(Seen.of(Progress { number: 1, answers: no_answers })))
    status = ann.post_call(late).status()
    expect listed(kim) == ["Cy-Ed Di-Flo 7", "Ann-Ed Bo-Flo 9", "Ann-Cy Bo-Di 21"]
    expect status == 200
  })
}

test "if the same two have been proposed again, it calls that off too, unless it's confirmed"
    with scenarios {
  play(() => {
    Cast { kim, ann, bo, cy, di, .. } = proposed()
    late = answering(ann, is_known: true)
    kim.send(Server.proposals.call_off(Seen.of(Progress { number: 1, answers: no_answers })))
    number = propose_best(kim)
    say_unknown([ann, bo, cy, di])
    if each(true, false) {
      ann.send(late)
      expect di.send(Server.strangers.mine()) is :fell_through
    } else {
      kim.send(Server.proposals.confirm(number))
      ann.send(late)
      expect ann.send(Server.strangers.mine())
        == :recognized(Introduction { number, stranger_name: "Di" })
      expect di.send(Server.strangers.mine()) is :confirmed(_)
    }
  })
}

// ## Through the page

const current_step = css("[aria-current=step] h2")

test "a volunteer is asked, answers, and sees both conversations once it's confirmed"
    with scenarios, test_tabs {
  play(() => {
    Cast { kim, ann, bo, cy, di, .. } = three_pairs()
    tab = ann.open_tab("/")
    expect tab.texts(current_step) == ["Your stranger"] and tab.is_visible("Edit your details")

    _ = propose_best(kim)
    expect becomes_true(15s, () => tab.is_visible("Di?"))
    expect not tab.is_visible("Edit your details")
    tab.click("No, they're a stranger")
    expect tab.texts(current_step) == ["Confirmation"]

    say_unknown([bo, cy, di])
    kim.send(Server.proposals.confirm(1))
    expect becomes_true(15s, () => tab.count(current_step) == 0)
    expect tab.texts(css(".conversations small")) == ["With your friend", "With a stranger"]
    expect tab.texts(css(".conversations strong")) == ["Bo", "Di"]
    expect not tab.is_visible("Leave the study") and tab.is_visible("I do know them after all")
  })
}

test "saying that you know your stranger asks first, even after an earlier answer"
    with scenarios, test_tabs {
  play(() => {
    (ann, button) = if each(true, false) {
      (proposed().ann, "Yes, I know them")
    } else {
      (ready().ann, "I do know them after all")
    }

    tab = ann.open_tab("/")
    tab.click(button)
    tab.click("Cancel")
    expect ann.send(Server.strangers.mine()) is not :fell_through
    tab.click(button)
    tab.click("Yes, find someone else")
    expect tab.is_visible("The last proposal didn't go ahead. You've kept your place.")
  })
}

test "an answer is saved, whatever the network does" with scenarios, test_tabs {
  play(() => {
    tab = proposed().ann.open_tab("/")
    tab.set_network(each(:lost_request(1), :lost_reply(1), :repeat(5s)))
    tab.click("Yes, I know them")
    tab.click("Yes, find someone else")
    wait(45s)
    expect tab.has_text(css("main"), "didn't go ahead")
    expect not tab.has_text(css("body"), "has been called off")
  })
}

test "a press isn't taken as an answer about a stranger who has just replaced the last"
    with scenarios, test_tabs {
  play(() => {
    Cast { kim, ann, cy, .. } = proposed()
    tab = cy.open_tab("/")
    tab.hide()
    ann.send(answering(ann, is_known: true))
    _ = propose_best(kim)
    tab.show()
    tab.click("No, they're a stranger")
    expect tab.is_visible("Ed?") and cy.send(Server.strangers.mine()) is :asked(_)
  })
}
