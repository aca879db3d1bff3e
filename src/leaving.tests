import tasks
import test_tabs { css }
import server/scenarios { wait }
import ./friends
import ./main { play }
import ./people
import ./profiles
import ./proposals
import ./strangers
import ./helpers/casts { Cast, proposed, ready, three_pairs }
import ./helpers/steps { asking, friend_of, listed, pair_id_of, paired }
import ./helpers/users { enrolled, id_of, joined, signed_in }

test "however someone drops out, their proposal is called off and the other pair waits again"
    with scenarios {
  play(() => {
    Cast { kim, ann, bo, cy, .. } = ready()
    match each(1, 2, 3) {
      1 => bo.send(Server.leaving.end_pair(pair_id_of(bo)))
      2 => bo.send(Server.leaving.leave())
      else => kim.send(Server.people.set_disabled(id_of(kim, "Bo"), true))
    }

    expect friend_of(ann) is none and ann.send(Server.strangers.mine()) is :none_yet
    expect cy.send(Server.strangers.mine()) is :fell_through
    expect kim.send(Server.proposals.confirm(1)) fails e and e.message.contains("called off")
    expect listed(kim) == ["Cy-Ed Di-Flo 7"]
  })
}

test "nobody gets out of a confirmed foursome to join a second" with scenarios {
  play(() => {
    Cast { kim, ann, bo, .. } = ready()
    kim.send(Server.proposals.confirm(1))
    for call in [Server.leaving.end_pair(pair_id_of(bo)), Server.leaving.leave()] {
      expect bo.send(call) fails e and e.message.contains("Your foursome is confirmed")
    }

    kim.send(Server.people.set_disabled(id_of(kim, "Bo"), true))
    expect ann.send(Server.strangers.mine()) is :confirmed(_) and friend_of(ann) == "Bo"
  })
}

test "only the two friends can end a pair, and only the one that they saw" with scenarios {
  play(() => {
    Cast { ann, bo, cy, .. } = three_pairs()
    ending = Server.leaving.end_pair(pair_id_of(ann))
    expect cy.send(ending) fails e and e.kind is :not_found
    bo.send(ending)
    ann.send(asking("Bo"))
    bo.send(asking("Ann"))
    expect ann.send(ending) fails e and e.message == "That pair has ended."
  })
}

test "two who were once a pair are never offered as strangers" with scenarios {
  play(() => {
    (ann, bo) = paired("Ann", 20, "Bo", 40)
    ann.send(Server.leaving.end_pair(pair_id_of(ann)))
    enrolled("Cy", 40).send(asking("Ann"))
    enrolled("Di", 20).send(asking("Bo"))
    ann.send(asking("Cy"))
    bo.send(asking("Di"))

    // Crossed the other way, they'd have no gap at all.
    expect listed(signed_in("admin")) == ["Cy-Bo Ann-Di 20"]
  })
}

test "someone who has left is no longer asking anyone" with scenarios {
  play(() => {
    (ann, bo) = (enrolled("Ann", 20), enrolled("Bo", 40))
    ann.send(asking("Bo"))
    ann.send(Server.leaving.leave())
    expect bo.send(Server.friends.mine()).askers.is_empty()
  })
}

test "a volunteer becomes a coordinator only after leaving or being confirmed" with scenarios {
  play(() => {
    Cast { kim, ed, .. } = ready()
    promotions = ["Ann", "Ed"].map(name => Server.people.set_role(id_of(kim, name), :coordinator))
    for call in promotions {
      expect kim.send(call) fails e and e.message.contains("leave the study")
    }

    kim.send(Server.proposals.confirm(1))
    ed.send(Server.leaving.leave())
    for call in promotions { kim.send(call) }
  })
}

test "a volunteer ends their pair and then leaves" with scenarios, test_tabs {
  play(() => {
    ann = proposed().ann
    tab = ann.open_tab("/")
    tab.click("End your pair")
    tab.click("End the pair")
    expect tab.texts(css("[aria-current=step] h2")) == ["Your friend"]
    tab.click("Leave the study")
    tab.click("Leave")
    expect tab.value("Age in years") == "" and ann.send(Server.profiles.mine()) is none
  })
}

test "someone who is made a coordinator while their age is on its way doesn't become both"
    with scenarios {
  play(() => {
    (kim, ann) = (signed_in("admin"), joined("Ann"))
    enrolling = Server.profiles.enroll(profiles.Details { name: "Ann", age: 30 })
    promoting = Server.people.set_role(id_of(kim, "Ann"), :coordinator)
    statuses = tasks.all(
      () => ann.with_slow_body(2s).post_call(enrolling).status(),
      () => {
        wait(1s)
        kim.post_call(promoting).status()
      },
    )

    expect statuses == (403, 200)
    expect ann.send(Server.profiles.mine()) is none
  })
}
