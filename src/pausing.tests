import calls { Seen }
import tasks
import test_tabs { css }
import server/scenarios
import ./friends
import ./main { play }
import ./proposals
import ./strangers
import ./helpers/casts { Cast, proposed, three_pairs }
import ./helpers/steps { candidates_of, listed, pair_id_of }

test "one friend pauses their pair, and the other resumes it" with scenarios, test_tabs {
  play(() => {
    Cast { kim, ann, bo, .. } = three_pairs()
    stale = Server.proposals.propose(Seen.of(candidates_of(kim)[0]))
    ann.open_tab("/").click("Pause while we're away")
    expect listed(kim) == ["Cy-Ed Di-Flo 7"]
    expect kim.send(stale) fails e and e.message == "One of those pairs has been paused."

    bo.open_tab("/").click("We're ready again")
    expect listed(kim).size == 3
  })
}

test "a coordinator pauses a pair, and resumes it" with scenarios, test_tabs {
  play(() => {
    tab = three_pairs().kim.open_tab("/matching")
    tab.click(css(".names", text: "Cy and Di"))
    tab.click("Pause this pair")
    expect tab.is_visible("1 candidate") and tab.is_visible("2 pairs waiting")
    expect tab.texts(css(".closest")) == ["Best gap: 9 years", "Best gap: 9 years"]
    expect tab.texts(css(".paused li > div")) == ["Cy and Di"]

    tab.click("Resume Cy and Di")
    expect tab.is_visible("3 candidates") and tab.count(css(".paused")) == 0
  })
}

test "a volunteer can't pause another pair, and nobody can pause one in a foursome" with scenarios {
  play(() => {
    Cast { kim, ann, ed, .. } = proposed()
    (anns, eds) = (pair_id_of(ann), pair_id_of(ed))
    expect ann.send(Server.pausing.set_own(eds, true)) fails e and e.kind is :not_found
    expect ann.send(Server.pausing.set_any(eds, true)) fails e and e.kind is :forbidden
    expect ann.send(Server.pausing.set_own(anns, true)) fails e and e.message.contains("a foursome")
    expect kim.send(Server.pausing.set_any(anns, true)) fails e and e.message.contains("a foursome")
  })
}

test "if a pair pauses as it's proposed, just one of those happens" with scenarios {
  play(() => {
    Cast { kim, ann, .. } = three_pairs()
    proposing = Server.proposals.propose(Seen.of(candidates_of(kim)[0]))
    pausing_own = Server.pausing.set_own(pair_id_of(ann), true)
    simulate(only: [], () => {
      statuses = tasks.all(
        () => kim.post_call(proposing).status(),
        () => ann.post_call(pausing_own).status(),
      )
      is_proposed = ann.send(Server.strangers.mine()) is :asked(_)
      expect statuses == if is_proposed { (200, 400) } else { (400, 200) }
      expect ann.send(Server.friends.mine()).pair?.is_paused == not is_proposed
    })
  })
}
