import calls { Edit }
import tasks
import server/scenarios { TestClient }
import ./main { play }
import ./pool { candidates_of, listed, three_pairs }
import ./profiles { Details }

// Proposes the best candidate, and returns the foursome's number.
pub fn propose_best(kim: TestClient) -> Int {
  kim.send(Server.proposals.propose(Seen.of(candidates_of(kim)[0])))
}

test "a proposal holds both its pairs, and their details" with scenarios {
  play(() => {
    cast = three_pairs()
    earlier = candidates_of(cast.kim)
    expect propose_best(cast.kim) == 1
    expect listed(cast.kim).is_empty()
    expect cast.kim.send(Server.proposals.propose(Seen.of(earlier[each(0..3)]))) fails e
      and e.message == "One of those pairs is already in a foursome."

    older = Edit.of(Details { name: "Di", age: 41 }, Details { name: "Di", age: 60 })
    expect cast.di.send(Server.profiles.update(older)) fails e
      and e.message.contains("can't change")
  })
}

test "a candidate isn't proposed if an age has changed since it was shown" with scenarios {
  play(() => {
    cast = three_pairs()
    seen = Seen.of(candidates_of(cast.kim)[0])
    older = Edit.of(Details { name: "Di", age: 41 }, Details { name: "Di", age: 60 })
    _ = cast.di.send(Server.profiles.update(older))
    expect cast.kim.send(Server.proposals.propose(seen)) fails e and e.code == "changed_elsewhere"
  })
}

test "a volunteer can't propose, and nobody can cross a pair with itself" with scenarios {
  play(() => {
    cast = three_pairs()
    best = copy candidates_of(cast.kim)[0]
    expect cast.ann.send(Server.proposals.propose(Seen.of(best))) fails e and e.kind is :forbidden
    alone = Crossing { ..best, lower_pair: best.upper_pair }
    expect cast.kim.send(Server.proposals.propose(Seen.of(alone))) fails e
      and e.message == "A foursome takes two different pairs."
  })
}

test "of three overlapping candidates that are proposed at once, one goes ahead" with scenarios {
  play(() => {
    kim = three_pairs().kim
    proposals = candidates_of(kim).map(it => Server.proposals.propose(Seen.of(it)))
    simulate(only: [], () => {
      replies = tasks.map_index(3, i => kim.post_call(proposals[i]))
      expect replies.map(reply => reply.status()).sorted() == [200, 400, 400]
    })
  })
}
