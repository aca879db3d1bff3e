import calls { Edit }
import tasks
import server/scenarios { TestClient, kill, start }
import ./foursome { all_unknown, no_answers }
import ./main { play }
import ./profiles { Details }
import ./strangers
import ./helpers/casts { Cast, proposed, ready, three_pairs }
import ./helpers/steps {
  answering, candidates_of, introduction_of, listed, propose_best, say_unknown,
}

test "a proposal holds both its pairs, and their details" with scenarios {
  play(() => {
    cast = three_pairs()
    earlier = candidates_of(cast.kim)
    expect propose_best(cast.kim) == 1
    expect listed(cast.kim).is_empty()
    expect cast.kim.send(Server.proposals.propose(Seen.of(earlier[each(0..3)]))) fails e
      and e.message == "One of those pairs is already in a foursome."

    older = Edit.of(Details { name: "Di", age: 41 }, Details { name: "Di", age: 60 })
    expect cast.di.send(Server.profiles.update(older)) fails e
      and e.message.contains("can't change")
  })
}

test "a candidate isn't proposed if an age has changed since it was shown" with scenarios {
  play(() => {
    cast = three_pairs()
    seen = Seen.of(candidates_of(cast.kim)[0])
    older = Edit.of(Details { name: "Di", age: 41 }, Details { name: "Di", age: 60 })
    _ = cast.di.send(Server.profiles.update(older))
    expect cast.kim.send(Server.proposals.propose(seen)) fails e and e.code == "changed_elsewhere"
  })
}

test "a volunteer can't propose, and nobody can cross a pair with itself" with scenarios {
  play(() => {
    cast = three_pairs()
    best = copy candidates_of(cast.kim)[0]
    expect cast.ann.send(Server.proposals.propose(Seen.of(best))) fails e and e.kind is :forbidden
    alone = Crossing { ..best, lower_pair: best.upper_pair }
    expect cast.kim.send(Server.proposals.propose(Seen.of(alone))) fails e
      and e.message == "A foursome takes two different pairs."
  })
}

test "of three overlapping candidates that are proposed at once, one goes ahead" with scenarios {
  play(() => {
    kim = three_pairs().kim
    proposals = candidates_of(kim).map(it => Server.proposals.propose(Seen.of(it)))
    simulate(only: [], () => {
      replies = tasks.map_index(3, i => kim.post_call(proposals[i]))
      expect replies.map(reply => reply.status()).sorted() == [200, 400, 400]
    })
  })
}

// ## Confirming and calling off

test "a foursome is confirmed only once the last of the four has answered" with scenarios {
  play(() => {
    Cast { kim, ann, bo, cy, di, .. } = proposed()
    var others: List<TestClient> = [ann, bo, cy, di]
    last = others.remove(each(0..4))
    say_unknown(others)
    expect kim.send(Server.proposals.confirm(1)) fails e and e.message.contains("All four have to")

    say_unknown([last])
    expect last.send(Server.proposals.confirm(1)) fails e and e.kind is :forbidden
    expect last.send(Server.strangers.mine()) is :answered(_)
    kim.send(Server.proposals.confirm(1))
    expect last.send(Server.strangers.mine()) is :confirmed(_)
  })
}

test "a confirmed foursome is no longer a proposal, even after a restart" with scenarios {
  play(() => {
    Cast { kim, ann, .. } = ready()
    kim.send(Server.proposals.confirm(1))
    kill()
    start([])
    calling_off = Server.proposals.call_off(Seen.of(Progress { number: 1, answers: all_unknown }))
    expect kim.send(calling_off) fails e and e.message.contains("already been confirmed")
    expect kim.send(Server.proposals.confirm(1)) fails e and e.message.contains("already been")
    expect ann.send(answering(ann, is_known: false)) fails e and e.message.contains("already been")
    expect listed(kim).is_empty()
  })
}

test "calling off frees both pairs, but not if an answer has just come" with scenarios {
  play(() => {
    Cast { kim, ann, .. } = proposed()
    say_unknown([ann])
    stale = Progress { number: 1, answers: no_answers }
    expect kim.send(Server.proposals.call_off(Seen.of(stale))) fails e
      and e.code == "changed_elsewhere"

    current = Progress { number: 1, answers: no_answers.replacing(:a, :unknown) }
    kim.send(Server.proposals.call_off(Seen.of(current)))
    expect listed(kim).size == 3
    expect kim.send(Server.proposals.confirm(1)) fails e and e.message.contains("called off")

    _ = propose_best(kim)
    expect ann.send(Server.strangers.mine()) is :asked(_)
  })
}

test "if someone recognizes their stranger as it's confirmed, it's called off or the coordinators are told"
    with scenarios {
  play(() => {
    Cast { kim, ann, bo, .. } = ready()
    racers = [(kim, Server.proposals.confirm(1)), (ann, answering(ann, is_known: true))]
    simulate(only: [], () => {
      statuses = tasks.map_index(2, i => racers[i].0.post_call(racers[i].1).status())
      match bo.send(Server.strangers.mine()) {
        :confirmed(_) =>
          expect statuses == [200, 200] and ann.send(Server.strangers.mine()) is :recognized(_)
        outcome => expect outcome is :fell_through and statuses == [400, 200]
      }
    })
  })
}

test "a proposal is made once, even if the server crashes or its disk fails" with scenarios {
  play(() => {
    Cast { kim, ann, .. } = three_pairs()
    proposing = Server.proposals.propose(Seen.of(candidates_of(kim)[0]))
    same_call = kim.with_header("idempotency-key", "first-proposal")
    _ = simulate(() => same_call.post_call(proposing))
    expect same_call.send(proposing) == 1
    expect introduction_of(ann).number == 1
  })
}
