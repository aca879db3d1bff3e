import tasks
import test_tabs { css }
import server/scenarios { TestClient, becomes_true }
import ./main { play }
import ./helpers/steps { asking, friend_of, paired }
import ./helpers/users { enrolled, enrolled_at, joined }

fn first_asker(volunteer: TestClient) -> Text {
  copy volunteer.send(Server.friends.mine()).askers[0].id
}

test "a friend who joins later confirms, however their address was capitalized" with scenarios {
  play(() => {
    ann = enrolled("ann", 30)
    ann.send(asking("bO"))
    bo = enrolled("Bo", 31)
    expect friend_of(ann) is none and friend_of(bo) is none
    bo.send(Server.friends.confirm(first_asker(bo)))
    expect friend_of(ann) == "Bo" and friend_of(bo) == "ann"
  })
}

test "two friends whose addresses have an accent can pair up" with scenarios {
  play(() => { expect friend_of(paired("zoë", 30, "rené", 31).0) == "rené" })
}

test "whoever can join can be named, in either case and by either form of their domain"
    with scenarios {
  set_time_limit(1m)
  play(() => {
    ann = enrolled("ann", 30)
    var spellings: List<(Text, Text)> = [
      ("zoë@example.com", "ZOË@example.com"),
      ("Дима@пример.рф", "дима@пример.рф"),
      ("bo@müller.de", "bo@xn--mller-kva.de"),
      ("cy@xn--mller-kva.de", "Cy@Müller.de"),
      ("di@10.0.0.5", "DI@10.0.0.5"),
    ]
    for code in 33..127 {
      spellings.push(
        ("x{code}{Char(u8(code))}y@example.com", "X{code}{Char(u8(code))}Y@Example.com")
      )
    }

    var named_count = 0
    for (own, typed) in spellings {
      friend = enrolled_at(own) catch e {
        expect e.kind is :invalid
        continue
      }

      expect (typed, ann.post_call(Server.friends.ask(typed)).status()) == (typed, 200)
      expect friend.send(Server.friends.mine()).askers.map(it => it.name) == ["ann"]
      named_count += 1
    }

    // Those five, the letters and digits, a dot, and the 17 other marks that mail allows.
    expect named_count == 5 + 62 + 1 + 17
  })
}

test "only the friend who was named can confirm or decline" with scenarios {
  play(() => {
    (ann, bo, cy) = (enrolled("ann", 30), enrolled("bo", 31), enrolled("cy", 32))
    ann.send(asking("bo"))
    ann_id = first_asker(bo)
    for other in [ann, cy] {
      expect other.send(Server.friends.confirm(ann_id)) fails e and e.kind is :not_found
      expect other.send(Server.friends.decline(ann_id)) fails e and e.kind is :not_found
    }
  })
}

test "a request can't be confirmed once it's changed, stopped or declined" with scenarios {
  play(() => {
    (ann, bo) = (enrolled("ann", 30), enrolled("bo", 31))
    ann.send(asking("bo"))
    ann_id = first_asker(bo)
    match each(1, 2, 3) {
      1 => ann.send(asking("cy"))
      2 => ann.send(Server.friends.stop_asking())
      else => bo.send(Server.friends.decline(ann_id))
    }

    expect bo.send(Server.friends.confirm(ann_id)) fails e
      and e.message.contains("no longer asking")
  })
}

test "naming a friend takes an age, another's address, and no friend yet" with scenarios {
  play(() => {
    expect joined("di").send(asking("ann")) fails e and e.message == "Enter your age first."
    expect enrolled("cy", 32).send(asking("CY")) fails e and e.message.contains("your own address")
    (ann, _) = paired("ann", 30, "bo", 31)
    expect ann.send(asking("cy")) fails e and e.message.contains("already paired")
  })
}

test "a friend can't be named by what isn't an address" with scenarios {
  play(() => {
    typed = each("", "Bo", "bo@example", "bo @example.com", "b".repeat(9000) + "@example.com")
    expect enrolled("ann", 30).send(Server.friends.ask(typed)) fails e and e.field == "friend_email"
  })
}

test "when three name each other in a ring and all confirm at once, one pair is made"
    with scenarios {
  play(() => {
    ring = ["ann", "bo", "cy"].map(name => enrolled(name, 30))
    for i, name in ["bo", "cy", "ann"] { ring[i].send(asking(name)) }
    confirmations = ring.map(it => Server.friends.confirm(first_asker(it)))
    simulate(only: [], () => {
      replies = tasks.map_index(3, i => ring[i].post_call(confirmations[i]))
      expect replies.count(reply => reply.status() == 200) == 1
      expect replies.all(reply => reply.status() < 500)
      expect ring.count(it => friend_of(it) is not none) == 2
    })
  })
}

// ## Through the page

test "one friend names the other, who confirms, and both screens follow" with scenarios, test_tabs {
  play(() => {
    (ann, bo) = (enrolled("ann", 30).open_tab("/"), enrolled("bo", 31).open_tab("/"))
    ann.type("Your friend's email", "bo@example.com")
    ann.click("Ask them to confirm")
    expect ann.is_visible("Waiting for bo@example.com to confirm.")

    expect becomes_true(15s, () => bo.is_visible("ann@example.com"))
    bo.click("Yes, that's my friend")
    expect bo.is_visible("You and ann have confirmed each other.")
    expect becomes_true(15s, () => ann.is_visible("You and bo have confirmed each other."))
  })
}

test "someone who named the wrong person is told, and can try again" with scenarios, test_tabs {
  play(() => {
    (ann, bo) = (enrolled("ann", 30), enrolled("bo", 31))
    ann.send(asking("bo"))
    bo.open_tab("/").click("No, it isn't")
    expect bo.send(Server.friends.mine()).askers.is_empty()

    tab = ann.open_tab("/")
    expect tab.has_text(css(".alert"), "bo@example.com says that you didn't sign up together.")
    tab.type("Your friend's email", "cy@example.com")
    tab.click("Ask them to confirm")
    expect tab.is_visible("Waiting for cy@example.com to confirm.")
    tab.click("Use another address")
    expect tab.is_visible("Your friend's email") and tab.count(css(".alert")) == 0
  })
}
