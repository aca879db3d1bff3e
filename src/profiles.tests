import test_tabs { css, open_tab }
import server/scenarios { anonymous }
import ./main { play }
import ./helpers/users { enrolled, join_by_form, joined, signed_in }

test "a newcomer enters their name and age, and corrects them" with scenarios, test_tabs {
  play(() => {
    tab = open_tab("/")
    join_by_form(tab, "ann")
    expect tab.value("Full name") == "ann"
    tab.type("Full name", "Ann Lee")
    tab.type("Age in years", "18")
    tab.click("Continue")
    expect tab.texts(css(".details")) == ["Ann Lee, 18"]

    tab.click("Edit your details")
    tab.type("Age in years", "81")
    tab.click("Save")
    expect tab.texts(css(".details")) == ["Ann Lee, 81"]
  })
}

test "only adults can volunteer" with scenarios, test_tabs {
  play(() => {
    ann = joined("ann")
    tab = ann.open_tab("/")
    tab.type("Age in years", each("17", "121"))
    tab.click("Continue")
    expect tab.is_visible("The study is for adults. Enter an age from 18 to 120.")
    expect ann.send(Server.profiles.mine()) is none
  })
}

test "a name that nobody could recognize, since it has no letter to read, is refused"
    with scenarios {
  play(() => {
    // The first four are drawn as nothing: a soft hyphen, a direction mark and two kinds of filler.
    details = Details {
      name: each("\u{ad}", "\u{200e}", "\u{3164}", "\u{2800}", ".", "30"),
      age: 30,
    }

    expect joined("ann").send(Server.profiles.enroll(details)) fails e and e.kind is :invalid
    renaming = Server.profiles.update(Edit.of(Details { name: "bo", age: 30 }, details))
    expect enrolled("bo", 30).send(renaming) fails e and e.kind is :invalid
  })
}

test "both forms say why such a name is refused" with scenarios, test_tabs {
  play(() => {
    (tab, refusal) = (joined("ann").open_tab("/"), "Enter the name that people know you by.")
    tab.type("Full name", ".")
    tab.type("Age in years", "30")
    tab.click("Continue")
    expect tab.is_visible(refusal)
    tab.type("Full name", "李")
    tab.click("Continue")

    tab.click("Edit your details")
    tab.type("Full name", ".")
    tab.click("Save")
    expect tab.is_visible(refusal)
  })
}

test "a form that's out of date doesn't overwrite an age" with scenarios {
  play(() => {
    (ann, stale) = (enrolled("ann", 30), Details { name: "ann", age: 29 })
    expect ann.send(Server.profiles.enroll(stale)) fails e and e.message.contains("already")
    expect ann.send(Server.profiles.update(Edit.of(stale, stale))) fails e
      and e.code == "changed_elsewhere"
    expect ann.send(Server.profiles.mine())?.age == 30
  })
}

test "a visitor or a coordinator can't volunteer" with scenarios {
  play(() => {
    enrolling = Server.profiles.enroll(Details { name: "Kim", age: 40 })
    expect anonymous().send(enrolling) fails e and e.kind is :signed_out
    expect signed_in("admin").send(enrolling) fails e and e.message.contains("can't volunteer")
  })
}
