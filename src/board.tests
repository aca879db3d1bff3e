import test_tabs { css }
import server/scenarios { becomes_true }
import ./main { play }
import ./strangers
import ./helpers/casts { Cast, proposed, ready }
import ./helpers/steps { answering, paired, propose_best, say_unknown }

test "a coordinator watches the answers come in, and confirms" with scenarios, test_tabs {
  play(() => {
    Cast { kim, ann, bo, cy, di, .. } = proposed()
    say_unknown([cy])
    tab = kim.open_tab("/foursomes")
    expect tab.texts(css(".name")) == ["Ann", "Bo", "Cy", "Di"]
    expect tab.texts(css(".answer"))
      == ["No answer yet", "No answer yet", "Says unknown", "No answer yet"]
    expect tab.is_visible("1 of 4 answered") and not tab.is_visible("Confirm foursome 1")
    expect tab.count(css("nav .badge")) == 0

    say_unknown([ann, bo, di])
    expect becomes_true(15s, () => tab.is_visible("Ready to confirm"))
    expect tab.texts(css("nav .badge")) == ["1"]
    tab.click("Confirm foursome 1")
    tab.click(css("dialog button", text: "Confirm"))
    expect tab.is_visible("Foursome 1 is confirmed.") and tab.count(css(".cards > li")) == 0
    expect ann.send(Server.strangers.mine()) is :confirmed(_)
  })
}

test "a foursome that's ready is listed above an older one that isn't" with scenarios, test_tabs {
  play(() => {
    Cast { kim, ed, flo, .. } = proposed()
    (gus, hal) = paired("Gus", 30, "Hal", 50)
    _ = propose_best(kim)
    say_unknown([ed, flo, gus, hal])
    tab = kim.open_tab("/foursomes")
    expect tab.texts(css(".cards h3")) == ["Foursome 2", "Foursome 1"]
    expect tab.has_text(css(".cards > li:first-child"), "Largest gap: 4 years.")
  })
}

test "a coordinator whose Confirm arrives too late is told why" with scenarios, test_tabs {
  play(() => {
    Cast { kim, di, .. } = ready()
    tab = kim.open_tab("/foursomes")
    tab.click("Confirm foursome 1")
    tab.set_network(:late_request(2s))
    tab.click(css("dialog button", text: "Confirm"))
    di.send(answering(di, is_known: true))
    expect becomes_true(10s, () => tab.has_text(css("body"), "This foursome has been called off."))
    expect di.send(Server.strangers.mine()) is :fell_through
  })
}

test "calling off asks first" with scenarios, test_tabs {
  play(() => {
    Cast { kim, ann, .. } = proposed()
    tab = kim.open_tab("/foursomes")
    tab.click("Call off foursome 1")
    tab.click("Keep it")
    expect ann.send(Server.strangers.mine()) is :asked(_)
    tab.click("Call off foursome 1")
    tab.click("Call it off")
    expect ann.send(Server.strangers.mine()) is :fell_through
  })
}
