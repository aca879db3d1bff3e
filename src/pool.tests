import test_tabs { css }
import server/scenarios { TestClient, becomes_true }
import ../share/seats { Four }
import ./main { play }
import ./helpers/casts { Cast, three_pairs }
import ./helpers/steps { candidates_of, introduction_of, listed, paired }
import ./helpers/users { signed_in }

test "candidates are ranked by their largest gap" with scenarios {
  play(() => {
    kim = three_pairs().kim
    expect listed(kim) == ["Ann-Di Bo-Cy 2", "Cy-Ed Di-Flo 7", "Ann-Ed Bo-Flo 9"]
    expect candidates_of(kim)[0].gaps == Four { a: 1, b: 2, c: 2, d: 1 }
    waiting = kim.send(Server.pool.overview(none, 1)).waiting
    expect waiting.map(it => it.closest_gap else -1) == [2, 2, 7]

    for_ed = kim.send(Server.pool.overview(waiting[2].id, 1))
    expect for_ed.candidates.map(it => it.rank) == [2, 3] and for_ed.candidate_count == 2
  })
}

test "the pages follow on, and one that's out of range gives the nearest" with scenarios {
  play(() => {
    for n in 0..5 { _ = paired("a{n}", 20 + n, "b{n}", 30) }
    kim = signed_in("admin")
    expect ranks_on(kim, each(Int.min_value(), 1)) == [1, 2, 3, 4, 5, 6]
    expect ranks_on(kim, each(2, Int.max_value())) == [7, 8, 9, 10]
  })
}

fn ranks_on(kim: TestClient, page: Int) -> List<Int> {
  kim.send(Server.pool.overview(none, page)).candidates.map(it => it.rank)
}

// ## Through the page

test "the matching screen draws each candidate's people, ages and gaps" with scenarios, test_tabs {
  play(() => {
    tab = three_pairs().kim.open_tab("/")
    expect tab.address() == "/matching" and tab.is_visible("3 candidates")
    expect tab.texts(css(".rank")) == ["#1", "#2", "#3"]
    expect tab.texts(css(".cards h3"))
      == ["Largest gap: 2 years", "Largest gap: 7 years", "Largest gap: 9 years"]

    // Each person is drawn above the one who replaces them.
    best = ".cards > li:first-child"
    expect tab.texts(css("{best} .name")) == ["Ann", "Bo", "Cy", "Di"]
    expect tab.texts(css("{best} .age")) == ["20", "40", "22", "41"]
    expect tab.texts(css("{best} .gap")) == ["2 years apart", "1 year apart"]
    expect tab.texts(css("{best} .meetings")) == ["Ann meets Di, and Bo meets Cy."]
  })
}

test "waiting pairs are drawn on one scale, and each leads to its candidates"
    with scenarios, test_tabs {
  play(() => {
    tab = three_pairs().kim.open_tab("/matching")
    expect tab.texts(css(".names")) == ["Ann and Bo", "Cy and Di", "Ed and Flo"]
    expect tab.texts(css(".younger")) == ["20", "22", "29"]
    expect tab.texts(css(".older")) == ["40", "41", "46"]
    expect tab.texts(css(".closest"))
      == ["Best gap: 2 years", "Best gap: 2 years", "Best gap: 7 years"]

    // The scale runs from 20 to 46, so 22 is 7% of the way along it, and 41 is 80%.
    expect tab.attribute(css(".waiting li:nth-child(2) .span"), "style") == "left: 7%; right: 20%;"

    tab.click(css(".names", text: "Ed and Flo"))
    expect tab.is_visible("2 candidates for Ed and Flo") and tab.texts(css(".rank")) == ["#2", "#3"]
    tab.click("Show all")
    expect tab.is_visible("3 candidates")
  })
}

test "a coordinator proposes a candidate, and another's screen follows" with scenarios, test_tabs {
  play(() => {
    Cast { kim, ed, .. } = three_pairs()
    (tab, other) = (kim.open_tab("/matching"), kim.open_tab("/matching", browser: "other"))
    tab.click("Propose candidate 2")
    expect tab.has_text(css("dialog"), "Cy meets Ed, and Di meets Flo.")
    tab.click("Ask all four")
    expect tab.is_visible("Foursome 1 is proposed.")
    expect introduction_of(ed).stranger_name == "Cy"

    expect becomes_true(15s, () => other.is_visible("1 pair waiting"))
    expect other.is_visible("It takes two waiting pairs to make a candidate.")
    expect other.texts(css(".closest")) == ["No candidate yet"]
  })
}

test "the matching screen starts empty, and is refused to a volunteer" with scenarios, test_tabs {
  play(() => {
    tab = signed_in("admin").open_tab("/matching")
    expect tab.is_visible("0 candidates") and tab.is_visible("0 pairs waiting")
    (ann, _) = paired("Ann", 20, "Bo", 40)
    expect ann.open_tab("/matching").is_visible("Go to the start")
  })
}

test "the youngest pair is listed first, and the candidates come a page at a time"
    with scenarios, test_tabs {
  play(() => {
    for n in 0..5 { _ = paired("a{n}", 50, "b{n}", 30 - n) }
    tab = signed_in("admin").open_tab("/matching")
    expect tab.texts(css(".younger")) == ["26", "27", "28", "29", "30"]
    expect tab.is_visible("10 candidates") and tab.count(css(".rank")) == 6
    tab.click(css("button", text: "2"))
    expect tab.texts(css(".rank")) == ["#7", "#8", "#9", "#10"]
    expect tab.texts(css(".cards h3")) == [2, 3, 3, 4].map(gap => "Largest gap: {gap} years")
  })
}
