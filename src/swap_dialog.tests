// Swapping two conversations from the Schedule.
import test_tabs { BrowserTab, css }
import server/scenarios { wait }
import ./main { play }
import ./people
import ./proposals
import ./helpers/agenda { booking, canceling, scheduled, set_clock }
import ./helpers/casts { Cast, as_booked, as_swapped, one_confirmed, two_booked }
import ./helpers/users { id_of, tab_in_london }

fn pick(tab: BrowserTab, names: Str) { tab.click(css("[role=option] .names", text: names)) }
fn offered(tab: BrowserTab) -> List<Text> { tab.texts(css("[role=option] .names")) }
fn new_starts(tab: BrowserTab) -> List<Text> { tab.texts(css(".new-starts :is(.names, .start)")) }

const cy_with_ed: List<Text> = [
  "Cy and Di",
  "Moves to Monday, March 8, 2027 at 11:00",
  "Ed and Gus",
  "Moves to Monday, March 8, 2027 at 10:00",
]

test "the other coming conversations are offered in order, and both new starts are shown first"
    with scenarios, test_tabs {
  play(() => {
    (_, lee) = two_booked()
    tab = lee.open_tab("/schedule")
    tab.click("Swap Cy and Di")
    expect tab.texts(css("[role=option] :is(.start, .whose)")) == [
      "Monday, March 8, 2027 at 09:00", "Ann and Bo, in foursome 1",
      "Monday, March 8, 2027 at 11:00", "Ed and Gus, in foursome 2",
      "Monday, March 8, 2027 at 12:00", "Flo and Hal, in foursome 2",
      "Monday, March 8, 2027 at 14:00", "Ann and Cy, in foursome 1",
      "Monday, March 8, 2027 at 15:00", "Bo and Di, in foursome 1",
      "Monday, March 15, 2027 at 09:00", "Ed and Flo, in foursome 2",
    ]

    pick(tab, "Ed and Gus")
    expect new_starts(tab) == cy_with_ed and scheduled(lee) == as_booked
    tab.click("Swap them")
    expect not tab.is_visible("Swap them") and scheduled(lee) == as_swapped
    expect tab.texts(css(".names"))[..4] == ["Ann and Bo", "Ed and Gus", "Cy and Di", "Flo and Hal"]
  })
}

test "from a phone in London, a swap across a clock change goes by New York time"
    with scenarios, test_tabs {
  play(() => {
    (_, tab) = (two_booked(), tab_in_london("lee"))
    tab.resize(360, 700)
    tab.click("Schedule")
    tab.click("Swap Bo and Di")
    tab.type("Swap with", "march 15")
    expect offered(tab) == ["Ed and Flo"]
    tab.press("enter")
    expect tab.is_focused("Pick another")  // so that a second Enter doesn't accept it unseen
    expect new_starts(tab) == [
      "Bo and Di",
      "Moves to Monday, March 15, 2027 at 09:00",
      "Ed and Flo",
      "Moves to Monday, March 8, 2027 at 15:00",
    ]

    expect tab.has_text(css("dialog"), "America/New York time")
    tab.click("Swap them")
    expect tab.texts(css("h3, .clock, .names"))
      .join("; ")
      .contains("15:00; Ed and Flo; Monday, March 15, 2027; 09:00; Bo and Di")
  })
}

test "the dialog says so if there's nothing to pick" with scenarios, test_tabs {
  play(() => {
    (_, lee) = one_confirmed()
    lee.send(booking(lee, "Ann-Bo", "09:00"))
    tab = lee.open_tab("/schedule")
    tab.click("Swap Ann and Bo")
    expect tab.is_visible("There's no other coming conversation to swap it with.")
    expect not tab.is_visible("Swap them")
  })
}

test "a second coordinator's dialog doesn't undo the same swap, and a fresh one can"
    with scenarios, test_tabs {
  play(() => {
    (Cast { kim, .. }, lee) = two_booked()
    (lees, kims) = (lee.open_tab("/schedule"), kim.open_tab("/schedule"))
    for tab in [lees, kims] {
      tab.click("Swap Ann and Bo")
      pick(tab, "Cy and Di")
    }

    lees.click("Swap them")
    wait(15s)
    for _ in 0..2 {
      kims.click("Swap them")
      expect kims.has_text(
        css("dialog"),
        "Ann and Bo's conversation (2027-03-08 10:00) has changed",
      )
      expect scheduled(lee)[..2] == ["Cy-Di 09:00 coming", "Ann-Bo 10:00 coming"]
    }

    kims.click("Close")
    kims.click("Swap Ann and Bo")
    pick(kims, "Cy and Di")
    kims.click("Swap them")
    expect scheduled(lee) == as_booked
  })
}

test "a swap that's ready is refused once either has changed, though the screen has caught up"
    with scenarios, test_tabs {
  play(() => {
    (Cast { kim, .. }, lee) = two_booked()
    tab = lee.open_tab("/schedule")
    tab.click("Swap Cy and Di")
    pick(tab, "Ed and Gus")
    (change, why) = match each(0..4) {
      0 => (
        booking(kim, "Ed-Gus", "13:00"),
        "Ed and Gus's conversation (2027-03-08 13:00) has changed",
      )
      1 => (
        booking(kim, "Cy-Di", "08:00"),
        "Cy and Di's conversation (2027-03-08 08:00) has changed",
      )
      2 => (Server.proposals.call_off_confirmed(2), "Foursome 2 has been called off.")
      else => (Server.people.set_disabled(id_of(kim, "Gus"), true), "Gus is disabled")
    }

    kim.send(change)
    wait(15s)
    expect new_starts(tab) == cy_with_ed
    before = scheduled(lee)
    tab.click("Swap them")
    expect tab.has_text(css("dialog"), why) and scheduled(lee) == before
  })
}

test "after a refusal, the one that has moved can be picked again" with scenarios, test_tabs {
  play(() => {
    (Cast { kim, .. }, lee) = two_booked()
    tab = lee.open_tab("/schedule")
    tab.click("Swap Cy and Di")
    pick(tab, "Ed and Gus")
    kim.send(booking(kim, "Ed-Gus", "13:00"))
    tab.click("Swap them")
    expect tab.has_text(css("dialog"), "has changed")
    tab.click("Pick another")
    pick(tab, "Ed and Gus")
    expect new_starts(tab)[1] == "Moves to Monday, March 8, 2027 at 13:00"
    expect not tab.has_text(css("dialog"), "has changed")
    tab.click("Swap them")
    expect scheduled(lee)[1..4]
      == ["Ed-Gus 10:00 coming", "Flo-Hal 12:00 coming", "Cy-Di 13:00 coming"]
  })
}

test "what has started or isn't booked can't be swapped, has no button and isn't offered"
    with scenarios, test_tabs {
  play(() => {
    (_, lee) = two_booked()
    set_clock("08:59")
    tab = lee.open_tab("/schedule")
    tab.click("Swap Ann and Bo")
    pick(tab, "Cy and Di")
    set_clock("09:00")
    tab.click("Swap them")
    expect tab.has_text(css("dialog"), "Ann and Bo's conversation (2027-03-08 09:00) has begun.")
    tab.click("Close")
    expect not tab.is_visible("Swap Ann and Bo") and not tab.is_visible("Swap Gus and Hal")
    tab.click("Swap Cy and Di")
    expect offered(tab) == ["Ed and Gus", "Flo and Hal", "Ann and Cy", "Bo and Di", "Ed and Flo"]
  })
}

// ## A search isn't unsaved work

fn has_warning(tab: BrowserTab) -> Bool { tab.screen().contains("may not have been saved") }

test "on a small phone, a search and a tap bring no warning, before the swap or after"
    with scenarios, test_tabs {
  play(() => {
    (_, lee) = two_booked()
    tab = lee.open_tab("/schedule")
    tab.resize(360, 640)
    tab.click("Swap Cy and Di")
    tab.type("Swap with", "Gus")
    tab.tap(css("[role=option] .names", text: "Ed and Gus"))
    expect new_starts(tab) == cy_with_ed and not has_warning(tab)
    button = tab.bounding_box("Swap them")
    expect button.y + button.height <= 640.0
    tab.tap("Swap them")
    expect scheduled(lee) == as_swapped and not has_warning(tab)
  })
}

test "however a search ends, there's no warning, and the next starts empty"
    with scenarios, test_tabs {
  set_time_limit(2m)
  play(() => {
    (Cast { kim, .. }, lee) = two_booked()
    tab = lee.open_tab("/foursomes")
    tab.click("Schedule")
    tab.click("Swap Cy and Di")
    tab.type("Swap with", "Gus")
    match each(0..8) {
      0 => pick(tab, "Ed and Gus")
      1 => tab.press("enter")
      2 => tab.click("Close")
      3 => tab.press("escape")
      4 => tab.reload()
      5 => {
        tab.back()
        tab.forward()
      }
      6 => {
        pick(tab, "Ed and Gus")
        tab.click("Pick another")
        expect offered(tab).size == 6
      }
      else => {
        // Nothing is left to pick, so the search goes.
        kim.send(Server.proposals.call_off_confirmed(2))
        kim.send(canceling(kim, "Ann-Bo"))
      }
    }

    wait(15s)
    expect not has_warning(tab)
    if tab.is_visible("Close") { tab.click("Close") }
    tab.click("Swap Cy and Di")
    expect not has_warning(tab)
    if tab.is_visible("Swap with") { expect tab.value("Swap with") == "" }
  })
}

test "in Chromium, a search says if nothing matches, and one Escape closes its dialog"
    with scenarios, test_tabs {
  play(() => {
    tab = two_booked().1.open_tab("/schedule")
    tab.resize(360, 640)
    tab.tap("Swap Cy and Di")
    tab.type("Swap with", "Gus")
    tab.type("Swap with", "Zed")
    expect tab.is_visible("No matches")
    tab.press("escape")
    expect tab.count(css("dialog")) == 0 and not has_warning(tab)
  })
}

test "a table's search brings no warning either" with scenarios, test_tabs {
  play(() => {
    (address, leaving) = each(
      ("/foursomes?tab=confirmed", "Proposed (0)"),
      ("/foursomes?tab=confirmed", "Schedule"),
      ("/people", "Schedule"),
    )

    tab = one_confirmed().1.open_tab(address)
    tab.type(css("input[type=search]"), "Ann")
    tab.click(leaving)
    wait(15s)
    expect not has_warning(tab)
  })
}
