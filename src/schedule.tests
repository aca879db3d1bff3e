import test_tabs { BrowserTab, css }
import server/scenarios { becomes_true, checkpoint, wait }
import ./main { play }
import ./people
import ./helpers/agenda { booking, scheduled, set_clock }
import ./helpers/casts { Cast, confirm_another, fully_booked, one_confirmed }
import ./helpers/mail { mail_since }
import ./helpers/steps { answering }
import ./helpers/users { id_of, signed_in, tab_in_london }

fn outline(tab: BrowserTab) -> Text { tab.texts(css("section h2, h3, .clock, .names")).join("; ") }

fn enter_start(tab: BrowserTab, button: Str, clock: Str) {
  tab.click(button)
  tab.type("Day", "2027-03-08")
  tab.type("Start", clock)
}

test "an empty Schedule says so" with scenarios, test_tabs {
  play(() => {
    tab = signed_in("admin").open_tab("/schedule")
    expect tab.texts(css("section p")) == ["There are none.", "There are none."]
    tab.click("Done (0)")
    expect tab.is_visible("No conversation is done yet.")
  })
}

test "from London, a start is entered and shown in New York time, and a refusal says why"
    with scenarios, test_tabs {
  play(() => {
    (_, tab, since) = (one_confirmed(), tab_in_london("lee"), checkpoint())
    tab.click("Schedule")
    enter_start(tab, "Book Ann and Bo", "09:00")
    explained = "A conversation lasts 60 minutes, and starts are in America/New York time."
    expect ["hgroup", "dialog"].all(it => tab.has_text(css(it), explained))
    tab.click("Book it")
    expect mail_since(since).map(it => it.lines[0].contains("09:00 (America/New York time)"))
      == [true, true]

    enter_start(tab, "Book Cy and Di", "09:59")
    tab.click("Book it")
    expect tab.has_text(css("dialog"), "That would overlap Ann and Bo's conversation")
    tab.type("Start", "08:00")
    tab.click("Book it")
    expect outline(tab)
      == "Coming; Monday, March 8, 2027; 08:00; Cy and Di; 09:00; Ann and Bo; Still to book; Foursome 1: Friend first; Ann and Cy; Bo and Di"
  })
}

test "what has started comes first, then each day, then each foursome, with warnings by the names"
    with scenarios, test_tabs {
  play(() => {
    (Cast { ann, .. }, lee) = fully_booked()
    for number in 2..=3 { confirm_another(lee, number) }
    lee.send(booking(lee, "Ann-Cy", "2027-03-09 08:00"))
    lee.send(booking(lee, "A2-C2", "23:30"))
    ann.send(answering(ann, is_known: true))
    lee.send(Server.people.set_disabled(id_of(lee, "Di"), true))
    set_clock("09:59")
    tab = lee.open_tab("/schedule")
    expect not tab.is_visible("Mark done: Cy and Di")
    expect becomes_true(70s, () => tab.is_visible("Mark done: Cy and Di"))
    expect outline(tab)
      == [
        "Started, and not marked done; Monday, March 8, 2027",
        "09:00; Ann (Knows their stranger) and Bo; 10:00; Cy and Di (Disabled)",
        "Coming; Monday, March 8, 2027; 13:00; Bo and Di (Disabled); 23:30; A2 and C2",
        "Tuesday, March 9, 2027; 08:00; Ann (Knows their stranger) and Cy",
        "Still to book; Foursome 2: Stranger first; B2 and D2; A2 and B2; C2 and D2",
        "Foursome 3: Friend first; A3 and B3; C3 and D3; A3 and C3; B3 and D3",
      ].join("; ")
  })
}

test "marking done and canceling each ask first, and what's done has its own tab"
    with scenarios, test_tabs {
  play(() => {
    (_, lee) = fully_booked()
    set_clock("10:20")
    tab = lee.open_tab("/schedule")
    tab.click("Mark done: Ann and Bo")
    expect tab.has_text(css("dialog"), "This is final.")
    tab.click("Not yet")
    tab.click("Cancel Bo and Di")
    expect not tab.has_text(css("dialog"), "also cancels")
    tab.click("Keep it")
    expect tab.count(css(".clock")) == 4

    tab.click("Mark done: Ann and Bo")
    tab.click("It's done")
    tab.click("Cancel Cy and Di")
    expect tab.has_text(
      css("dialog"),
      "also cancels the foursome's two conversations between strangers",
    )
    tab.click("Cancel it")
    expect outline(tab)
      == "Coming; Still to book; Foursome 1: Friend first; Cy and Di; Ann and Cy; Bo and Di"
    tab.click("Done (1)")
    expect tab.texts(css("tbody tr > *")) == ["2027-03-08 09:00", "Ann and Bo", "friends", "1"]
  })
}

test "a dialog can't move or cancel a conversation that has moved since it opened"
    with scenarios, test_tabs {
  play(() => {
    ((Cast { kim, .. }, lee), verb) = (fully_booked(), each("Move", "Cancel"))
    now = each("08:00", "13:10")
    set_clock(now)
    tab = lee.open_tab("/schedule")
    tab.click("{verb} Bo and Di")
    if verb == "Move" {
      expect tab.value("Day") == "2027-03-08" and tab.value("Start") == "13:00"
      tab.type("Start", "15:00")
    }

    kim.send(booking(kim, "Bo-Di", "13:30"))
    wait(15s)

    // A row that moves to another part takes its question with it.
    if verb == "Cancel" and now == "13:10" {
      expect not tab.is_visible("Cancel it")
    } else {
      tab.click("{verb} it")
    }

    expect scheduled(lee)[3] == "Bo-Di 13:30 coming"
    expect tab.screen().contains("changed")
  })
}
