// Names that are written from right to left, or that hold a character which sets a direction.
import calls { Edit }
import test_tabs { css }
import server/scenarios { TestClient }
import ./account { signed_in }
import ./bookings { at, seen_now }
import ./friends { paired }
import ./main { play }
import ./pool { Cast }
import ./profiles { Details }
import ./proposals { propose_best }
import ./records { cells, warnings_in_sheet }
import ./schedule
import ./strangers { answering, say_unknown }

// Ann is 27, and has this name. She meets Cy, and Bo meets Di.
fn confirmed_with(name: Str) -> (TestClient, TestClient) {
  (ann, bo) = paired("Ann", 27, "Bo", 40)
  (cy, di) = paired("Cy", 41, "Di", 32)
  rename(ann, name)
  kim = signed_in("admin")
  _ = propose_best(kim)
  say_unknown([ann, bo, cy, di])
  kim.send(Server.proposals.confirm(1))
  bo.send(answering(bo, is_known: true))
  (kim, ann)
}

fn rename(volunteer: TestClient, name: Str) {
  was = volunteer.send(Server.profiles.mine()) else panic("they have an age")
  _ = volunteer.send(Server.profiles.update(Edit.of(was, Details { ..was, name })))
}

// U+2068 and U+2069 keep a right-to-left name from taking in the number or name that's next to it.
test "a name doesn't turn the age, the partner or the refusal that's beside it"
    with scenarios, test_tabs {
  play(() => {
    (name, shown) = each(
      ("Nia\u{202e}", "Nia"),
      ("שרה", "\u{2068}שרה\u{2069}"),
      ("محمد", "\u{2068}محمد\u{2069}"),
      ("علی\u{200c}رضا", "\u{2068}علی\u{200c}رضا\u{2069}"),
    )

    (kim, _) = confirmed_with(name)
    tab = kim.open_tab("/foursomes?tab=confirmed")
    expect cells(tab, 2).any(it => it.starts_with("{shown}, 27"))
    expect cells(tab, 3).has("{shown}, 27") and cells(tab, 4).has("{shown}, 27")
    expect warnings_in_sheet(kim)[1].0 == name.replace("\u{202e}", "")

    tab.click("Schedule")
    expect tab.texts(css(".names")) == [
      "{shown} and Bo (Knows their stranger)",
      "Cy and Di",
      "{shown} and Cy",
      "Bo (Knows their stranger) and Di",
    ]

    first = kim.send(Server.schedule.list()).entries[0].version
    kim.send(Server.bookings.book(calls.Seen.of(first), at("09:00")))
    kim.send(Server.bookings.book(seen_now(kim, "Cy-Di"), at("10:00")))
    expect kim.send(Server.bookings.book(seen_now(kim, "Cy-Di"), at("09:30"))) fails e
      and e.message
        == "That would overlap {shown} and Bo's conversation (2027-03-08 09:00), in foursome 1."
  })
}
