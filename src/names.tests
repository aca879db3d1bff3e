// Names that are written from right to left, or that hold a character which sets a direction.
import calls { Edit, Seen }
import random
import test_tabs { BrowserTab, css }
import unicode
import server/scenarios { TestClient }
import ../share/names
import ./bookings
import ./main { play }
import ./pausing
import ./people
import ./profiles { Details }
import ./proposals
import ./schedule
import ./helpers/agenda { at, refused, seen_now, set_clock }
import ./helpers/casts { Cast, three_pairs }
import ./helpers/steps { answering, asking, pair_id_of, paired, propose_best, say_unknown }
import ./helpers/tables { cells, warnings_in_sheet }
import ./helpers/users { enrolled, id_of, signed_in }

// Ann is 27, and has this name. She meets Cy, and Bo meets Di.
fn confirmed_with(name: Str) -> (TestClient, TestClient) {
  (ann, bo) = paired("Ann", 27, "Bo", 40)
  (cy, di) = paired("Cy", 41, "Di", 32)
  rename(ann, name)
  kim = signed_in("admin")
  _ = propose_best(kim)
  say_unknown([ann, bo, cy, di])
  kim.send(Server.proposals.confirm(1))
  bo.send(answering(bo, is_known: true))
  (kim, ann)
}

fn rename(volunteer: TestClient, name: Str) {
  was = volunteer.send(Server.profiles.mine()) else panic("they have an age")
  _ = volunteer.send(Server.profiles.update(Edit.of(was, Details { ..was, name })))
}

// U+2068 and U+2069 keep a right-to-left name from taking in the number or name that's next to it.
test "a name doesn't turn the age, the partner or the refusal that's beside it"
    with scenarios, test_tabs {
  play(() => {
    (name, shown) = each(
      ("Nia\u{202e}", "Nia"),
      ("שרה", "\u{2068}שרה\u{2069}"),
      ("محمد", "\u{2068}محمد\u{2069}"),
      ("علی\u{200c}رضا", "\u{2068}علی\u{200c}رضا\u{2069}"),
    )

    (kim, _) = confirmed_with(name)
    tab = kim.open_tab("/foursomes?tab=confirmed")
    expect cells(tab, 2).any(it => it.starts_with("{shown}, 27"))
    expect cells(tab, 3).has("{shown}, 27") and cells(tab, 4).has("{shown}, 27")
    expect warnings_in_sheet(kim)[1].0 == name.replace("\u{202e}", "")

    tab.click("Schedule")
    expect tab.texts(css(".names")) == [
      "{shown} and Bo (Knows their stranger)",
      "Cy and Di",
      "{shown} and Cy",
      "Bo (Knows their stranger) and Di",
    ]

    first = kim.send(Server.schedule.list()).entries[0].version
    kim.send(Server.bookings.book(Seen.of(first), at("09:00")))
    kim.send(Server.bookings.book(seen_now(kim, "Cy-Di"), at("10:00")))
    expect kim.send(Server.bookings.book(seen_now(kim, "Cy-Di"), at("09:30"))) fails e
      and e.message
        == "That would overlap {shown} and Bo's conversation (2027-03-08 09:00), in foursome 1."
  })
}

test "the spreadsheet has no mark of direction around a right-to-left name" with scenarios {
  play(() => {
    (kim, _) = confirmed_with("שרה")
    rows = kim.get("/foursomes.csv").body.lines().map(it => it.split(',').map(cell => Text(cell)))
    expect [rows[0][1], rows[0][4], rows[0][6]] == ["Volunteer", "Friend", "Stranger"]
    expect [rows[1][1], rows[2][4], rows[3][6]].all(it => it == `"שרה"`)
  })
}

// ## Every screen

const turning: List<Text> = [
  "\u{202a}",
  "\u{202b}",
  "\u{202c}",
  "\u{202d}",
  "\u{202e}",
  "\u{2066}",
  "\u{2067}",
  "\u{2068}",
  "\u{2069}",
]

// Hebrew and Arabic letters, an Arabic digit, the two right-to-left marks and an Adlam letter.
const right_to_left: List<Text> = ["ש", "م", "٣", "\u{200f}", "\u{61c}", "\u{1e900}"]

// Each of these ends a paragraph, and any isolate with it.
const breaking: List<Text> = ["\u{2029}", "\u{85}", "\u{1c}"]

// By Unicode's rules, a line reads from left to right if nothing sets a direction, and all that's
// right-to-left is inside isolates.
fn reads_left_to_right(line: Str) -> Bool {
  var is_inside = false
  for letter in line.chars {
    it: Text = "{letter}"
    if it == if is_inside { "\u{2069}" } else { "\u{2068}" } {
      is_inside = not is_inside
    } else if turning.has(it)
        or (if is_inside { breaking.has(it) } else { right_to_left.has(it) }) {
      return false
    }
  }

  not is_inside
}

// Each starts with a letter that can be read, so that its avatar has a Latin initial.
fn draw_name(edit rng: random.Rng, first: Str) -> Text {
  parts = turning + right_to_left + breaking
  drawn = List.filled_by(4, _ => copy parts[rng.below(parts.size)])
  "{first}{drawn.join("")}{right_to_left[rng.below(right_to_left.size)]}"
}

fn check_screen(tab: BrowserTab) {
  drawn = tab.texts(css(".shell, dialog"))
  expect drawn.any(it => not it.is_ascii())
    and drawn.filter(it => not reads_left_to_right(it)) == []
}

fn check_dialog(tab: BrowserTab, button: Str) {
  tab.click(button)
  expect tab.count(css("dialog")) == 1
  check_screen(tab)
  tab.press("escape")
}

test "whatever their names, every screen, dialog and refusal reads from left to right"
    with scenarios, test_tabs {
  set_time_limit(2m)
  play(() => {
    var rng = random.new(u64(each(0..4)))
    Cast { kim, ann, bo, cy, di, ed, flo } = three_pairs()
    (gus, hal) = (enrolled("Gus", 30), enrolled("Hal", 30))
    for n, it in [ann, bo, cy, di, ed, flo, gus] { rename(it, draw_name(edit rng, "N{n}")) }
    gus.send(asking("Hal"))
    check_screen(hal.open_tab("/"))
    (office, home) = (kim.open_tab("/matching"), ann.open_tab("/"))
    check_dialog(office, "Propose candidate 1")
    office.click(css(".waiting li:first-child a"))
    check_screen(office)
    check_dialog(home, "End your pair")

    // Ann knows the first stranger who is proposed.
    _ = propose_best(kim)
    home.reload()
    check_dialog(home, "Yes, I know them")
    ann.send(answering(ann, is_known: true))
    kim.send(Server.pausing.set_any(pair_id_of(cy), true))
    office.visit("/matching")
    check_screen(office)

    number = propose_best(kim)
    say_unknown([ann, bo, ed, flo])
    office.visit("/foursomes")
    check_dialog(office, "Confirm foursome {number}")
    kim.send(Server.proposals.confirm(number))
    bo.send(answering(bo, is_known: true))
    for it in [ann, bo] { check_screen(it.open_tab("/")) }
    for address in ["/foursomes?tab=confirmed", "/foursomes?tab=called_off", "/people"] {
      office.visit(address)
      check_screen(office)
    }

    office.click("Change Ann@example.com")
    check_dialog(office, "Disable")
    check_schedule(kim, office, number)
  })
}

fn check_schedule(kim: TestClient, office: BrowserTab, number: Int) {
  for n, entry in kim.send(Server.schedule.list()).entries {
    kim.send(Server.bookings.book(Seen.of(entry.version), at("1{n}:00")))
  }

  office.visit("/schedule")
  for verb in ["Move", "Swap", "Cancel"] {
    check_dialog(office, css(".conversation:first-child button", text: verb))
  }

  [first, second, third, ..] = kim.send(Server.schedule.list()).entries
      .map(it => Seen.of(it.version))
    else panic("there are four")
  kim.send(Server.people.set_disabled(id_of(kim, "Bo"), true))
  for call in [
    Server.bookings.book(first, at("08:00")),
    Server.bookings.book(second, at("10:30")),
    Server.bookings.swap(second, third),
  ] {
    expect reads_left_to_right(refused(kim, call))
  }

  set_clock("10:30")
  expect reads_left_to_right(refused(kim, Server.proposals.call_off_confirmed(number)))
  office.reload()
  check_dialog(office, css("button", text: "Mark done"))
  kim.send(Server.bookings.mark_done(first))
  office.visit("/schedule?tab=done")
  check_screen(office)
}

test "any name is harmless as it's shown, and keeps all its letters" (picks: List<u8>, rest: Text) {
  parts = turning + right_to_left + breaking + [rest]
  name = picks.map(it => copy parts[Int(it) % parts.size]).join("")
  expect reads_left_to_right(names.shown(name))
  expect letters_of(names.shown(name)) == letters_of(name)
}

fn letters_of(name: Str) -> List<Char> { name.chars.filter(it => unicode.is_letter(it)).list() }

test "a search finds right-to-left names with the words between them" with scenarios, test_tabs {
  play(() => {
    (kim, _) = confirmed_with("שרה")
    for n, entry in kim.send(Server.schedule.list()).entries {
      kim.send(Server.bookings.book(Seen.of(entry.version), at("1{n}:00")))
    }

    tab = kim.open_tab("/schedule")
    tab.click("Swap Cy and Di")
    tab.type("Swap with", "שרה and Cy")
    expect tab.count(css("[role=option]")) == 1
  })
}
