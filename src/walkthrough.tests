// The example in README.md, a step at a time, with the words that it quotes.
import test_tabs { BrowserTab, css, open_tab }
import server/scenarios { checkpoint }
import ./main { play }
import ./helpers/mail { last_mail_to, subjects_since }
import ./helpers/users { join_by_form, sign_in_by_form }

fn become(tab: BrowserTab, name: Str) {
  tab.click("Sign out")
  sign_in_by_form(tab, name, "a-password")
}

test "four volunteers go from joining to a booked conversation" with scenarios, test_tabs {
  play(() => {
    tab = open_tab("/")
    for (name, age, friend) in [
      ("Ann", 30, "Bo"), ("Bo", 40, "Ann"), ("Cy", 41, "Di"), ("Di", 32, "Cy"),
    ] {
      join_by_form(tab, name)
      tab.type("Age in years", "{age}")
      tab.click("Continue")
      if name == "Ann" or name == "Cy" {
        tab.type("Your friend's email", "{friend}@example.com")
        tab.click("Ask them to confirm")
        expect tab.is_visible("Waiting for {friend.lower_ascii()}@example.com to confirm.")
      } else {
        tab.click("Yes, that's my friend")
        expect tab.is_visible("You and {friend} have confirmed each other.")
      }

      tab.click("Sign out")
    }

    sign_in_by_form(tab, "admin", "a-password")
    expect tab.is_visible("1 candidate") and tab.is_visible("Largest gap: 2 years")
    expect tab.is_visible("Ann meets Cy, and Bo meets Di.")
    since = checkpoint()
    tab.click("Propose candidate 1")
    tab.click("Ask all four")
    expect subjects_since(since)
      == ["Ann", "Bo", "Cy", "Di"].map(it => "{it}: Do you know this person?")

    for (name, stranger) in [("Ann", "Cy"), ("Bo", "Di"), ("Cy", "Ann"), ("Di", "Bo")] {
      become(tab, name)
      expect tab.is_visible("Do you already know") and tab.is_visible("{stranger}?")
      tab.click("No, they're a stranger")
    }

    become(tab, "admin")
    tab.click(css("nav a[href='/foursomes']"))
    expect tab.is_visible("Ready to confirm")
    tab.click("Confirm foursome 1")
    tab.click("Confirm")
    expect tab.is_visible("Foursome 1 is confirmed.")

    tab.click("Schedule")
    expect tab.count(css("[aria-label='Still to book'] .names")) == 4
    tab.click("Book Ann and Bo")
    tab.type("Day", "2035-03-05")
    tab.type("Start", "09:00")
    tab.click("Book it")
    expect subjects_since(since).count(it => it.ends_with("Your conversation is booked")) == 2
    for name in ["Ann", "Bo"] {
      expect last_mail_to(name, since).lines[0]
        == "Your conversation with your friend is booked for 2035-03-05 09:00 (America/New York time)."
    }

    become(tab, "Ann")
    expect tab.has_text(css("main"), "You're in foursome 1.")
    expect tab.texts(css(".conversations :is(strong, .start, .badge)"))
      == ["Bo", "Monday, March 5, 2035 at 09:00", "Booked", "Cy", "Not booked"]
  })
}
