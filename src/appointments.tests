import test_tabs { BrowserTab, css }
import server/scenarios
import ./main { play }
import ./people
import ./helpers/agenda { booking, canceling, finishing, set_clock }
import ./helpers/casts { Cast, confirm_another, fully_booked, one_confirmed }
import ./helpers/steps { answering }
import ./helpers/users { id_of, signed_in, tab_in_london }

// Each conversation's name, start and status.
fn shown(tab: BrowserTab) -> List<Text> {
  tab.texts(css(".conversations strong, .conversations .start, .conversations .badge"))
}

test "a volunteer sees their own two by the center's clock, and nothing of the others"
    with scenarios, test_tabs {
  play(() => {
    (_, lee) = fully_booked()
    tab = tab_in_london("Ann")
    expect shown(tab) == [
      "Bo",
      "Monday, March 8, 2027 at 09:00",
      "Booked",
      "Cy",
      "Monday, March 8, 2027 at 11:00",
      "Booked",
    ]
    expect tab.has_text(css("main"), "America/New York time")

    screen = tab.screen()
    lee.send(booking(lee, "Bo-Di", "13:30"))
    lee.send(canceling(lee, "Bo-Di"))
    set_clock("10:20")
    lee.send(finishing(lee, "Cy-Di"))
    tab.reload()
    expect tab.screen() == screen

    lee.send(finishing(lee, "Ann-Bo"))
    lee.send(canceling(lee, "Ann-Cy"))
    tab.reload()
    expect shown(tab) == ["Bo", "Monday, March 8, 2027 at 09:00", "Done", "Cy", "Not booked"]
  })
}

test "the stranger is listed first if that's their order" with scenarios, test_tabs {
  play(() => {
    confirm_another(one_confirmed().1, 2)
    expect shown(signed_in("D2").open_tab("/")) == ["B2", "Not booked", "C2", "Not booked"]
  })
}

test "a recognition and a disabling leave the others' screens as they were"
    with scenarios, test_tabs {
  play(() => {
    (Cast { ann, bo, cy, .. }, lee) = fully_booked()
    screens = [bo, cy].map(it => it.open_tab("/").screen())
    ann.send(answering(ann, is_known: true))
    lee.send(Server.people.set_disabled(id_of(lee, "Di"), true))
    expect [bo, cy].map(it => it.open_tab("/").screen()) == screens
  })
}
