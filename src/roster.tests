import test_tabs { css }
import server/scenarios
import ./main { play }
import ./pausing
import ./proposals
import ./helpers/casts { Cast, proposed }
import ./helpers/steps { asking, pair_id_of, paired, say_unknown }
import ./helpers/tables { cells }
import ./helpers/users { enrolled, joined }

test "the roster has each person's age, friend and stage" with scenarios, test_tabs {
  play(() => {
    Cast { kim, ann, bo, cy, di, .. } = proposed()
    say_unknown([bo])
    (gus, _) = paired("Gus", 50, "Hal", 51)
    gus.send(Server.pausing.set_own(pair_id_of(gus), true))
    enrolled("Ida", 60).send(asking("Jo"))
    _ = (enrolled("Jo", 61), joined("Kit"))

    tab = kim.open_tab("/people")
    expect cells(tab, 2) == ["", "20", "40", "22", "41", "46", "29", "50", "51", "60", "61", ""]
    expect cells(tab, 3) == ["", "Bo", "Ann", "Di", "Cy", "Flo", "Ed", "Hal", "Gus", "", "", ""]
    expect cells(tab, 4) == [
      "Coordinating", "Hasn't answered", "Answered", "Hasn't answered", "Hasn't answered",
      "Waiting for a match", "Waiting for a match", "Paused", "Paused", "Friend hasn't confirmed",
      "No friend yet", "No age entered",
    ]

    say_unknown([ann, cy, di])
    kim.send(Server.proposals.confirm(1))
    tab.reload()
    expect cells(tab, 4).count(it => it == "Confirmed") == 4
    tab.type(css("input[type=search]"), "jo@example")
    expect cells(tab, 2) == ["61"]
  })
}
