import calls { Edit, Seen }
import test_tabs { css }
import server/scenarios { anonymous }
import ./foursome { no_answers }
import ./leaving
import ./main { play }
import ./profiles { Details }
import ./proposals { Progress }
import ./helpers/agenda { canceling, finishing, refused, scheduled, set_clock }
import ./helpers/casts { Cast, confirm_another, fully_booked, proposed, ready, three_pairs }
import ./helpers/steps { answering, propose_best, say_unknown }
import ./helpers/tables { cells, sheet_from_order }

test "the confirmed table has each volunteer's friend, stranger and gap" with scenarios, test_tabs {
  play(() => {
    kim = ready().kim
    tab = kim.open_tab("/foursomes?tab=confirmed")
    expect tab.is_visible("No foursome has been confirmed yet.")
    expect tab.texts(css("[role=tab]")) == ["Proposed (1)", "Confirmed (0)", "Called off (0)"]

    kim.send(Server.proposals.confirm(1))
    tab.reload()
    expect tab.texts(css("[role=tab]")) == ["Proposed (0)", "Confirmed (1)", "Called off (0)"]
    expect tab.texts(css(".under")) == ["ann", "bo", "di", "cy"].map(it => "{it}@example.com")
    expect cells(tab, 2)[2].starts_with("Di, 41")
    expect cells(tab, 3) == ["Bo, 40", "Ann, 20", "Cy, 22", "Di, 41"]
    expect cells(tab, 4) == ["Di, 41", "Cy, 22", "Ann, 20", "Bo, 40"]
    expect cells(tab, 5) == ["1 year", "2 years", "2 years", "1 year"]
  })
}

test "the called-off table says why, newest first, even after someone has left"
    with scenarios, test_tabs {
  play(() => {
    Cast { kim, di, ed, .. } = proposed()
    di.send(answering(di, is_known: true))
    number = propose_best(kim)
    kim.send(Server.proposals.call_off(Seen.of(Progress { number, answers: no_answers })))
    _ = propose_best(kim)
    ed.send(Server.leaving.leave())

    tab = kim.open_tab("/foursomes")
    tab.click("Called off (3)")
    expect cells(tab, 1) == ["3", "2", "1"]
    expect cells(tab, 2) == ["Cy, Di, Ed, Flo", "Cy, Di, Ed, Flo", "Ann, Bo, Di, Cy"]
    expect cells(tab, 3)
      == ["One of the pairs ended", "A coordinator called it off", "Di knows Ann"]
  })
}

test "only a coordinator gets the spreadsheet, and a name in it can't run as a formula"
    with scenarios {
  play(() => {
    Cast { kim, ann, bo, cy, di, .. } = three_pairs()
    was = Details { name: "Bo", age: 40 }
    _ = bo.send(Server.profiles.update(Edit.of(was, Details { ..was, name: "=A1+1" })))
    _ = propose_best(kim)
    say_unknown([ann, bo, cy, di])
    kim.send(Server.proposals.confirm(1))

    expect kim.get("/foursomes.csv").body.lines() == [
      "Foursome,Volunteer,Email,Age,Friend,Friend's age,Stranger,Stranger's age,Age gap,Confirmed (UTC),Order,Friend start,Friend status,Stranger start,Stranger status,Warning",
      `"1","Ann","ann@example.com","20","'=A1+1","40","Di","41","1","2027-03-01","Friend first","","Not booked","","Not booked",""`,
      `"1","'=A1+1","bo@example.com","40","Ann","20","Cy","22","2","2027-03-01","Friend first","","Not booked","","Not booked",""`,
      `"1","Di","di@example.com","41","Cy","22","Ann","20","2","2027-03-01","Friend first","","Not booked","","Not booked",""`,
      `"1","Cy","cy@example.com","22","Di","41","'=A1+1","40","1","2027-03-01","Friend first","","Not booked","","Not booked",""`,
    ]
    expect ann.get("/foursomes.csv").status() == 403
    expect anonymous().get("/foursomes.csv").status() == 401
  })
}

test "the spreadsheet has each volunteer's own two starts and statuses" with scenarios {
  play(() => {
    (_, lee) = fully_booked()
    expect sheet_from_order(lee, "Volunteer")
      == ["Order", "Friend start", "Friend status", "Stranger start", "Stranger status", "Warning"]
    expect sheet_from_order(lee, "Di")
      == ["Friend first", "2027-03-08 10:00", "Booked", "2027-03-08 13:00", "Booked", ""]

    set_clock("10:20")
    lee.send(finishing(lee, "Ann-Bo"))
    lee.send(canceling(lee, "Cy-Di"))
    expect sheet_from_order(lee, "Ann")
      == ["Friend first", "2027-03-08 09:00", "Done", "", "Not booked", ""]
  })
}

test "with all four done in order, a foursome is complete, and still counts as confirmed"
    with scenarios, test_tabs {
  play(() => {
    (_, lee) = fully_booked()
    set_clock("14:00")
    expect scheduled(lee).count(it => it.ends_with("started")) == 4
    lee.send(finishing(lee, "Ann-Bo"))
    expect refused(lee, finishing(lee, "Ann-Cy"))
      == "First mark Cy and Di's conversation (2027-03-08 10:00) done."
    tab = lee.open_tab("/foursomes?tab=confirmed")
    for names in ["Cy-Di", "Ann-Cy", "Bo-Di"] {
      expect not tab.is_visible("Complete")
      lee.send(finishing(lee, names))
      tab.reload()
    }

    expect tab.is_visible("Complete") and not tab.is_visible("Call off foursome 1")
    expect sheet_from_order(lee, "Bo")[1..5]
      == ["2027-03-08 09:00", "Done", "2027-03-08 13:00", "Done"]
    confirm_another(lee, 2)
    expect sheet_from_order(lee, "A2")[0] == "Stranger first"
  })
}
