// Which kind of conversation a foursome has first.
import calls
import tasks
import test_tabs { css, open_tab }
import server/scenarios { TestClient }
import ./main { play }
import ./proposals
import ./helpers/casts { another_ready, confirm_another }
import ./helpers/tables { sheet_from_order }
import ./helpers/users { signed_in }

fn orders_of(staff: TestClient, numbers: [Int]) -> List<Text> {
  numbers.map(number => copy sheet_from_order(staff, "A{number}")[0])
}

test "a foursome gets the order that fewer of the confirmed ones have, and keeps it"
    with scenarios {
  play(() => {
    kim = signed_in("admin")
    for number in 1..=3 { confirm_another(kim, number) }
    expect orders_of(kim, [1, 2, 3]) == ["Friend first", "Stranger first", "Friend first"]

    kim.send(Server.proposals.call_off_confirmed(2))
    for number in 4..=6 { confirm_another(kim, number) }
    expect orders_of(kim, [4, 5, 6]) == ["Stranger first", "Stranger first", "Friend first"]
    expect orders_of(kim, [1, 3]) == ["Friend first", "Friend first"]
  })
}

test "two that are confirmed at once get different orders" with scenarios {
  play(() => {
    kim = signed_in("admin")
    for number in 1..=2 { another_ready(kim, number) }
    simulate(only: [], () => {
      _ = tasks.map_index(2, i => kim.post_call(Server.proposals.confirm(i + 1)))
      expect orders_of(kim, [1, 2]).sorted() == ["Friend first", "Stranger first"]
    })
  })
}

test "the welcome page says that either may come first" with scenarios, test_tabs {
  play(() => {
    expect open_tab("/").has_text(css("figcaption"), "Either may come first.")
  })
}
