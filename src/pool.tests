import server/scenarios { TestClient }
import ./account { signed_in }
import ./friends { paired }
import ./main { play }
import ../share/seats { Four }

pub data Cast {
  kim: TestClient,
  ann: TestClient,
  bo: TestClient,
  cy: TestClient,
  di: TestClient,
  ed: TestClient,
  flo: TestClient,
}

// Returns a coordinator, Kim, and three pairs. These are their candidates:
//
//     1. Ann meets Di, and Bo meets Cy, with gaps of 1 and 2.
//     2. Cy meets Ed, and Di meets Flo, with gaps of 5 and 7.
//     3. Ann meets Ed, and Bo meets Flo, with gaps of 6 and 9.
pub fn three_pairs() -> Cast {
  (ann, bo) = paired("Ann", 20, "Bo", 40)
  (cy, di) = paired("Cy", 22, "Di", 41)
  (ed, flo) = paired("Ed", 46, "Flo", 29)
  Cast { kim: signed_in("admin"), ann, bo, cy, di, ed, flo }
}

pub fn candidates_of(kim: TestClient) -> List<Crossing> {
  kim.send(Server.pool.overview(none, 1)).candidates.map(it => it.crossing)
}

// Each candidate's two meetings, and its largest gap.
pub fn listed(kim: TestClient) -> List<Text> {
  candidates_of(kim).map(it => {
    Four { a, b, c, d } = it.people
    "{a.name}-{c.name} {b.name}-{d.name} {it.largest_gap}"
  })
}

test "candidates are ranked by their largest gap" with scenarios {
  play(() => {
    kim = three_pairs().kim
    expect listed(kim) == ["Ann-Di Bo-Cy 2", "Cy-Ed Di-Flo 7", "Ann-Ed Bo-Flo 9"]
    expect candidates_of(kim)[0].gaps == Four { a: 1, b: 2, c: 2, d: 1 }
    waiting = kim.send(Server.pool.overview(none, 1)).waiting
    expect waiting.map(it => it.closest_gap else -1) == [2, 2, 7]

    for_ed = kim.send(Server.pool.overview(waiting[2].id, 1))
    expect for_ed.candidates.map(it => it.rank) == [2, 3] and for_ed.candidate_count == 2
  })
}

test "the pages follow on, and one that's out of range gives the nearest" with scenarios {
  play(() => {
    for n in 0..5 { _ = paired("a{n}", 20 + n, "b{n}", 30) }
    kim = signed_in("admin")
    expect ranks_on(kim, each(Int.min_value(), 1)) == [1, 2, 3, 4, 5, 6]
    expect ranks_on(kim, each(2, Int.max_value())) == [7, 8, 9, 10]
  })
}

fn ranks_on(kim: TestClient, page: Int) -> List<Int> {
  kim.send(Server.pool.overview(none, page)).candidates.map(it => it.rank)
}
