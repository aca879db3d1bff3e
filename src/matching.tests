// The volunteers are named "0", "1" and so on, so pair n is made of 2n and 2n + 1.
fn pool_of(ages: [(Age, Age)], known: [(Int, Int)] = []) -> List<Friends> {
  List.filled_by(ages.size, n => Friends {
    first: volunteer(2 * n, ages[n].0, known),
    second: volunteer(2 * n + 1, ages[n].1, known),
  })
}

fn volunteer(number: Int, age: Age, known: [(Int, Int)]) -> Volunteer {
  Volunteer { id: "{number}", age, knows: known.filter(it => it.0 == number).map(it => "{it.1}") }
}

fn summary(pool: [Friends]) -> List<(Int, Int, Int)> {
  ranked(pool).map(it => (Int(it.upper), Int(it.lower), it.largest_gap))
}

test "a stranger is compared with the friend, and not with the volunteer" {
  // The 20-year-old's friend is 60, so their stranger should be the 61-year-old.
  [only] = ranked(pool_of([(20, 60), (22, 61)])) else panic("expected one candidate")
  expect only.is_swapped and only.largest_gap == 2 and only.total_gap == 6
}

test "the largest gap decides, and not the sum" {
  // With the first pair, the second has gaps of 0 and 5, and the third has 4 and 4.
  pool = pool_of([(30, 50), (30, 55), (26, 46)])
  expect summary(pool) == [(0, 2, 4), (0, 1, 5), (1, 2, 9)]
}

test "a tie goes to the smaller sum, and then to the longer wait" {
  expect summary(pool_of([(30, 50), (33, 53), (27, 50)])) == [(0, 2, 3), (0, 1, 3), (1, 2, 6)]
  expect summary(pool_of([(30, 30), (30, 30), (30, 30)])) == [(0, 1, 0), (0, 2, 0), (1, 2, 0)]
}

test "if two know each other, their pairs are crossed the other way, or not at all" {
  ages: List<(Age, Age)> = [(20, 60), (22, 61)]
  expect summary(pool_of(ages, [each((0, 3), (3, 0), (1, 2), (2, 1))])) == [(0, 1, 41)]
  expect summary(pool_of(ages, [(0, 3), (3, 1)])).is_empty()
}

expect ranked([]).is_empty() and ranked(pool_of([(30, 31)])).is_empty()

// Tries every four people, and works out each one's gap as the brief words it.
fn slow_summary(ages: [(Age, Age)], known: [(Int, Int)]) -> List<(Int, Int, Int)> {
  var age = List<Int>(), rows = List<(Int, Int, Int, Int)>()
  for (first, second) in ages { age.extend([first, second]) }
  for w in 0..age.size {
    for y in 0..age.size {
      (x, z) = (w ^ 1, y ^ 1)
      meetings = [(w, y), (y, w), (x, z), (z, x)]
      if w / 2 >= y / 2 or meetings.any(it => known.has(it)) { continue }
      gaps = meetings.map(((person, stranger)) => (age[stranger] - age[person ^ 1]).abs())
      rows.push((gaps.max() else 0, gaps.sum(), w / 2, y / 2))
    }
  }

  var seen = Set<(Int, Int)>(), best = List<(Int, Int, Int)>()
  for (largest, _, upper, lower) in rows.sorted() {
    if not seen.has((upper, lower)) { best.push((upper, lower, largest)) }
    seen.add((upper, lower))
  }

  best
}

type Number = Int where 0 <= it < 8

test "the ranking agrees with a slow search" (
  ages: List<(Age, Age)>,
  ties: List<(Number, Number)>,
) {
  known = ties.map(it => (Int(it.0), Int(it.1)))
  expect summary(pool_of(ages, known)) == slow_summary(ages, known)
}
