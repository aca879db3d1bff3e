// Finds the ways in which waiting pairs could exchange partners, and ranks them. Nothing here reads
// the store.
import ../share/seats { Four, Seat }
import ./state { Age }

// `knows` has the ids of those whom this volunteer is on record as knowing.
pub data Volunteer { id: Text, age: Age, knows: List<Text> = [] }

pub data Friends { first: Volunteer, second: Volunteer }

// Two pairs, by their positions in the pool. The upper takes seats a and b. The lower takes c and
// d, in its own order unless `is_swapped`.
pub data Candidate { upper: Size, lower: Size, is_swapped: Bool, largest_gap: Int, total_gap: Int }

// How far a volunteer's stranger is in age from the friend they replace.
pub fn gap(ages: Four<Age>, seat: Seat) -> Int {
  (ages.at(seat.stranger()) - ages.at(seat.friend())).abs()
}

pub fn largest_gap(ages: Four<Age>) -> Int {
  claim every seat: Seat { gap(ages, seat) <= result }
  claim any seat: Seat { gap(ages, seat) == result }

  max(max(gap(ages, :a), gap(ages, :b)), max(gap(ages, :c), gap(ages, :d)))
}

// Returns the better way to cross each two pairs, with the best candidates first. The pool starts
// with the pair that has waited longest, and the sort is stable, so that settles a tie.
pub fn ranked(pool: [Friends]) -> List<Candidate> {
  claim every i in 1..result.size { result[i - 1].largest_gap <= result[i].largest_gap }
  claim every i in 1..result.size { goes_before(result[i - 1], result[i]) }
  claim every candidate in result { is_sound(pool, candidate) }

  // Nobody is overlooked, and no two pairs are listed twice.
  claim are_offered_before(pool, result, pool.size, 0)
  claim result.all_distinct(it => (it.upper, it.lower))

  var candidates = List<Candidate>()
  for upper in 0..pool.size {
    invariant are_offered_before(pool, candidates, upper, 0)
    invariant are_in_pool_order(candidates, upper, 0)

    for lower in upper + 1..pool.size {
      invariant are_offered_before(pool, candidates, upper, lower)
      invariant are_in_pool_order(candidates, upper, lower)

      if better_crossing(pool, upper, lower) is some(candidate) { candidates.push(candidate) }
    }
  }

  spec unsorted = candidates
  prove unsorted.all_distinct(it => (it.upper, it.lower))
  candidates.sort_by(candidate => (candidate.largest_gap, candidate.total_gap))
  proof permutation_distinct(candidates, unsorted, it => (it.upper, it.lower))
  candidates
}

// Returns none if someone would meet a person they know, whichever way the pairs were crossed.
fn better_crossing(pool: [Friends], upper: Size, lower: Size) -> Candidate? {
  require upper < lower < pool.size
  claim if result is some(found) {
    is_sound(pool, found) and is_best(pool, found, upper, lower)
  } else {
    not can_cross(pool[upper], pool[lower])
  }

  swapped = crossing(pool, upper, lower, is_swapped: true)
  straight = crossing(pool, upper, lower, is_swapped: false) else return swapped
  other = swapped else return straight
  is_closer = (other.largest_gap, other.total_gap) < (straight.largest_gap, straight.total_gap)
  if is_closer { other } else { straight }
}

fn crossing(pool: [Friends], upper: Size, lower: Size, is_swapped: Bool) -> Candidate? {
  (a, b) = (pool[upper].first, pool[upper].second)
  c = if is_swapped { pool[lower].second } else { pool[lower].first }
  d = if is_swapped { pool[lower].first } else { pool[lower].second }
  if are_acquainted(a, c) or are_acquainted(b, d) { return none }

  ages = Four { a: a.age, b: b.age, c: c.age, d: d.age }
  total_gap = gap(ages, :a) + gap(ages, :b) + gap(ages, :c) + gap(ages, :d)
  Candidate { upper, lower, is_swapped, largest_gap: largest_gap(ages), total_gap }
}

fn are_acquainted(one: Volunteer, other: Volunteer) -> Bool {
  one.knows.has(other.id) or other.knows.has(one.id)
}

// ## What the claims mean
// These are written from the brief, and share nothing with the code above.

spec fn is_sound(pool: [Friends], it: Candidate) -> Bool {
  it.upper < it.lower < pool.size
    and are_all_strangers(pool[it.upper], pool[it.lower], it.is_swapped)
    and it.largest_gap == worst_gap(pool[it.upper], pool[it.lower], it.is_swapped)
    and it.total_gap == summed_gaps(pool[it.upper], pool[it.lower], it.is_swapped)
}

// A tie goes to the smaller sum, and then to the pair that's earlier in the pool.
pub spec fn goes_before(one: Candidate, other: Candidate) -> Bool {
  if one.largest_gap != other.largest_gap { return one.largest_gap < other.largest_gap }
  if one.total_gap != other.total_gap { return one.total_gap < other.total_gap }
  is_before(one, other.upper, other.lower)
}

spec fn is_before(it: Candidate, row: Int, column: Int) -> Bool {
  it.upper < row or (it.upper == row and it.lower < column)
}

spec fn are_in_pool_order(candidates: [Candidate], row: Int, column: Int) -> Bool {
  every j in 0..candidates.size {
    is_before(candidates[j], row, column) and every i in 0..j {
      is_before(candidates[i], candidates[j].upper, candidates[j].lower)
    }
  }
}

// Each two pairs that come before (row, column), and can be crossed, have their best candidate.
spec fn are_offered_before(
  pool: [Friends],
  candidates: [Candidate],
  row: Int,
  column: Int,
) -> Bool {
  every upper in 0..pool.size {
    every lower in upper + 1..pool.size {
      if (upper < row or (upper == row and lower < column))
          and can_cross(pool[upper], pool[lower]) {
        any it in candidates { is_best(pool, it, upper, lower) }
      }
    }
  }
}

spec fn is_best(pool: [Friends], it: Candidate, upper: Int, lower: Int) -> Bool {
  it.upper == upper
    and it.lower == lower
    and 0 <= upper < lower < pool.size
    and every is_swapped: Bool {
      if are_all_strangers(pool[upper], pool[lower], is_swapped) {
        it.largest_gap <= worst_gap(pool[upper], pool[lower], is_swapped)
      }
    }
}

spec fn can_cross(upper: Friends, lower: Friends) -> Bool {
  are_all_strangers(upper, lower, true) or are_all_strangers(upper, lower, false)
}

// When two people meet as strangers, each replaces the other's friend. So their two gaps, and their
// friends' two, are between each of them and the other's friend.
spec fn worst_gap(upper: Friends, lower: Friends, is_swapped: Bool) -> Int {
  if is_swapped {
    max((upper.first.age - lower.first.age).abs(), (upper.second.age - lower.second.age).abs())
  } else {
    max((upper.first.age - lower.second.age).abs(), (upper.second.age - lower.first.age).abs())
  }
}

spec fn summed_gaps(upper: Friends, lower: Friends, is_swapped: Bool) -> Int {
  if is_swapped {
    2 * ((upper.first.age - lower.first.age).abs() + (upper.second.age - lower.second.age).abs())
  } else {
    2 * ((upper.first.age - lower.second.age).abs() + (upper.second.age - lower.first.age).abs())
  }
}

spec fn are_all_strangers(upper: Friends, lower: Friends, is_swapped: Bool) -> Bool {
  if is_swapped {
    are_strangers(upper.first, lower.second) and are_strangers(upper.second, lower.first)
  } else {
    are_strangers(upper.first, lower.first) and are_strangers(upper.second, lower.second)
  }
}

spec fn are_strangers(one: Volunteer, other: Volunteer) -> Bool {
  not one.knows.has(other.id) and not other.knows.has(one.id)
}
