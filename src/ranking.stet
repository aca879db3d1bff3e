// Gathers the waiting pairs from the store, and has matching.stet rank them. The claims here are
// about the saved rows, so they also cover what's passed to it, and how its answer is seated.
import server/backend { Staff }
import ../share/seats { Four }
import ./access
import ./crossing { Crossing }
import ./matching { Candidate, Friends, Volunteer }
import ./state { Pair, State }

// Each pair comes after its id. A candidate has two positions in `pairs`, and the best comes first.
pub data Ranking { pairs: List<(Text, Pair)>, candidates: List<Candidate> }

pub fn of(db: State, staff: Staff) -> Ranking {
  claim are_just_the_unmatched(db, result.pairs, is_paused: false)
  claim every it in result.candidates { result.is_sound(db, it) }
  claim result.overlooks_nobody(db)
  claim result.candidates.all_distinct(it => (it.upper, it.lower))
  claim every i in 1..result.candidates.size {
    matching.goes_before(result.candidates[i - 1], result.candidates[i])
  }

  pairs = unmatched_pairs(db, staff, is_paused: false)
  pool = pairs.map(((_, pair)) => friends_in(db, staff, pair))
  Ranking { pairs, candidates: matching.ranked(pool) }
}

// The pair that has waited longest comes first.
pub fn unmatched_pairs(db: State, staff: Staff, is_paused: Bool) -> List<(Text, Pair)> {
  claim are_just_the_unmatched(db, result, is_paused)

  var found = List<(Text, Pair)>()
  for (id, pair) in access.all_pairs(db, staff) {
    if pair.is_paused == is_paused and not db.is_in_foursome(pair.first) { found.push((id, pair)) }
  }

  found
}

fn friends_in(db: State, staff: Staff, pair: Pair) -> Friends {
  proved require if db.is_valid() {
    db.age_of(pair.first) is not none and db.age_of(pair.second) is not none
  }

  claim is_as_saved(db, result.first, pair.first) and is_as_saved(db, result.second, pair.second)

  Friends { first: volunteer(db, staff, pair.first), second: volunteer(db, staff, pair.second) }
}

fn volunteer(db: State, staff: Staff, id: Str) -> Volunteer {
  proved require if db.is_valid() { db.age_of(id) is not none }
  claim is_as_saved(db, result, id)

  Volunteer { id, age: crossing.person(db, staff, id).age, knows: access.known_to(db, staff, id) }
}

// ## What the claims mean

// Every such pair is there once, in the order of their ids, which is the order they were made in.
pub spec fn are_just_the_unmatched(db: State, pairs: [(Text, Pair)], is_paused: Bool) -> Bool {
  (every (id, pair) in pairs {
    db.pairs.row(id) == pair and is_unmatched(db, pair, is_paused)
  })
    and (every id: Text {
      if db.pairs.row(id) is some(pair) and is_unmatched(db, pair, is_paused) {
        any it in pairs { it.0 == id }
      }
    })
    and every j in 0..pairs.size {
      every i in 0..j { pairs[i].0 < pairs[j].0 }
    }
}

spec fn is_unmatched(db: State, pair: Pair, is_paused: Bool) -> Bool {
  pair.is_paused == is_paused and every number: Int { not db.has_seat_for(number, pair.first) }
}

spec fn is_as_saved(db: State, it: Volunteer, id: Text) -> Bool {
  it.id == id
    and it.age == db.age_of(id)
    and every other_id: Text { it.knows.has(other_id) == db.is_on_record(id, other_id) }
}

// Seated as it will be shown and proposed, nobody meets someone they know, and the gap is theirs.
pub spec fn Ranking.is_sound(self, db: State, it: Candidate) -> Bool {
  it.upper < it.lower < @pairs.size
    and db.has_no_record_of(@seating(it.upper, it.lower, it.is_swapped))
    and it.largest_gap == largest_gap(db, @seating(it.upper, it.lower, it.is_swapped))
    and it.total_gap == total_gap(db, @seating(it.upper, it.lower, it.is_swapped))
}

// However two waiting pairs could be crossed, they have a candidate that's at least as good.
pub spec fn Ranking.overlooks_nobody(self, db: State) -> Bool {
  every upper in 0..@pairs.size {
    every lower in upper + 1..@pairs.size {
      every is_swapped: Bool {
        if db.has_no_record_of(@seating(upper, lower, is_swapped)) {
          any it in @candidates {
            it.upper == upper
              and it.lower == lower
              and it.largest_gap <= largest_gap(db, @seating(upper, lower, is_swapped))
          }
        }
      }
    }
  }
}

pub spec fn Ranking.seating(self, upper: Int, lower: Int, is_swapped: Bool) -> Four<Text> {
  require 0 <= upper < lower < @pairs.size

  @pairs[upper].1.seated_with(@pairs[lower].1, is_swapped)
}

// Since a meets c and b meets d, c replaces b and d replaces a, and the other way round.
pub spec fn largest_gap(db: State, ids: Four<Text>) -> Int {
  max(years_apart(db, ids.c, ids.b), years_apart(db, ids.d, ids.a))
}

spec fn total_gap(db: State, ids: Four<Text>) -> Int {
  2 * (years_apart(db, ids.c, ids.b) + years_apart(db, ids.d, ids.a))
}

spec fn years_apart(db: State, id: Text, other_id: Text) -> Int {
  (Int(db.age_of(id) else 18) - Int(db.age_of(other_id) else 18)).abs()
}
