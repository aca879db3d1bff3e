// The pairs that aren't in a foursome, and the candidates that can be made from them.
import server/backend { Staff }
import ./access
import ./crossing { Crossing, Person }
import ./matching { Candidate, Friends, Volunteer }
import ./state { Pair, State }

// `closest_gap` is the largest gap of their best candidate, if they have one.
pub data WaitingPair {
  key id: Text,
  first: Person,
  second: Person,
  since: Moment,
  closest_gap: Int? = none,
}

// `rank` counts from 1, among all the candidates.
pub data RankedCrossing { rank: Int, crossing: Crossing }

// `candidates` has one page of them, and `page` says which.
pub data Overview {
  waiting: List<WaitingPair>,
  paused: List<WaitingPair>,
  candidates: List<RankedCrossing>,
  candidate_count: Int,
  page: Size,
  page_count: Size,
}

const page_size = 6

// If `pair_id` is given, this has only the candidates that include that pair. A page that's past
// the end gives the last one, since the list shrinks as pairs are matched.
export query overview(staff: Staff, db: State, pair_id: Text?, page: Int) -> Overview {
  unmatched = access.all_pairs(db, staff).filter(((_, pair)) => not db.is_in_foursome(pair.first))
  pairs = unmatched.filter(((_, pair)) => not pair.is_paused)
  ranked = matching.ranked(pairs.map(((_, pair)) => friends_in(db, staff, pair)))

  var places = List<Size>()
  for place, it in ranked {
    if pair_id is none or pair_id == pairs[it.upper].0 or pair_id == pairs[it.lower].0 {
      places.push(place)
    }
  }

  page_count = max(1, places.size.ceil_div(page_size))
  shown_page = page.clamp(1, page_count)
  shown = places[(shown_page - 1) * page_size..min(shown_page * page_size, places.size)]
  Overview {
    waiting: describe_pairs(db, staff, pairs, ranked),
    paused: describe_pairs(db, staff, unmatched.filter(((_, pair)) => pair.is_paused), []),
    candidates: shown.map(place => RankedCrossing {
      rank: place + 1,
      crossing: describe_candidate(db, staff, pairs, ranked[place]),
    }),
    candidate_count: places.size,
    page: shown_page,
    page_count,
  }
}

fn friends_in(db: State, staff: Staff, pair: Pair) -> Friends {
  Friends { first: volunteer(db, staff, pair.first), second: volunteer(db, staff, pair.second) }
}

fn volunteer(db: State, staff: Staff, id: Str) -> Volunteer {
  Volunteer { id, age: crossing.person(db, staff, id).age, knows: access.known_to(db, staff, id) }
}

fn describe_candidate(db: State, staff: Staff, pairs: [(Text, Pair)], it: Candidate) -> Crossing {
  ((upper_id, upper), (lower_id, lower)) = (pairs[it.upper], pairs[it.lower])
  crossing.of(db, staff, upper_id, lower_id, upper.seated_with(lower, it.is_swapped))
}

fn describe_pairs(
  db: State,
  staff: Staff,
  pairs: [(Text, Pair)],
  ranked: [Candidate],
) -> List<WaitingPair> {
  var waiting = pairs.map(((id, pair)) => WaitingPair {
    id,
    first: crossing.person(db, staff, pair.first),
    second: crossing.person(db, staff, pair.second),
    since: pair.since,
  })

  // The best come last here, so theirs are the gaps that stay.
  for it in reverse ranked {
    waiting[it.upper].closest_gap = it.largest_gap
    waiting[it.lower].closest_gap = it.largest_gap
  }

  waiting
}
