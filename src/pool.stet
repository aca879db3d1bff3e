// The pairs that aren't in a foursome, and the candidates that can be made from them.
import server/backend { Staff }
import ./crossing { Crossing, Person }
import ./matching { Candidate }
import ./ranking { Ranking }
import ./state { Pair, State }

// `closest_gap` is the largest gap of their best candidate, if they have one.
pub data WaitingPair {
  key id: Text,
  first: Person,
  second: Person,
  since: Moment,
  closest_gap: Int? = none,
}

// `rank` counts from 1, among all the candidates.
pub data RankedCrossing { rank: Int, crossing: Crossing }

// `candidates` has one page of them, and `page` says which.
pub data Overview {
  waiting: List<WaitingPair>,
  paused: List<WaitingPair>,
  candidates: List<RankedCrossing>,
  candidate_count: Int,
  page: Size,
  page_count: Size,
}

const page_size = 6

// If `pair_id` is given, this has only the candidates that include that pair. A page that's past
// the end gives the last one, since the list shrinks as pairs are matched.
export query overview(staff: Staff, db: State, pair_id: Text?, page: Int) -> Overview {
  claim if succeeds {
    any ranking.of(_, _) returned all {
      (every it in result.candidates { is_in_place(db, all, it) })
        and result.waiting.map(it => it.id) == all.pairs.map(it => it.0)
        and (if 1 <= page <= result.page_count { result.page == page })
        and (if pair_id is none { has_whole_page(result, all.candidates.size) })
    }
  }

  claim before ranking.of(ranked_db, _) { identical(ranked_db, db) }

  Ranking { pairs, candidates: ranked } = ranking.of(db, staff)

  var places = List<Size>()
  for place, it in ranked {
    invariant every earlier in places { earlier < place }
    invariant if pair_id is none {
      places.size == place and every i in 0..place { places[i] == i }
    }

    if pair_id is none or pair_id == pairs[it.upper].0 or pair_id == pairs[it.lower].0 {
      places.push(place)
    }
  }

  page_count = max(1, places.size.ceil_div(page_size))
  shown_page = page.clamp(1, page_count)
  shown = places[(shown_page - 1) * page_size..min(shown_page * page_size, places.size)]
  Overview {
    waiting: describe_pairs(db, staff, pairs, ranked),
    paused: describe_pairs(db, staff, ranking.unmatched_pairs(db, staff, is_paused: true), []),
    candidates: shown.map(place => RankedCrossing {
      rank: place + 1,
      crossing: describe_candidate(db, staff, pairs, ranked[place]),
    }),
    candidate_count: places.size,
    page: shown_page,
    page_count,
  }
}

fn describe_candidate(db: State, staff: Staff, pairs: [(Text, Pair)], it: Candidate) -> Crossing {
  proved require it.upper < it.lower < pairs.size and are_saved(db, pairs)
  claim shows(db, result, pairs, it)

  ((upper_id, upper), (lower_id, lower)) = (pairs[it.upper], pairs[it.lower])
  crossing.of(db, staff, upper_id, lower_id, upper.seated_with(lower, it.is_swapped))
}

fn describe_pairs(
  db: State,
  staff: Staff,
  pairs: [(Text, Pair)],
  ranked: [Candidate],
) -> List<WaitingPair> {
  proved require are_saved(db, pairs)
  claim result.map(it => it.id) == pairs.map(it => it.0)

  var waiting = pairs.map(((id, pair)) => WaitingPair {
    id,
    first: crossing.person(db, staff, pair.first),
    second: crossing.person(db, staff, pair.second),
    since: pair.since,
  })

  // The best come last here, so theirs are the gaps that stay.
  for it in reverse ranked {
    invariant waiting.size == pairs.size
      and every i in 0..pairs.size { waiting[i].id == pairs[i].0 }

    waiting[it.upper].closest_gap = it.largest_gap
    waiting[it.lower].closest_gap = it.largest_gap
  }

  waiting
}

// ## What the claims mean

spec fn are_saved(db: State, pairs: [(Text, Pair)]) -> Bool {
  every (id, pair) in pairs { db.pairs.row(id) == pair }
}

// It's the candidate of that rank, and the gap that's drawn is the one that it was ranked by.
spec fn is_in_place(db: State, all: Ranking, it: RankedCrossing) -> Bool {
  1 <= it.rank <= all.candidates.size
    and shows(db, it.crossing, all.pairs, all.candidates[it.rank - 1])
    and it.crossing.largest_gap == all.candidates[it.rank - 1].largest_gap
}

spec fn shows(db: State, shown: Crossing, pairs: [(Text, Pair)], it: Candidate) -> Bool {
  it.upper < it.lower < pairs.size
    and shown.upper_pair == pairs[it.upper].0
    and shown.lower_pair == pairs[it.lower].0
    and shown.ids() == pairs[it.upper].1.seated_with(pairs[it.lower].1, it.is_swapped)
    and shown.is_true_to(db)
}

// The pages follow on from rank 1, and skip nothing.
spec fn has_whole_page(it: Overview, count: Int) -> Bool {
  skipped = (it.page - 1) * page_size
  it.candidate_count == count
    and it.page_count * page_size >= count
    and it.candidates.size == min(page_size, count - skipped)
    and every i in 0..it.candidates.size { it.candidates[i].rank == skipped + i + 1 }
}
