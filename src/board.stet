// What a coordinator sees of the foursomes.
import server/backend { Staff }
import ../share/seats { Four }
import ./access
import ./crossing { Crossing }
import ./foursome { Answer, Foursome }
import ./state { State }

pub data Proposal {
  key number: Int,
  crossing: Crossing,
  answers: Four<Answer>,
  since: Moment,
  reminded_at: Moment?,
  is_ready: Bool,
}

// Those that are ready to confirm come first, and then the oldest.
export query proposals(staff: Staff, db: State) -> List<Proposal> {
  open = access.all_foursomes(db, staff).filter(((_, it)) => it.status is :proposed)
  open.map(((number, it)) => describe(db, staff, number, it)).sorted_by(it => not it.is_ready)
}

fn describe(db: State, staff: Staff, number: Int, it: Foursome) -> Proposal {
  proved require db.foursomes.row(number) == it and it.status is :proposed

  proof state.all_four_have_ages(db, number)
  Proposal {
    number,
    crossing: crossing.of(db, staff, it.upper_pair, it.lower_pair, it.volunteers),
    answers: it.answers,
    since: it.status_since,
    reminded_at: it.reminded_at,
    is_ready: it.is_ready(),
  }
}

export query ready_count(staff: Staff, db: State) -> Int {
  access.all_foursomes(db, staff).count(((_, it)) => it.is_ready())
}
