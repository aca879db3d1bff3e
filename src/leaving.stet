// Ending a pair, and leaving the study. Either calls off a proposal, and neither is possible once a
// foursome is confirmed.
import calls
import server/backend { Tx, User }
import ./access
import ./proposals
import ./state { State }

// Both friends stay in the study, and can each pair up again.
export mutation end_pair(user: User, edit db: State, edit tx: Tx, pair_id: Text) {
  _ = access.own_pair(db, user, pair_id)
  end_pair_of(edit db, edit tx, user.id)
}

export mutation leave(user: User, edit db: State, edit tx: Tx) {
  remove_volunteer(edit db, edit tx, user.id)
}

pub fn remove_volunteer(edit db: State, edit tx: Tx, id: Str) {
  end_pair_of(edit db, edit tx, id)
  prove if (old db).is_valid() {
    every pair_id: Text { not db.is_in_pair(pair_id, id) }
  }

  check_is_free(db, id)
  db.requests.remove(id)
  db.profiles.remove(id)
}

fn end_pair_of(edit db: State, edit tx: Tx, id: Str) {
  (pair_id, pair) = db.pair_of(id) else return
  if db.last_foursome_of(id) is some((number, foursome)) and foursome.status is :proposed {
    prove if db.is_valid() {
      pair_id == foursome.upper_pair or pair_id == foursome.lower_pair
    } by {
      state.seated_with_own_pair(db, number, pair_id, id)
    }

    proposals.conclude(edit db, edit tx, number, foursome, :called_off(:pair_ended))
  }

  check_is_free(db, pair.first)
  db.pairs.remove(pair_id)
  prove if (old db).is_valid() { db.is_valid() }
}

fn check_is_free(db: State, id: Str) {
  if db.is_in_foursome(id) {
    fail calls.invalid("Your foursome is confirmed. If you can't take part, tell a coordinator.")
  }
}
