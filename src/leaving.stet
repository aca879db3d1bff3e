// Ending a pair, and leaving the study. Either calls off a proposal, and neither is possible once a
// foursome is confirmed.
import calls
import server/backend { Tx, User }
import ./access
import ./proposals
import ./state { State }

// Both friends stay in the study, and can each pair up again.
export mutation end_pair(user: User, edit db: State, edit tx: Tx, pair_id: Text) {
  _ = access.own_pair(db, user, pair_id)
  end_pair_of(edit db, edit tx, user.id)
}

export mutation leave(user: User, edit db: State, edit tx: Tx) {
  remove_volunteer(edit db, edit tx, user.id)
}

pub inline fn remove_volunteer(edit db: State, edit tx: Tx, id: Str) {
  end_pair_of(edit db, edit tx, id)
  prove if (old db).is_valid() {
    every pair_id: Text { not db.is_in_pair(pair_id, id) }
  }

  check_is_free(db, id)
  db.requests.remove(id)
  db.profiles.remove(id)
}

fn end_pair_of(edit db: State, edit tx: Tx, id: Str) {
  claim if (old db).is_valid() { fails == (old db).is_in_confirmed_foursome(id) }
  claim if (old db).is_valid() and fails refusal {
    identical(refusal, too_late()) and identical(db, old db)
  }

  claim if (old db).is_valid() and succeeds { db.is_valid() }
  claim if (old db).is_valid() and succeeds { ends_only_theirs(old db, db, id) }

  (pair_id, pair) = db.pair_of(id) else return
  proof state.friends_are_seated_together(db, pair_id)
  if db.last_foursome_of(id) is some((number, foursome)) and foursome.status is :proposed {
    prove if db.is_valid() {
      pair_id == foursome.upper_pair or pair_id == foursome.lower_pair
    } by {
      state.seated_with_own_pair(db, number, pair_id, id)
    }

    proposals.conclude(edit db, edit tx, number, foursome, :called_off(:pair_ended))
    prove if (old db).is_valid() { db.is_valid() }
  }

  proof state.friends_are_seated_together(db, pair_id)
  check_is_free(db, pair.first)
  db.pairs.remove(pair_id)
}

fn check_is_free(db: State, id: Str) {
  if db.is_in_foursome(id) { fail too_late() }
}

fn too_late() -> calls.CallError {
  calls.invalid("Your foursome is confirmed. If you can't take part, tell a coordinator.")
}

// Their pair has gone and their proposal is called off. Everyone else's are as they were.
spec fn ends_only_theirs(before: State, after: State, id: Text) -> Bool {
  (every pair_id: Text {
    after.pairs.row(pair_id)
      == if before.is_in_pair(pair_id, id) { none } else { before.pairs.row(pair_id) }
  })
    and every number: Int {
      if before.has_seat_for(number, id) {
        before.foursomes.row(number) is some(was)
          and after.foursomes.row(number) is some(it)
          and it.status == :called_off(:pair_ended)
          and (it.upper_pair, it.lower_pair, it.volunteers, it.answers)
            == (was.upper_pair, was.lower_pair, was.volunteers, was.answers)
      } else {
        after.foursomes.row(number) == before.foursomes.row(number)
      }
    }
}
