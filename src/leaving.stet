// Ending a pair, and leaving the study. Either calls off a proposal, and neither is possible while
// a foursome is confirmed.
import calls
import server/backend { Tx, User }
import server/members { Members }
import ./access
import ./outbox
import ./proposals
import ./roles
import ./state { State }

// Both friends stay in the study, and can each pair up again.
export mutation end_pair(user: User, edit db: State, edit tx: Tx, pair_id: Text) {
  _ = access.own_pair(db, user, pair_id)
  end_pair_of(edit db, edit tx, user.id)
}

export mutation leave(user: User, edit db: State, edit tx: Tx) {
  remove_volunteer(edit db, edit tx, user.id)
}

pub inline fn remove_volunteer(edit db: State, edit tx: Tx, id: Str) {
  end_pair_of(edit db, edit tx, id)
  prove if (old db).is_valid() {
    every pair_id: Text { not db.is_in_pair(pair_id, id) }
  }

  delete_age(edit db, id)
}

// Those of the four who are disabled or coordinators can't wait again. Their friends have been told
// that the foursome is called off, and get no other mail.
pub fn remove_unable(edit db: State, accounts: Members, ids: [Text]) {
  claim if (old db).is_valid() and are_free(old db, ids) {
    succeeds and db.is_valid() and removes_just_the_unable(old db, db, accounts, ids)
  }

  for done, id in ids {
    invariant if (old db).is_valid() and are_free(old db, ids) {
      db.is_valid() and removes_just_the_unable(old db, db, accounts, ids[..done])
    }

    member = accounts.get(id) else panic("a volunteer has an account")
    if not member.disabled and not roles.is_coordinator(member.role) { continue }
    if db.pair_of(id) is some((pair_id, pair)) {
      proof state.friends_are_seated_together(db, pair_id)
      check_is_free(db, pair.first)
      db.pairs.remove(pair_id)
    }

    delete_age(edit db, id)
  }
}

inline fn delete_age(edit db: State, id: Str) {
  check_is_free(db, id)
  db.requests.remove(id)
  db.profiles.remove(id)
}

fn end_pair_of(edit db: State, edit tx: Tx, id: Str) {
  claim if (old db).is_valid() { fails == (old db).is_in_confirmed_foursome(id) }
  claim if (old db).is_valid() and fails refusal {
    identical(refusal, too_late()) and identical(db, old db)
  }

  claim if (old db).is_valid() and succeeds { db.is_valid() }
  claim if (old db).is_valid() and succeeds { ends_only_theirs(old db, db, id) }

  (pair_id, pair) = db.pair_of(id) else return
  if not db.is_in_foursome(id) {
    outbox.queue_notice(edit tx, pair.friend_of(id), :pair_ended)
  }

  proof state.friends_are_seated_together(db, pair_id)
  if db.last_foursome_of(id) is some((number, foursome)) and foursome.status is :proposed {
    prove if db.is_valid() {
      pair_id == foursome.upper_pair or pair_id == foursome.lower_pair
    } by {
      state.seated_with_own_pair(db, number, pair_id, id)
    }

    proposals.conclude(edit db, edit tx, number, foursome, :called_off(:pair_ended))
    prove if (old db).is_valid() { db.is_valid() }
  }

  proof state.friends_are_seated_together(db, pair_id)
  check_is_free(db, pair.first)
  db.pairs.remove(pair_id)
}

fn check_is_free(db: State, id: Str) {
  if db.is_in_foursome(id) { fail too_late() }
}

fn too_late() -> calls.CallError {
  calls.invalid("Your foursome is confirmed. If you can't take part, tell a coordinator.")
}

// Their pair has gone and their proposal is called off. Everyone else's are as they were.
spec fn ends_only_theirs(before: State, after: State, id: Text) -> Bool {
  (every pair_id: Text {
    after.pairs.row(pair_id)
      == if before.is_in_pair(pair_id, id) { none } else { before.pairs.row(pair_id) }
  })
    and every number: Int {
      if before.has_seat_for(number, id) {
        before.foursomes.row(number) is some(was)
          and after.foursomes.row(number) is some(it)
          and it.status == :called_off(:pair_ended)
          and (it.upper_pair, it.lower_pair, it.volunteers, it.answers)
            == (was.upper_pair, was.lower_pair, was.volunteers, was.answers)
      } else {
        after.foursomes.row(number) == before.foursomes.row(number)
      }
    }
}

pub spec fn are_free(db: State, ids: [Text]) -> Bool {
  every id in ids {
    every number: Int { not db.has_seat_for(number, id) }
  }
}

// Their ages and pairs have gone. All the others are as they were, so each pair keeps its place.
pub spec fn removes_just_the_unable(
  before: State,
  after: State,
  accounts: Members,
  ids: [Text],
) -> Bool {
  (every id: Text {
    after.age_of(id) == if is_unable(accounts, ids, id) { none } else { before.age_of(id) }
  })
    and every id: Text {
      after.pairs.row(id)
        == if before.pairs.row(id) is some(pair)
            and (is_unable(accounts, ids, pair.first) or is_unable(accounts, ids, pair.second)) {
              none
            } else {
              before.pairs.row(id)
            }
    }
}

spec fn is_unable(accounts: Members, ids: [Text], id: Text) -> Bool {
  ids.has(id) and accounts.get(id) is some(member) and (member.disabled or member.role > 0)
}
