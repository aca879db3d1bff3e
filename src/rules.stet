// The rules about saved data. They run after every change, and if one is broken nothing is saved.
// Each that has a `proved require` is also proved for every mutation.
part of state

pub State is saved_state.Stored {
  keeps_members = true
  keeps_jobs = true
  staff_role = Role.coordinator.rank()  // The lowest rank for an export that takes `Staff`.

  fn rules(before: State, after: State, edit tx: saved_state.Tx) {
    // A new table won't compile until it's listed here.
    State { names, profiles, requests, pairs } = after
    by_coordinator = roles.is_coordinator(tx.role)

    only_own_name = names.all_changes(before.names, (id, _, _) => id == tx.user_id)
    tx.guard_rule("only a coordinator sets someone else's name", only_own_name or by_coordinator)

    only_own_age = profiles.all_changes(before.profiles, (id, _, profile) => {
      profile is none or (id == tx.user_id and profile?.owner == id)
    })

    kept_own_age = tx.keeps_rule("only a volunteer enters their own age", only_own_age)
    proved require kept_own_age

    only_own_request = requests.all_changes(before.requests, (id, old_request, request) => {
      request is none or id == tx.user_id or request?.to == old_request?.to
    })

    kept_own_request = tx.keeps_rule("nobody names a friend for someone else", only_own_request)
    proved require kept_own_request

    both_agreed = pairs.all_new_values(
      before.pairs,
      pair => (pair.first, pair.second),
      ((first, second)) => second == tx.user_id and before.has_named(first, second),
    )
    kept_both_agreed = tx.keeps_rule("two are a pair only if both have said so", both_agreed)
    proved require kept_both_agreed
  }

  // These are also tested on all the rows that a new release starts with.
  fn invariants(before: State, after: State, edit checks: saved_state.Checks) {
    one_pair_each = after.pairs.all_new_values(
      before.pairs,
      pair => (pair.first, pair.second),
      ((first, second)) => after.pair_count(first) <= 1 and after.pair_count(second) <= 1,
    )
    kept_one_pair_each = checks.keeps_rule("nobody is in two pairs", one_pair_each)
    proved require kept_one_pair_each
  }
}

fn State.has_named(self, asker_id: Str, friend_id: Str) -> Bool {
  request = @requests.get(asker_id) else return false
  friend = @profiles.get(friend_id) else return false
  friend.read(private_rows.read_as(friend_id))?.email == request.to
}
