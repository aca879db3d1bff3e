// The rules about saved data. They run after every change, and if one is broken nothing is saved.
// Each that has a `proved require` is also proved for every mutation.
part of state

pub State is saved_state.Stored {
  keeps_members = true
  keeps_jobs = true
  staff_role = Role.coordinator.rank()  // The lowest rank for an export that takes `Staff`.

  fn rules(before: State, after: State, edit tx: saved_state.Tx) {
    // A new table won't compile until it's listed here.
    State { names, profiles } = after
    by_coordinator = roles.is_coordinator(tx.role)

    only_own_name = names.all_changes(before.names, (id, _, _) => id == tx.user_id)
    tx.guard_rule("only a coordinator sets someone else's name", only_own_name or by_coordinator)

    only_own_age = profiles.all_changes(before.profiles, (id, _, profile) => {
      profile is none or (id == tx.user_id and profile?.owner == id)
    })

    kept_own_age = tx.keeps_rule("only a volunteer enters their own age", only_own_age)
    proved require kept_own_age
  }
}
