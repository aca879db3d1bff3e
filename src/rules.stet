// The rules about saved data. They run after every change, and if one is broken nothing is saved.
// A rule that's followed by a `proved require` is also proved for every change, and the others say
// "Not proved". They're all stated in `rules` or `invariants` itself, since `stet review` wouldn't
// follow one into a helper. The helpers come after them, under the same headings.
part of state

pub State is saved_state.Stored {
  keeps_members = true
  keeps_jobs = true
  staff_role = Role.coordinator.rank()  // The lowest rank for an export that takes `Staff`.

  fn rules(before: State, after: State, edit tx: saved_state.Tx) {
    // A new table won't compile until it's listed here, as a reminder to give it rules.
    State {
      names: _,
      profiles: _,
      requests: _,
      pairs: _,
      foursomes: _,
      timetables: _,
      unmailed: _,
      acquaintances: _,
    } = after

    (user_id, is_coordinator) = (copy tx.user_id, roles.is_coordinator(tx.role))

    // Some proofs start from what's true of all the rows, which valid.stet defines. Only a test
    // that breaks a rule on purpose skips the proofs.
    spec was_valid = not tx.skips_proof and before.is_valid()
    spec had_only_confirmed_bookings = not tx.skips_proof and before.every_booking_is_confirmed()

    // ## Volunteers

    // Not proved.
    tx.guard_rule(
      "only a coordinator sets someone else's name",
      is_coordinator or sets_only_own_name(before, after, user_id),
    )

    name_is_fixed_in_foursome = keeps_matched_names(before, after)
    tx.guard_rule("a name doesn't change in a foursome", name_is_fixed_in_foursome)
    proved require if was_valid { name_is_fixed_in_foursome }

    name_is_readable = gives_only_readable_names(before, after)
    tx.guard_rule("a volunteer's name has a letter that can be read", name_is_readable)
    proved require if was_valid { name_is_readable }

    // Not proved.
    tx.guard_rule(
      "an address gets no second account",
      adds_no_second_account(before, after, tx.members),
      message: "That address already has an account, under another spelling.",
    )

    only_owner_enters_age = tx.keeps_rule(
      "only a volunteer enters their own age",
      sets_only_own_age(before, after, user_id),
    )
    proved require only_owner_enters_age

    age_is_fixed_in_foursome =
      tx.keeps_rule("an age doesn't change in a foursome", keeps_matched_ages(before, after))
    proved require age_is_fixed_in_foursome

    only_owner_or_staff_deletes_age = tx.keeps_rule(
      "only its owner or a coordinator deletes an age",
      is_coordinator or deletes_only_own_age(before, after, user_id),
    )
    proved require only_owner_or_staff_deletes_age

    no_coordinator_enters_age = tx.keeps_rule(
      "a coordinator doesn't enter an age",
      enrolls_no_coordinator(before, after, tx.members),
    )
    proved require no_coordinator_enters_age

    // Not proved here, since a proof doesn't know that `new_roles` starts empty. people.give_role
    // has the claim instead.
    tx.guard_rule(
      "a volunteer is made a coordinator only after leaving or being confirmed",
      promotes_no_volunteer(after, tx.members),
    )

    // ## Pairs

    address_is_the_accounts = keeps_account_addresses(before, after, tx.members)
    tx.guard_rule("a volunteer goes by their account's address", address_is_the_accounts)
    proved require if was_valid { address_is_the_accounts }

    request_shows_its_sender = tx.keeps_rule(
      "a request shows its sender's own address",
      asks_only_from_own_address(before, after),
    )
    proved require request_shows_its_sender

    only_asker_names_friend = tx.keeps_rule(
      "nobody names a friend for someone else",
      asks_only_for_self(before, after, user_id),
    )
    proved require only_asker_names_friend

    only_its_two_or_staff_settle_request = tx.keeps_rule(
      "only the two whom a request is about, or a coordinator, decline or remove it",
      is_coordinator or settles_only_own_requests(before, after, user_id),
    )
    proved require only_its_two_or_staff_settle_request

    both_friends_agreed = tx.keeps_rule(
      "two are a pair only if both have said so",
      pairs_only_the_willing(before, after, user_id),
    )
    proved require both_friends_agreed

    only_its_two_or_staff_change_pair = tx.keeps_rule(
      "only its two friends or a coordinator end, pause or resume a pair",
      is_coordinator or changes_only_own_pair(before, after, user_id),
    )
    proved require only_its_two_or_staff_change_pair

    // Not proved, since a proof doesn't know what `members.disable` does to an account.
    tx.guard_rule(
      "a coordinator deletes an age or ends a pair only for someone who can't take part",
      removes_only_the_unable(before, after, tx),
    )

    // ## Foursomes

    foursome_never_goes_back = tx.keeps_rule(
      "a foursome keeps its four people, and never goes back",
      changes_only_forward(before, after),
    )
    proved require foursome_never_goes_back

    only_volunteer_answers = tx.keeps_rule(
      "nobody answers for someone else",
      answers_only_for_self(before, after, user_id),
    )
    proved require only_volunteer_answers

    confirming_waits_for_all_four = tx.keeps_rule(
      "confirming waits for all four to say unknown",
      confirms_only_strangers(before, after),
    )
    proved require confirming_waits_for_all_four

    only_staff_propose_or_confirm = tx.keeps_rule(
      "only a coordinator proposes or confirms",
      is_coordinator or proposes_and_confirms_nothing(before, after),
    )
    proved require only_staff_propose_or_confirm

    only_its_four_or_staff_change_foursome = tx.keeps_rule(
      "only its four people or a coordinator change a foursome",
      is_coordinator or changes_only_own_foursome(before, after, user_id),
    )
    proved require only_its_four_or_staff_change_foursome

    call_off_has_its_reason = calls_off_only_for_cause(before, after, is_coordinator)
    tx.guard_rule(
      "a foursome is called off only for the reason that's saved",
      call_off_has_its_reason,
    )
    proved require if was_valid { call_off_has_its_reason }

    call_off_frees_only_volunteers = tx.keeps_rule(
      "a call-off leaves nobody waiting who is disabled or a coordinator",
      frees_only_volunteers(before, after, tx.members),
    )
    proved require call_off_frees_only_volunteers

    // ## Acquaintances

    acquaintances_are_remembered =
      tx.keeps_rule("who knows whom is remembered", remembers_acquaintances(before, after))
    proved require acquaintances_are_remembered

    only_the_two_note_acquaintance = tx.keeps_rule(
      "only one of the two puts them on record as knowing each other",
      notes_only_own_acquaintances(before, after, user_id),
    )
    proved require only_the_two_note_acquaintance

    only_strangers_are_proposed = tx.keeps_rule(
      "people who know each other aren't proposed as strangers",
      proposes_only_strangers(before, after),
    )
    proved require only_strangers_are_proposed

    only_strangers_are_confirmed = confirms_no_acquaintances(before, after)
    tx.guard_rule(
      "people who know each other aren't confirmed as strangers",
      only_strangers_are_confirmed,
    )
    proved require if was_valid { only_strangers_are_confirmed }

    // ## Conversations

    order_is_fixed = tx.keeps_rule(
      "a foursome keeps the order that it was confirmed with",
      keeps_orders(before, after),
    )
    proved require order_is_fixed

    only_staff_change_conversation = tx.keeps_rule(
      "only a coordinator changes a conversation",
      is_coordinator or after.timetables.all_changes(before.timetables, (_, _, _) => false),
    )
    proved require only_staff_change_conversation

    done_conversation_is_fixed = keeps_what_is_done(before, after)
    tx.guard_rule("a done conversation never changes", done_conversation_is_fixed)
    proved require if had_only_confirmed_bookings { done_conversation_is_fixed }

    no_call_off_once_begun = tx.keeps_rule(
      "a foursome that has begun isn't called off",
      calls_off_nothing_begun(before, after, tx.now),
    )
    proved require no_call_off_once_begun

    // ## All the rows

    // Every change keeps these true, so the proofs above can start from them.
    if not tx.skips_proof {
      proved require if before.is_valid() { after.is_valid() }
      proved require if before.has_no_overlap() { after.has_no_overlap() }
      proved require if before.every_booking_is_confirmed() { after.every_booking_is_confirmed() }
    }
  }

  // These are also tested on all the rows that a new release starts with.
  fn invariants(before: State, after: State, edit checks: saved_state.Checks) {
    nobody_is_in_two_pairs =
      checks.keeps_rule("nobody is in two pairs", has_one_pair_each(before, after))
    proved require nobody_is_in_two_pairs

    nobody_is_in_two_foursomes =
      checks.keeps_rule("nobody is in two foursomes", has_one_foursome_each(before, after))
    proved require nobody_is_in_two_foursomes

    // A reference takes two rules, since a change at either end can break it.
    foursome_is_two_pairs =
      checks.keeps_rule("a foursome is two pairs of friends", crosses_two_pairs(before, after))
    proved require foursome_is_two_pairs

    foursome_stays_paired =
      checks.keeps_rule("friends in a foursome stay paired", keeps_matched_pairs(before, after))
    proved require foursome_stays_paired

    // These two are proved under "All the rows" above, as parts of `is_valid`.
    checks.guard_rule("everyone in a pair has an age", friends_have_ages(before, after))
    checks.guard_rule("a paused pair isn't in a foursome", matches_no_paused_pair(before, after))

    // A start passes a `before` that has no rows.
    is_start = before.has_no_rows()
    checks.guard_rule(
      "the saved rows agree with each other",
      not is_start or after.has_valid_rows(),
    )
    prove if is_start and checks.have_passed() { after.is_valid() }
    proved require if before.is_valid() and checks.have_passed() { after.is_valid() }

    // These two are proved under "All the rows" above.
    checks.guard_rule("no two conversations overlap", has_no_clash(before, after))
    checks.guard_rule(
      "only a confirmed foursome has bookings",
      books_only_the_confirmed(before, after),
    )
  }
}

// ## Volunteers

fn sets_only_own_name(before: State, after: State, user_id: Str) -> Bool {
  after.names.all_changes(before.names, (id, _, _) => id == user_id)
}

fn keeps_matched_names(before: State, after: State) -> Bool {
  after.names.all_changes(before.names, (id, _, _) => not after.is_in_foursome(id))
}

fn gives_only_readable_names(before: State, after: State) -> Bool {
  after.names.all_changes(before.names, (id, _, _) => after.is_recognizable(id))
    and after.profiles.all_changes(before.profiles, (id, _, _) => {
      has_same_age(before, after, id) or after.is_recognizable(id)
    })
}

// Someone who has no age isn't shown to any volunteer.
fn State.is_recognizable(self, id: Str) -> Bool {
  not @profiles.has(id) or (@names.get(id) is some(name) and is_readable(name))
}

// Every account is given a name as it's added.
fn adds_no_second_account(before: State, after: State, accounts: members.Members) -> Bool {
  after.names.all_changes(before.names, (id, old_name, _) => {
    member = accounts.get(id) else return true
    old_name is not none or addresses.accounts_at(accounts, member.name).size == 1
  })
}

fn sets_only_own_age(before: State, after: State, user_id: Str) -> Bool {
  after.profiles.all_changes(before.profiles, (id, _, profile) => {
    profile is none or (id == user_id and profile?.owner == id)
  })
}

fn keeps_matched_ages(before: State, after: State) -> Bool {
  after.profiles.all_changes(before.profiles, (id, _, _) => {
    has_same_age(before, after, id) or not after.is_in_foursome(id)
  })
}

// A start may respell the address in any profile (upgrades.stet), even one that's in a foursome or
// beside an old name that can't be read. If `keeps_matched_ages` or `gives_only_readable_names`
// took that for a new age, they'd refuse it, and the server wouldn't start.
fn has_same_age(before: State, after: State, id: Str) -> Bool {
  after.profile_of(id)?.age == before.profile_of(id)?.age
}

fn deletes_only_own_age(before: State, after: State, user_id: Str) -> Bool {
  after.profiles.all_changes(before.profiles, (id, _, profile) => {
    profile is not none or id == user_id
  })
}

// Everyone in a pair has an age, so these two and `frees_only_volunteers` keep coordinators out of
// waiting pairs and proposals.
fn enrolls_no_coordinator(before: State, after: State, accounts: members.Members) -> Bool {
  after.profiles.all_changes(before.profiles, (id, old_profile, _) => {
    old_profile is not none
      or (accounts.get(id) is some(member) and not roles.is_coordinator(member.role))
  })
}

fn promotes_no_volunteer(after: State, accounts: members.Members) -> Bool {
  accounts.new_roles().all(it => {
    not roles.is_coordinator(it.role) or not after.profiles.has(it.id) or after.is_confirmed(it.id)
  })
}

// ## Pairs

// Otherwise someone could take a request that's meant for another, or pass for their friend.
fn keeps_account_addresses(before: State, after: State, accounts: members.Members) -> Bool {
  after.profiles.all_changes(before.profiles, (id, old_profile, profile) => {
    if profile is none { return true }
    if old_profile is not none and after.address_of(id) == before.address_of(id) { return true }
    accounts.get(id) is some(member) and after.address_of(id) == addresses.canonical(member.name)
  })
}

fn asks_only_from_own_address(before: State, after: State) -> Bool {
  after.requests.all_changes(before.requests, (id, old_request, request) => {
    request is none or request?.from == old_request?.from or request?.from == after.address_of(id)
  })
}

fn asks_only_for_self(before: State, after: State, user_id: Str) -> Bool {
  after.requests.all_changes(before.requests, (id, old_request, request) => {
    request is none or id == user_id or request?.to == old_request?.to
  })
}

fn settles_only_own_requests(before: State, after: State, user_id: Str) -> Bool {
  after.requests.all_changes(before.requests, (id, _, _) => {
    id == user_id or before.has_named(id, user_id)
  })
}

fn changes_only_own_pair(before: State, after: State, user_id: Str) -> Bool {
  after.pairs.all_old_rows(before.pairs, pair => pair.first == user_id or pair.second == user_id)
}

fn pairs_only_the_willing(before: State, after: State, user_id: Str) -> Bool {
  after.pairs.all_new_values(
    before.pairs,
    pair => (pair.first, pair.second),
    ((first, second)) => second == user_id and before.has_named(first, second),
  )
}

fn State.has_named(self, asker_id: Str, friend_id: Str) -> Bool {
  request = @requests.get(asker_id) else return false
  @address_of(friend_id) == request.to
}

fn State.address_of(self, id: Str) -> Text? { @profile_of(id)?.email }

fn State.profile_of(self, id: Str) -> Profile? {
  stored = try @profiles.get(id)
  copy try stored.read(private_rows.read_as(id))
}

fn removes_only_the_unable(before: State, after: State, tx: saved_state.Tx) -> Bool {
  after.profiles.all_changes(before.profiles, (id, _, profile) => {
    profile is not none or may_remove(before, tx, id)
  })
    and after.pairs.all_changes(before.pairs, (_, old_pair, pair) => {
      Pair { first, second, .. } = old_pair else return true
      pair is not none or may_remove(before, tx, first) or may_remove(before, tx, second)
    })
}

// Other rules keep anyone from being removed while their foursome stands.
fn may_remove(before: State, tx: saved_state.Tx, id: Str) -> Bool {
  if id == tx.user_id { return true }
  member = tx.members.get(id) else return false
  member.disabled or (roles.is_coordinator(member.role) and before.is_confirmed(id))
}

fn has_one_pair_each(before: State, after: State) -> Bool {
  after.pairs.all_new_values(
    before.pairs,
    pair => (pair.first, pair.second),
    ((first, second)) => after.pair_count(first) <= 1 and after.pair_count(second) <= 1,
  )
}

fn friends_have_ages(before: State, after: State) -> Bool {
  paired_with_ages = after.pairs.all_new_values(
    before.pairs,
    pair => (pair.first, pair.second),
    ((first, second)) => after.profiles.has(first) and after.profiles.has(second),
  )
  none_deleted = after.profiles.all_changes(before.profiles, (id, _, profile) => {
    profile is not none or after.pair_count(id) == 0
  })

  paired_with_ages and none_deleted
}

fn matches_no_paused_pair(before: State, after: State) -> Bool {
  none_proposed = after.foursomes.all_new_values(
    before.foursomes,
    it => (it.stands(), it.upper_pair, it.lower_pair),
    ((stands, upper, lower)) => not stands
      or not (after.is_paused(upper) or after.is_paused(lower)),
  )
  none_paused = after.pairs.all_changes(before.pairs, (_, _, pair) => {
    Pair { first, is_paused, .. } = pair else return true
    not is_paused or not after.is_in_foursome(first)
  })

  none_proposed and none_paused
}

fn State.is_paused(self, pair_id: Str) -> Bool { @pairs.get(pair_id)?.is_paused == true }

fn keeps_matched_pairs(before: State, after: State) -> Bool {
  after.pairs.all_changes(before.pairs, (_, old_pair, pair) => {
    Pair { first, second, .. } = old_pair else return true
    (pair?.first == first and pair?.second == second) or not after.is_in_foursome(first)
  })
}

// ## Foursomes

fn changes_only_forward(before: State, after: State) -> Bool {
  after.foursomes.all_changes(before.foursomes, (_, old_one, new_one) => {
    previous = old_one else return true
    next = new_one else return false
    next.volunteers == previous.volunteers and match previous.status {
      :proposed => true
      :confirmed =>
        only_recognizes(previous, next) or next.status is :called_off(:after_confirmation)
      :called_off(_) => false
    }
  })
}

fn only_recognizes(previous: Foursome, next: Foursome) -> Bool {
  next.status == previous.status
    and next.status_since == previous.status_since
    and next.reminded_at == previous.reminded_at
    and next.upper_pair == previous.upper_pair
    and next.lower_pair == previous.lower_pair
    and Seat.all.all(
      seat => next.answers.at(seat) == previous.answers.at(seat) or next.answers.at(seat) is :known
    )
}

fn answers_only_for_self(before: State, after: State, user_id: Str) -> Bool {
  after.foursomes.all_changes(before.foursomes, (_, old_one, new_one) => {
    Foursome { volunteers, answers, .. } = new_one else return true
    old_answers = old_one?.answers else no_answers
    Seat.all.all(seat => answers.at(seat) == old_answers.at(seat) or volunteers.at(seat) == user_id)
  })
}

fn is_confirming(old_one: Foursome?, new_one: Foursome?) -> Bool {
  old_one?.status != :confirmed and new_one?.status == :confirmed
}

fn confirms_only_strangers(before: State, after: State) -> Bool {
  after.foursomes.all_changes(before.foursomes, (_, old_one, new_one) => {
    not is_confirming(old_one, new_one)
      or (old_one?.answers == all_unknown and new_one?.answers == all_unknown)
  })
}

fn proposes_and_confirms_nothing(before: State, after: State) -> Bool {
  after.foursomes.all_changes(before.foursomes, (_, old_one, new_one) => {
    old_one is not none and not is_confirming(old_one, new_one)
  })
}

fn changes_only_own_foursome(before: State, after: State, user_id: Str) -> Bool {
  after.foursomes.all_old_rows(before.foursomes, it => not it.volunteers.all(id => id != user_id))
}

fn calls_off_only_for_cause(before: State, after: State, is_coordinator: Bool) -> Bool {
  after.foursomes.all_changes(before.foursomes, (_, old_one, new_one) => {
    Foursome { upper_pair, lower_pair, answers, status, .. } = new_one else return true
    match status {
      :called_off(:by_coordinator) => is_coordinator
      :called_off(:after_confirmation) => is_coordinator and old_one?.status == :confirmed
      :called_off(:acquainted) => not answers.all(answer => answer != :known)
      :called_off(:pair_ended) => not after.pairs.has(upper_pair) or not after.pairs.has(lower_pair)
      :proposed | :confirmed => true
    }
  })
}

fn frees_only_volunteers(before: State, after: State, accounts: members.Members) -> Bool {
  after.foursomes.all_changes(before.foursomes, (_, _, new_one) => {
    Foursome { volunteers, status, .. } = new_one else return true
    status is not :called_off(:after_confirmation) or volunteers.all(id => {
      not after.profiles.has(id)
        or (accounts.get(id) is some(member)
          and not member.disabled
          and not roles.is_coordinator(member.role))
    })
  })
}

fn has_one_foursome_each(before: State, after: State) -> Bool {
  after.foursomes.all_new_values(
    before.foursomes,
    it => (it.stands(), it.volunteers),
    ((stands, ids)) => not stands or ids.all(id => after.foursome_count(id) <= 1),
  )
}

fn crosses_two_pairs(before: State, after: State) -> Bool {
  after.foursomes.all_new_values(
    before.foursomes,
    it => (it.stands(), it.upper_pair, it.lower_pair, it.volunteers),
    ((stands, upper, lower, ids)) => {
      not stands
        or (upper != lower
          and after.is_pair(upper, ids.a, ids.b)
          and after.is_pair(lower, ids.c, ids.d))
    },
  )
}

fn State.is_pair(self, pair_id: Str, one: Str, other: Str) -> Bool {
  Pair { first, second, .. } = @pairs.get(pair_id) else return false
  (first == one and second == other) or (first == other and second == one)
}

// ## Acquaintances

fn remembers_acquaintances(before: State, after: State) -> Bool {
  none_forgotten =
    after.acquaintances.all_changes(before.acquaintances, (_, _, at) => at is not none)
  friends_noted = after.pairs.all_new_values(
    before.pairs,
    pair => (pair.first, pair.second),
    ((first, second)) => after.are_acquainted(first, second),
  )
  answers_noted = after.foursomes.all_changes(before.foursomes, (_, old_one, new_one) => {
    Foursome { volunteers, answers, .. } = new_one else return true
    old_answers = old_one?.answers else no_answers
    Seat.all.all(seat => {
      answers.at(seat) != :known
        or old_answers.at(seat) == :known
        or after.are_acquainted(volunteers.at(seat), volunteers.at(seat.stranger()))
    })
  })

  none_forgotten and friends_noted and answers_noted
}

fn notes_only_own_acquaintances(before: State, after: State, user_id: Str) -> Bool {
  after.acquaintances.all_changes(before.acquaintances, (ids, _, _) => {
    ids.0 == user_id or ids.1 == user_id
  })
}

fn proposes_only_strangers(before: State, after: State) -> Bool {
  after.foursomes.all_new_values(
    before.foursomes,
    it => it.volunteers,
    ids => not after.are_acquainted(ids.a, ids.c) and not after.are_acquainted(ids.b, ids.d),
  )
}

fn confirms_no_acquaintances(before: State, after: State) -> Bool {
  after.foursomes.all_changes(before.foursomes, (_, old_one, new_one) => {
    ids = new_one?.volunteers else return true
    not is_confirming(old_one, new_one)
      or (not after.are_acquainted(ids.a, ids.c) and not after.are_acquainted(ids.b, ids.d))
  })
}

// ## Conversations

fn keeps_orders(before: State, after: State) -> Bool {
  after.timetables.all_changes(before.timetables, (number, _, _) => {
    after.timetable_of(number).order == before.timetable_of(number).order
      or is_confirming(before.foursomes.get(number), after.foursomes.get(number))
  })
}

fn keeps_what_is_done(before: State, after: State) -> Bool {
  after.timetables.all_changes(before.timetables, (_, old_one, new_one) => {
    previous = old_one else return true
    Pairing.all.all(
      it => previous.booking(it) is not :done(_) or new_one?.booking(it) == previous.booking(it)
    )
  })
}

fn calls_off_nothing_begun(before: State, after: State, now: Moment) -> Bool {
  after.foursomes.all_changes(before.foursomes, (number, old_one, new_one) => {
    old_one?.status != :confirmed
      or new_one?.status == :confirmed
      or not before.timetable_of(number).has_begun(now)
  })
}

fn has_no_clash(before: State, after: State) -> Bool {
  after.timetables.all_changes(before.timetables, (number, _, times) => {
    Pairing.all.all(it => {
      start = times?.start(it) else return true
      after.clash_with(number, it, start) is none
    })
  })
}

fn books_only_the_confirmed(before: State, after: State) -> Bool {
  after.timetables.all_changes(
    before.timetables,
    (number, _, _) => after.is_confirmed_if_booked(number),
  )
    and after.foursomes.all_changes(
      before.foursomes,
      (number, _, _) => after.is_confirmed_if_booked(number),
    )
}

fn State.is_confirmed_if_booked(self, number: Int) -> Bool {
  times = @timetables.get(number) else return true
  @foursomes.get(number)?.status == :confirmed or Pairing.all.all(it => times.start(it) is none)
}

// ## What the rules take for granted
// The rules and the mutations share these lookups, so only these claims, and those on the lookups
// in state.stet, would notice a slip in one.

pub proof fn every_seat_is_counted(db: State, one: Int, other: Int, id: Text) {
  about db.has_seat_for(one, id), db.has_seat_for(other, id)
  claim if db.has_seat_for(one, id) { db.foursome_count(id) > 0 }
  claim if one != other and db.has_seat_for(one, id) and db.has_seat_for(other, id) {
    db.foursome_count(id) > 1
  }
}

pub proof fn acquaintance_is_mutual(db: State, one: Text, other: Text) {
  claim db.are_acquainted(one, other) == db.are_acquainted(other, one)
}
