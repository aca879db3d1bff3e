// A paused pair is left out of the candidates, as when they're away or don't answer. They keep
// their place in the wait.
import calls
import server/backend { Staff, Tx, User }
import ./access
import ./outbox
import ./state { Pair, State }

export mutation set_own(user: User, edit db: State, edit tx: Tx, pair_id: Text, is_paused: Bool) {
  pair = access.own_pair(db, user, pair_id)
  save(edit db, edit tx, pair_id, pair, is_paused)
}

export mutation set_any(staff: Staff, edit db: State, edit tx: Tx, pair_id: Text, is_paused: Bool) {
  pair = access.any_pair(db, staff, pair_id)
  save(edit db, edit tx, pair_id, pair, is_paused)
}

fn save(edit db: State, edit tx: Tx, id: Str, pair: Pair, is_paused: Bool) {
  if is_paused and db.is_in_foursome(pair.first) {
    fail calls.invalid("A pair can't be paused while it's in a foursome.")
  }

  if is_paused == pair.is_paused { return }
  db.pairs.put(id, Pair { ..pair, is_paused })
  if not is_paused { return outbox.drop_pair_notices(edit tx, pair) }
  for friend_id in [pair.first, pair.second] {
    if friend_id != tx.user_id { outbox.queue_notice(edit tx, friend_id, :pair_paused) }
  }
}
