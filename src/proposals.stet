// What a coordinator does with a foursome.
import calls { Seen }
import server/backend { Staff, Tx }
import ./access
import ./crossing { Crossing }
import ./foursome { Foursome }
import ./state { Pair, State }

// Asks each of the four whether they know their stranger, and returns the foursome's number.
export mutation propose(staff: Staff, edit db: State, edit tx: Tx, seen: Seen<Crossing>) -> Int {
  Crossing { upper_pair, lower_pair, people, .. } = seen.value
  if upper_pair == lower_pair { fail calls.invalid("A foursome takes two different pairs.") }
  (upper, lower) = (free_pair(db, upper_pair), free_pair(db, lower_pair))
  volunteers = upper.seated_with(lower, is_swapped: people.c.id == lower.second)
  seen.check_unchanged(crossing.of(db, staff, upper_pair, lower_pair, volunteers))
  access.check_all_strangers(db, staff, volunteers)

  number = db.foursomes.size() + 1
  db.foursomes.insert(number, Foursome { upper_pair, lower_pair, volunteers, status_since: tx.now })
  number
}

fn free_pair(db: State, id: Str) -> Pair {
  pair = db.pairs.get(id) else fail calls.invalid("Two of them are no longer a pair.")
  if db.is_in_foursome(pair.first) or db.is_in_foursome(pair.second) {
    fail calls.invalid("One of those pairs is already in a foursome.")
  }

  pair
}
