// How two volunteers become a pair: one names the other by email address, and the other confirms.
import calls
import server/backend { Tx, User }
import ./access
import ./account
import ./addresses
import ./outbox
import ./state { FriendRequest, Pair, State }

// Someone who says that they signed up with the user. Anyone can type any name, so this has their
// address too.
pub data Asker { key id: Text, name: Text, email: Text }

pub data Asked { email: Text, is_declined: Bool }
pub data OwnPair { id: Text, friend_name: Text, is_paused: Bool }

// `asked` and `askers` are empty once there's a pair.
pub data Friendship { pair: OwnPair? = none, asked: Asked? = none, askers: List<Asker> = [] }

export query mine(user: User, db: State) -> Friendship {
  if access.present_pair(db, user) is some((id, pair)) {
    friend_name = account.name_of(db, pair.friend_of(user.id))
    return Friendship { pair: OwnPair { id, friend_name, is_paused: pair.is_paused } }
  }

  Friendship {
    asked: access.own_request(db, user)
      .map(it => Asked { email: it.to, is_declined: it.is_declined }),
    askers: access.requests_to(db, user)
      .map(((id, request)) => Asker { id, name: account.name_of(db, id), email: request.from }),
  }
}

// This works in the same way whether or not the address has an account, so it can't be used to look
// for volunteers.
export mutation ask(user: User, edit db: State, edit tx: Tx, friend_email: Text) {
  claim every asker_id: Text {
    if joins_pair(old db, db, asker_id) and asker_id != user.id {
      (old db).requests.row(asker_id)?.from == addresses.canonical(friend_email)
    }
  }

  (from, to) = (access.volunteer(db, user).email, addresses.canonical(friend_email))
  check_unpaired(db, user)
  if not addresses.is_valid(friend_email) {
    fail calls.invalid("That isn't a valid email address.", field: "friend_email")
  }

  if to == from {
    fail calls.invalid("That's your own address. Enter your friend's.", field: "friend_email")
  }

  // Naming someone who has named you is as good as confirming them.
  if access.requests_to(db, user).first_where(((_, it)) => it.from == to) is some((asker_id, _)) {
    return pair_up(edit db, edit tx, user, asker_id)
  }

  db.requests.put(user.id, FriendRequest { from, to })
}

export mutation stop_asking(user: User, edit db: State) {
  check_unpaired(db, user)
  db.requests.remove(user.id)
}

export mutation confirm(user: User, edit db: State, edit tx: Tx, asker_id: Text) {
  claim every id: Text {
    if joins_pair(old db, db, id) { id == user.id or id == asker_id }
  }

  check_unpaired(db, user)
  pair_up(edit db, edit tx, user, asker_id)
}

export mutation decline(user: User, edit db: State, asker_id: Text) {
  request = access.request_from(db, user, asker_id)
  db.requests.put(asker_id, FriendRequest { ..request, is_declined: true })
}

fn check_unpaired(db: State, user: User) {
  if db.pair_count(user.id) > 0 { fail calls.invalid("You're already paired with a friend.") }
}

// main.stet claims that only `ask` and `confirm` call this.
fn pair_up(edit db: State, edit tx: Tx, user: User, asker_id: Str) {
  _ = access.request_from(db, user, asker_id)
  if db.pair_count(asker_id) > 0 { fail calls.invalid("They're already paired with a friend.") }
  pair = Pair { first: asker_id, second: user.id, since: tx.now }
  db.pairs.insert(tx.new_id(), pair)
  db.note_acquaintance(asker_id, user.id, tx.now)
  db.requests.remove(asker_id)
  db.requests.remove(user.id)
  outbox.drop_pair_notices(edit tx, pair)
}

// The rules say that a pair's first friend named the second. The claims here say that the second
// chose the first, and not just anyone who was asking.
spec fn joins_pair(before: State, after: State, id: Text) -> Bool {
  any pair_id: Text {
    after.is_in_pair(pair_id, id) and not before.is_in_pair(pair_id, id)
  }
}
