// Earlier releases saved a few addresses that aren't ASCII in a spelling that isn't
// `addresses.canonical`. A friend request would then miss its friend, or reach someone else.
import server/backend { Tx }
import server/private_rows { Private }
import server/rules
import server/saved_state { Operator }
import ./access
import ./addresses
import ./state { database, FriendRequest, Profile, State }

pub fn update_saved_addresses(operator: Operator) {
  for member in database.members().list().items {
    named = database.state().requests.get(member.id)?.to else ""
    if member.name.is_ascii() and named.is_ascii() { continue }
    database.change(rules.no_caller(), (db, tx) => {
      tx.act_for(operator, member.id)
      respell(edit db, tx)
    })
  }
}

fn respell(edit db: State, tx: Tx) {
  profile = access.acting_profile(db, tx) else return
  member = tx.members.get(tx.user_id) else panic("a volunteer has an account")
  email = addresses.canonical(member.name)
  if profile.email != email {
    db.profiles.put(tx.user_id, Private(tx.user_id, Profile { ..profile, email }))
  }

  request = db.requests.get(tx.user_id) else return
  respelled = FriendRequest { ..request, from: email, to: addresses.canonical(request.to) }
  if respelled != request { db.requests.put(tx.user_id, respelled) }
}
