// All that a start does to the data of an earlier release. Each step runs at every start, and
// changes nothing once it's done.
//
// Two old forms are left as they were saved, and are understood when they're read: a queued Notice
// that isn't in a Letter (`Outbox.read`), and a foursome with no timetable (`State.timetable_of`).
import system
import server/backend { Tx }
import server/jobs
import server/private_rows { Private }
import server/rules
import server/saved_state { OpenStore, Operator }
import server/store
import ./access
import ./addresses
import ./booking_mail { News }
import ./outbox
import ./state { database, FriendRequest, Profile, State }

// An Operator can act for anyone. package.stet lets no other file get one, and this field is
// private.
pub type Upgrades { operator: Operator }

// Main calls this before it provides the store, and `run` afterwards.
pub fn Upgrades.new(opened: OpenStore<State>) -> Upgrades {
  Upgrades { operator: opened.operator() }
}

pub fn Upgrades.run(self) {
  empty_old_queue()
  respell_addresses(@operator)
}

// ## Mail
// Earlier releases kept the mail about conversations in a queue of its own.

data OldQueue {}

OldQueue is jobs.Queue {
  name = "booking_mail"
  Value = News
}

// What was given up is only put on record. A call-off's mail may have gone already, so the rest is
// kept only for a foursome that's still confirmed.
fn empty_old_queue() {
  saved = database.jobs()
  if saved.count(OldQueue {}) + saved.count_given_up(OldQueue {}) == 0 { return }
  failed = store.read_state(saved, all => all.stuck(OldQueue {}, most: system.no_limit))
  database.change(rules.no_caller(), (db, tx) => {
    for job in failed.filter(it => it.is_given_up) {
      OldQueue {}.cancel(edit tx, job)
      db.owe_news(job.value.id(), job.added_at)
    }

    for member in tx.members.list().items {
      while OldQueue {}.first_for(tx, member.id) is some(job) {
        OldQueue {}.cancel(edit tx, job)
        if db.foursomes.get(job.value.number)?.status == :confirmed {
          outbox.queue_news(edit db, edit tx, job.value, job.added_at)
        }
      }
    }
  })
}

// ## Addresses
// Earlier releases saved a few addresses that aren't ASCII in a spelling that isn't
// `addresses.canonical`. A friend request would then miss its friend, or reach someone else.

// The rules let only its owner edit a profile or a request, so each change acts for them.
fn respell_addresses(operator: Operator) {
  for member in database.members().list().items {
    named = database.state().requests.get(member.id)?.to else ""
    if member.name.is_ascii() and named.is_ascii() { continue }
    database.change(rules.no_caller(), (db, tx) => {
      tx.act_for(operator, member.id)
      respell(edit db, tx)
    })
  }
}

fn respell(edit db: State, tx: Tx) {
  profile = access.acting_profile(db, tx) else return
  member = tx.members.get(tx.user_id) else panic("a volunteer has an account")
  email = addresses.canonical(member.name)
  if profile.email != email {
    db.profiles.put(tx.user_id, Private(tx.user_id, Profile { ..profile, email }))
  }

  request = db.requests.get(tx.user_id) else return
  respelled = FriendRequest { ..request, from: email, to: addresses.canonical(request.to) }
  if respelled != request { db.requests.put(tx.user_id, respelled) }
}
