// Mail from before there was one queue. spellings.tests has the addresses that a start respells.
import error
import tasks
import test_tabs
import server/scenarios { set_peer, start, wait }
import ./main { play, stopped_store }
import ./notices
import ./outbox { Outbox }
import ./proposals
import ./helpers/agenda { canceling, marked }
import ./helpers/casts { fully_booked }
import ./helpers/mail { not_going_ahead, relay_comes_back, subjects_since }
import ./helpers/users { id_of }

data OldNotices {}

OldNotices is jobs.Queue {
  name = "notices"
  Value = notices.Notice
}

// Leaves someone's waiting mail as an earlier release would have saved it.
fn requeue_the_old_way(ids: [Text]) {
  database.change(rules.no_caller(), (db, tx) => {
    var letters = List<(Text, outbox.Letter)>()
    for id in ids {
      while Outbox {}.first_for(tx, id) is some(job) {
        Outbox {}.cancel(edit tx, job)
        letters.push((id, job.value))
      }
    }

    for (id, letter) in letters {
      match letter {
        :notice(it) => OldNotices {}.add(edit tx, id, it)
        :news(it) => OldQueue {}.add(edit tx, id, it)
      }
    }

    for id in ids { db.settle_news(db.news_owed_to(id)) }
  })
}

test "mail that an earlier release held up still goes, unless a call-off's may be ahead of it"
    with scenarios {
  play(() => {
    ((_, lee), is_called_off) = (fully_booked(), each(false, true))
    ids = ["Ann", "Bo", "Cy", "Di"].map(it => id_of(lee, it))
    set_peer("smtp", :down)
    lee.send(canceling(lee, "Bo-Di"))
    if is_called_off { lee.send(Server.proposals.call_off_confirmed(1)) }
    with saved_state.Store = stopped_store() { requeue_the_old_way(ids) }
    start([])
    expect subjects_since(relay_comes_back())
      == if is_called_off {
        not_going_ahead(["Ann", "Bo", "Cy", "Di"])
      } else {
        ["Bo: Your conversation is canceled", "Di: Your conversation is canceled"]
      }
  })
}

test "what an earlier release held up or gave up is marked, and what it sent isn't"
    with scenarios, test_tabs {
  play(() => {
    ((_, lee), is_given_up) = (fully_booked(), each(false, true))
    ids = ["Bo", "Di"].map(it => id_of(lee, it))
    set_peer("smtp", :down)
    lee.send(canceling(lee, "Bo-Di"))
    with saved_state.Store = stopped_store() {
      requeue_the_old_way(ids)
      if is_given_up {
        tasks.limit_waits(1s, () => {
          OldQueue {}.run_calls(database, :one_peer, _ => fail jobs.give_up(error.other("550")))
        })
      }
    }

    start([])
    wait(10m)
    both: List<Text> = ["Bo Not mailed and Di Not mailed"]
    expect marked(lee) == both
    expect subjects_since(relay_comes_back()).size == if is_given_up { 0 } else { 2 }
    expect marked(lee) == if is_given_up { both } else { [] }
  })
}
