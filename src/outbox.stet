// The queue of all the mail about the study. A mail is saved with the change that causes it, so a
// crash can't lose it. notices.stet and booking_mail.stet have the two kinds, and delivery.stet
// sends them.
//
// Each job has an owner, and one owner's mail goes one at a time. A person's id owns all of their
// mail, apart from that about their pair. That has a second owner, so that it can be dropped by
// itself. It therefore doesn't wait for their other mail, or hold that up.
import json { Json }
import server/backend { Tx }
import server/jobs
import ../share/conversations { Pairing }
import ./account
import ./booking_mail { Change, News }
import ./notices { Kind, Notice }
import ./state { Pair, State }
import ./timetable { Timetable }

pub type Letter = notice(Notice) | news(News)

pub Letter is Json { is_saved = true }

pub data Outbox {}

pub Outbox is jobs.Queue {
  name = "notices"
  Value = Letter

  // Earlier releases saved a bare Notice.
  fn read(saved: jobs.SavedJson) -> Letter {
    saved.read<Letter>() catch _ { :notice(saved.read<Notice>()) }
  }
}

// ## Notices

pub fn queue_notice(edit tx: Tx, recipient_id: Str, kind: Kind) {
  is_about_pair = kind is :pair_ended | :pair_paused
  owner: Text = if is_about_pair { pair_notice_owner(recipient_id) } else { recipient_id }
  Outbox {}.add(edit tx, owner, :notice(Notice { recipient_id, kind }))
}

// Once a pair is made or resumed, a notice that's been held up would pass for one about its next
// pause or its end.
pub fn drop_pair_notices(edit tx: Tx, pair: Pair) {
  Outbox {}.remove_for(edit tx, pair_notice_owner(pair.first))
  Outbox {}.remove_for(edit tx, pair_notice_owner(pair.second))
}

fn pair_notice_owner(volunteer_id: Str) -> Text { "pair:{volunteer_id}" }

pub fn alert_coordinators(edit tx: Tx) {
  for member in tx.members.list().items.filter(notices.is_active_coordinator) {
    queue_notice(edit tx, member.id, :recognized)
  }
}

// ## News of conversations

// Tells the two volunteers of each conversation whose start isn't what it was.
pub fn queue_changes(edit db: State, edit tx: Tx, number: Int, previous: Timetable) {
  claim before queue_news(_, _, news, _) {
    news.number == number and news.is_true_of(old db, previous)
  }

  current = db.timetable_of(number)
  for pairing in Pairing.all {
    (change, start) = match (previous.start(pairing), current.start(pairing)) {
      (none, some(it)) => (Change.booked, it)
      (some(was), some(it)) if was != it => (Change.moved, it)
      (some(was), none) => (Change.canceled, was)
      else => continue
    }

    (one, other) = db.volunteers_in(number, pairing)
    revision = current.revision(pairing)
    for recipient_id in [one, other] {
      if account.is_disabled(tx.members, recipient_id) { continue }
      news = News { recipient_id, number, pairing, revision, change, start }
      queue_news(edit db, edit tx, news, tx.now)
    }
  }
}

// `since` is when the ten minutes to "Not mailed" begin.
pub inline fn queue_news(edit db: State, edit tx: Tx, news: News, since: Moment) {
  db.owe_news(news.id(), since)
  Outbox {}.add(edit tx, news.recipient_id, :news(news))
}
