// The mail about a conversation. Like that in notices.stet, it has no names or ages.
import json { Json }
import server/backend { Tx }
import server/jobs { Queue }
import server/members { Member }
import ../share/conversations { Pairing }
import ./center_time
import ./outbox { Outbox }
import ./state { NewsId, State }
import ./timetable { Timetable }

pub table Change | subject: Str {
  booked         | "Your conversation is booked"
  moved          | "Your conversation has moved"
  canceled       | "Your conversation is canceled"
}

// `revision` is the one that this change gave the conversation.
pub data News {
  recipient_id: Text,
  number: Int,
  pairing: Pairing,
  revision: Int,
  change: Change,
  start: Moment,
}

pub News is Json { is_saved = true }

// Tells the two volunteers of each conversation whose start isn't what it was.
pub fn queue_changes(edit db: State, edit tx: Tx, number: Int, previous: Timetable) {
  claim before queue(_, _, news, _) { news.number == number and news.is_true_of(old db, previous) }

  current = db.timetable_of(number)
  for pairing in Pairing.all {
    (change, start) = match (previous.start(pairing), current.start(pairing)) {
      (none, some(it)) => (Change.booked, it)
      (some(was), some(it)) if was != it => (Change.moved, it)
      (some(was), none) => (Change.canceled, was)
      else => continue
    }

    (one, other) = db.volunteers_in(number, pairing)
    revision = current.revision(pairing)
    for recipient_id in [one, other] {
      if tx.members.get(recipient_id)?.disabled == true { continue }
      news = News { recipient_id, number, pairing, revision, change, start }
      queue(edit db, edit tx, news, tx.now)
    }
  }
}

pub inline fn queue(edit db: State, edit tx: Tx, news: News, since: Moment) {
  db.owe_news(news.id(), since)
  Outbox {}.add(edit tx, news.recipient_id, :news(news))
}

pub fn News.id(self) -> NewsId {
  News { recipient_id, number, pairing, revision, .. } = self
  NewsId { recipient_id, number, pairing, revision }
}

pub fn News.is_still_due(self, db: State, member: Member) -> Bool {
  db.owes_news(@id())
    and not member.disabled
    and db.profiles.has(member.id)
    and db.last_foursome_of(member.id) is some((number, _))
    and number == @number
    and db.timetable_of(number).revision(@pairing) == @revision
}

// It says which of their two it's about, since an earlier mail may have been dropped.
pub fn News.text(self) -> Text {
  which: Text = "Your conversation with your {@pairing.kind.name}"
  when: Text = "{center_time.to_local(@start).text()} ({center_time.zone_name()} time)"
  match @change {
    :booked => "{which} is booked for {when}."
    :moved => "{which} has moved to {when}."
    :canceled => "{which}, which was booked for {when}, is canceled."
  }
}

// It's for one of the conversation's two volunteers, and has its saved start, or else the one that
// it has just lost.
spec fn News.is_true_of(self, db: State, previous: Timetable) -> Bool {
  saved = db.timetable_of(@number)
  db.foursomes.row(@number) is some(it)
    and (@recipient_id == it.volunteers.at(@pairing.one)
      or @recipient_id == it.volunteers.at(@pairing.other))
    and @revision == saved.revision(@pairing)
    and saved.start(@pairing) != previous.start(@pairing)
    and if @change is :canceled {
      saved.start(@pairing) is none and previous.start(@pairing) == @start
    } else {
      saved.start(@pairing) == @start
    }
}
