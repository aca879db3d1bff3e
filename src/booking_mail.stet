// News is a mail which says that a conversation is booked, moved or canceled. Like a Notice, it has
// no names or ages.
import json { Json }
import server/members { Member }
import ../share/conversations { Pairing }
import ./center_time
import ./state { NewsId, State }
import ./timetable { Timetable }

pub table Change | subject: Str {
  booked         | "Your conversation is booked"
  moved          | "Your conversation has moved"
  canceled       | "Your conversation is canceled"
}

// `revision` is the one that this change gave the conversation.
pub data News {
  recipient_id: Text,
  number: Int,
  pairing: Pairing,
  revision: Int,
  change: Change,
  start: Moment,
}

pub News is Json { is_saved = true }

pub fn News.id(self) -> NewsId {
  News { recipient_id, number, pairing, revision, .. } = self
  NewsId { recipient_id, number, pairing, revision }
}

pub fn News.is_still_due(self, db: State, member: Member) -> Bool {
  db.owes_news(@id())
    and not member.disabled
    and db.profiles.has(member.id)
    and db.last_foursome_of(member.id) is some((number, _))
    and number == @number
    and db.timetable_of(number).revision(@pairing) == @revision
}

// It says which of their two it's about, since an earlier mail may have been dropped.
pub fn News.text(self) -> Text {
  which: Text = "Your conversation with your {@pairing.kind.name}"
  when: Text = "{center_time.to_local(@start).text()} ({center_time.zone_name()} time)"
  match @change {
    :booked => "{which} is booked for {when}."
    :moved => "{which} has moved to {when}."
    :canceled => "{which}, which was booked for {when}, is canceled."
  }
}

// It's for one of the conversation's two volunteers, and has its saved start, or else the one that
// it has just lost.
pub spec fn News.is_true_of(self, db: State, previous: Timetable) -> Bool {
  saved = db.timetable_of(@number)
  db.foursomes.row(@number) is some(it)
    and (@recipient_id == it.volunteers.at(@pairing.one)
      or @recipient_id == it.volunteers.at(@pairing.other))
    and @revision == saved.revision(@pairing)
    and saved.start(@pairing) != previous.start(@pairing)
    and if @change is :canceled {
      saved.start(@pairing) is none and previous.start(@pairing) == @start
    } else {
      saved.start(@pairing) == @start
    }
}
