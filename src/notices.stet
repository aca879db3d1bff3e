// A Notice is a mail with fixed words, about a foursome or a pair, which tells someone to look at
// their screen. It has no names or ages, so it gives nothing away if it's forwarded or read over a
// shoulder.
import json { Json }
import server/members { Member }
import ./foursome { Foursome }
import ./roles
import ./state { NewsId, State }

pub table Kind | subject: Str                       | text: Str {
  proposed     | "Do you know this person?"         | "We may have found your stranger. Please tell us if you already know them."
  reminder     | "We still need your answer"        | "Please tell us if you already know the stranger we've proposed."
  confirmed    | "Your foursome is confirmed"       | "The center will be in touch to arrange your two conversations."
  called_off   | "Your foursome isn't going ahead"  | "The foursome that we proposed for you has been called off."
  recognized   | "A volunteer knows their stranger" | "A volunteer said so after their foursome was confirmed. Please look at the Foursomes screen."
  pair_ended   | "Your pair has ended"              | "You're still in the study. To be matched, please name a friend."
  pair_paused  | "Your pair is paused"              | "We won't propose a stranger for now. You or your friend can resume when you're both ready."
}

pub Kind is Json { is_saved = true }

pub data Notice { recipient_id: Text, kind: Kind }

pub Notice is Json {
  is_saved = true
  recipient_id as "volunteer_id"
}

// Someone who is only invited can't sign in yet.
pub fn is_active_coordinator(member: Member) -> Bool {
  roles.is_coordinator(member.role) and not member.disabled and not member.invited
}

// Mail that the relay has held up goes out in any order, and doesn't say which foursome it's about.
// So a volunteer's has to be true of their newest one, or of their pair as it is now.
pub fn Notice.is_still_due(self, db: State, member: Member) -> Bool {
  if @kind is not :recognized and not db.profiles.has(member.id) { return false }  // They've left.
  match @kind {
    :proposed | :reminder => {
      foursome = newest_foursome(db, member.id)
      seat = foursome.seat_of(member.id) else panic("it's their foursome")
      foursome.status is :proposed and foursome.answers.at(seat) is :awaited
    }
    :confirmed => newest_foursome(db, member.id).status is :confirmed
    :called_off => newest_foursome(db, member.id).status is :called_off(_)
    :recognized => is_active_coordinator(member)
    :pair_ended => db.pair_of(member.id) is none
    :pair_paused => db.pair_of(member.id) is some((_, pair)) and pair.is_paused
  }
}

// Returns the news that mustn't follow this notice, and so is dropped once the relay has taken it.
// No mail about a conversation may come after its foursome's call-off.
pub fn Notice.overtakes(self, db: State) -> List<NewsId> {
  if @kind is :called_off { db.news_owed_to(@recipient_id) } else { [] }
}

fn newest_foursome(db: State, volunteer_id: Str) -> Foursome {
  (db.last_foursome_of(volunteer_id) else panic("this mail is about a foursome of theirs")).1
}
