// The mail about conversations that volunteers are still owed. A mail is owed from when it's queued
// until the relay takes it or it's withheld on purpose, so one that's given up stays owed. Two
// things follow from that one fact:
// - Only mail that's owed is sent. That's how a call-off drops what it has overtaken.
// - Mail that has been owed for ten minutes is marked "Not mailed" on the Schedule.
//
// The table is private, and only this file reads or writes it.
part of state

// Names the mail that tells one volunteer of one change to their conversation.
pub data NewsId { recipient_id: Text, number: Int, pairing: Pairing, revision: Int }

// A table's key can't be a record, so a NewsId is saved as this.
type UnmailedKey = (Text, Int, Text, Int)

fn NewsId.key(self) -> UnmailedKey { (@recipient_id, @number, @pairing.name, @revision) }

pub fn State.owe_news(edit self, id: NewsId, since: Moment) { @unmailed.put(id.key(), since) }

pub fn State.settle_news(edit self, ids: [NewsId]) {
  for id in ids { @unmailed.remove(id.key()) }
}

pub fn State.owes_news(self, id: NewsId) -> Bool { @unmailed.has(id.key()) }

pub fn State.is_news_overdue(self, id: NewsId, now: Moment) -> Bool {
  @unmailed.get(id.key()) is some(since) and since + 10m <= now
}

pub fn State.news_owed_to(self, recipient_id: Str) -> List<NewsId> {
  @unmailed.all().under(recipient_id).keys().map(((_, number, name, revision)) => {
    pairing = Pairing.from_name(name) else panic("a key has a pairing's name")
    NewsId { recipient_id, number, pairing, revision }
  })
}
