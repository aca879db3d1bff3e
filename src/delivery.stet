// Hands the outbox's mail to the relay. Each mail is checked as it goes, and is dropped if it's no
// longer true.
import error
import smtp
import system
import server/jobs { Queue }
import server/mail
import server/members { Member }
import server/rules
import server/store
import ./booking_mail { News }
import ./mail_settings { Mailer }
import ./notices { Notice }
import ./outbox { Letter, Outbox }
import ./state { database, NewsId }

// Sends the mail until the server stops. account_mail.stet logs what's wrong with the settings.
pub fn send_queued() {
  mailer = mail_settings.mailer() catch _ { return }
  site_url = mail_settings.site_url() catch _ { return }
  Outbox {}.run(
    database,
    :one_peer,
    job => send(mailer, site_url, job),
    (db, _, _, settled) => db.settle_news(settled),
    options: jobs.Options { max_concurrent_per_owner: 1 },
  )
}

// Returns the mail about conversations that no longer has to go.
fn send(mailer: Mailer, site_url: Href, job: jobs.Job<Letter>) -> List<NewsId> {
  match job.value {
    :news(news) => {
      send_news(mailer, site_url, news, job.idempotency_key)
      [news.id()]
    }
    :notice(Notice { recipient_id, kind }) => {
      member = database.members().get(recipient_id) else return []
      if not notices.is_still_due(database.state(), member, kind) { return [] }
      var overtaken = List<NewsId>()
      if kind is :called_off {
        overtaken = database.state().news_owed_to(recipient_id)
        send_held_up_news(mailer, site_url, overtaken)
      }

      deliver(mailer, site_url, member, kind.subject, kind.text, job.idempotency_key)
      overtaken
    }
  }
}

fn send_news(mailer: Mailer, site_url: Href, news: News, idempotency_key: Str) {
  member = database.members().get(news.recipient_id) else return
  if not news.is_still_due(database.state(), member) { return }
  deliver(mailer, site_url, member, news.change.subject, news.text(), idempotency_key)
}

// No mail about a conversation may follow its foursome's call-off, so any that's waiting for
// another try gets that now. One that fails again mustn't keep back the call-off.
fn send_held_up_news(mailer: Mailer, site_url: Href, ids: [NewsId]) {
  if ids.is_empty() { return }
  failed = store.read_state(database.jobs(), all => all.stuck(Outbox {}, most: system.no_limit))
  for job in failed {
    :news(news) = job.value else continue
    if job.is_given_up or not ids.has(news.id()) { continue }
    send_news(mailer, site_url, news, job.idempotency_key) catch _ { continue }
    database.change(rules.no_caller(), (db, _) => db.settle_news([news.id()]))
  }
}

fn deliver(mailer: Mailer, site_url: Href, member: Member, subject: Str, text: Str, key: Str) {
  address = smtp.Address.parse_international(member.name)
    else fail jobs.give_up(error.other("a member's address can't be mailed"))

  message = smtp.Mail {
    sender: smtp.Mailbox { name: "A Friend and a Stranger", address: mailer.sender },
    to: [smtp.Mailbox { name: "", address }],
    subject,
    text: "{text}\n\n{site_url}\n",
  }

  jobs.require_sent(mail.try_send_smtp(mailer.relay, key, message))
}
