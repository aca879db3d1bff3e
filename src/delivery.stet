// Hands the outbox's mail to the relay. Each mail is checked as it goes, and is dropped if it's no
// longer true.
import error
import smtp
import system
import server/jobs { Queue }
import server/mail
import server/members { Member }
import server/rules
import server/store
import ./booking_mail { News }
import ./mail_settings { Mailer }
import ./notices { Notice }
import ./outbox { Letter, Outbox }
import ./state { database, NewsId }

data Sender { mailer: Mailer, site_url: Href }

// Sends the mail until the server stops. account_mail.stet logs what's wrong with the settings.
pub fn send_queued() {
  mailer = mail_settings.mailer() catch _ { return }
  site_url = mail_settings.site_url() catch _ { return }
  sender = Sender { mailer, site_url }
  Outbox {}.run(
    database,
    :one_peer,
    job => sender.send(job),
    (db, _, _, settled) => db.settle_news(settled),
    options: jobs.Options { max_concurrent_per_owner: 1 },
  )
}

// This and the next two return the news that's no longer owed. If one fails, it's tried again.
fn Sender.send(self, job: jobs.Job<Letter>) -> List<NewsId> {
  match job.value {
    :news(news) => @send_news(news, job.idempotency_key)
    :notice(notice) => @send_notice(notice, job.idempotency_key)
  }
}

fn Sender.send_news(self, news: News, idempotency_key: Str) -> List<NewsId> {
  if database.members().get(news.recipient_id) is some(member)
      and news.is_still_due(database.state(), member) {
    @deliver(member, news.change.subject, news.text(), idempotency_key)
  }

  [news.id()]
}

fn Sender.send_notice(self, notice: Notice, idempotency_key: Str) -> List<NewsId> {
  member = database.members().get(notice.recipient_id) else return []
  if not notice.is_still_due(database.state(), member) { return [] }
  overtaken = notice.overtakes(database.state())
  @give_last_try(overtaken)
  @deliver(member, notice.kind.subject, notice.kind.text, idempotency_key)
  overtaken
}

// Any of this news that's waiting for another try gets that now, since it's about to be dropped.
// One that fails again mustn't keep back the notice.
fn Sender.give_last_try(self, ids: [NewsId]) {
  if ids.is_empty() { return }
  failed = store.read_state(database.jobs(), all => all.stuck(Outbox {}, most: system.no_limit))
  for job in failed {
    :news(news) = job.value else continue
    if job.is_given_up or not ids.has(news.id()) { continue }
    settled = @send_news(news, job.idempotency_key) catch _ { continue }
    database.change(rules.no_caller(), (db, _) => db.settle_news(settled))
  }
}

fn Sender.deliver(self, member: Member, subject: Str, text: Str, idempotency_key: Str) {
  address = smtp.Address.parse_international(member.name)
    else fail jobs.give_up(error.other("a member's address can't be mailed"))

  message = smtp.Mail {
    sender: smtp.Mailbox { name: "A Friend and a Stranger", address: @mailer.sender },
    to: [smtp.Mailbox { name: "", address }],
    subject,
    text: "{text}\n\n{@site_url}\n",
  }

  jobs.require_sent(mail.try_send_smtp(@mailer.relay, idempotency_key, message))
}
