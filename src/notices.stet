// The mail that tells a volunteer to look at their screen. It has no names or ages, so it gives
// nothing away if it's forwarded or read over a shoulder.
import error
import json { Json }
import smtp
import server/backend { Tx }
import server/jobs
import server/mail
import ./mail_settings { Mailer }
import ./state { database, State }

pub table Kind | subject: Str                      | text: Str {
  proposed     | "Do you know this person?"        | "We may have found your stranger. Please tell us if you already know them."
  reminder     | "We still need your answer"       | "Please tell us if you already know the stranger we've proposed."
  confirmed    | "Your foursome is confirmed"      | "The center will be in touch to arrange your two conversations."
  called_off   | "Your foursome isn't going ahead" | "The foursome that we proposed for you has been called off."
}

Kind is Json { is_saved = true }

data Notice { volunteer_id: Text, kind: Kind }

Notice is Json { is_saved = true }

data Notices {}

Notices is jobs.Queue {
  name = "notices"
  Value = Notice
}

// The mail is saved with the change that causes it, so a crash can't lose it.
pub fn queue(edit tx: Tx, volunteer_id: Str, kind: Kind) {
  Notices {}.add(edit tx, volunteer_id, Notice { volunteer_id, kind })
}

// Sends the mail until the server stops. account_mail.stet logs what's wrong with the settings.
pub fn send_queued() {
  mailer = mail_settings.mailer() catch _ { return }
  site_url = mail_settings.site_url() catch _ { return }
  Notices {}.run_calls(database, :one_peer, job => send(mailer, site_url, job))
}

fn send(mailer: Mailer, site_url: Href, job: jobs.Job<Notice>) {
  Notice { volunteer_id, kind } = job.value
  if not is_still_true(database.state(), volunteer_id, kind) { return }
  member = database.members().get(volunteer_id) else return
  address = smtp.Address.parse_international(member.name)
    else fail jobs.give_up(error.other("a volunteer's address can't be mailed"))

  message = smtp.Mail {
    sender: smtp.Mailbox { name: "A Friend and a Stranger", address: mailer.sender },
    to: [smtp.Mailbox { name: "", address }],
    subject: kind.subject,
    text: "{kind.text}\n\n{site_url}\n",
  }

  jobs.require_sent(mail.try_send_smtp(mailer.relay, job.idempotency_key, message))
}

// Mail that the relay has held up goes out in any order, and doesn't say which foursome it's about.
// So each has to be true of their newest one.
fn is_still_true(db: State, volunteer_id: Str, kind: Kind) -> Bool {
  if not db.profiles.has(volunteer_id) { return false }  // They've left the study.
  (_, foursome) = db.last_foursome_of(volunteer_id) else panic("mail is only about a foursome")
  seat = foursome.seat_of(volunteer_id) else panic("it's their foursome")
  match kind {
    :proposed | :reminder => foursome.status is :proposed and foursome.answers.at(seat) is :awaited
    :confirmed => foursome.status is :confirmed
    :called_off => foursome.status is :called_off(_)
  }
}
