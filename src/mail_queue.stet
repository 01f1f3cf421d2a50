// The queue of mail about releases. A mail is added in the change that saves its release, and sent
// afterward, so the release doesn't wait for the relay and a restart loses nothing.
import json { Json }
import logging
import smtp
import server/backend { Tx }
import server/jobs
import server/mail
import ../share/story { Story }
import ./account_mail
import ./lost_mail { Delivery }
import ./mail_settings { Mailer }
import ./mail_wording { News }
import ./state { database }

// The text is saved, so that every try sends the same mail. An offer that a trainee has reached is
// never taken back, so they may still read it however late it comes. A later release's has a higher
// id, and one that an earlier version queued has none.
pub data ReleaseMail { id: Text = "", trainee_id: Text, series_id: Text, text: Text }
ReleaseMail is Json { is_saved = true }

// The key of its trainee's career.
pub fn ReleaseMail.key(self) -> (Text, Text) { (@series_id, @trainee_id) }

data ReleaseMails {}

ReleaseMails is jobs.Queue {
  name = "release_notices"  // The saved mail is under this name.
  Value = ReleaseMail
}

// This takes the story and not finished words, so that a claim can say what a mail is written from.
pub fn add(edit tx: Tx, series_id: Text, trainee_id: Text, news: News, story: Story) {
  (id, text) = (tx.new_id(), mail_wording.text(news, story))
  ReleaseMails {}.add(edit tx, series_id, ReleaseMail { id, trainee_id, series_id, text })
}

// Sends the queued mail until the server stops.
pub fn send_all() {
  (mailer, site_url) = account_mail.read_settings() catch e {
    logging.warn("no class can be emailed, since mail can't be sent: {e}")
    return
  }

  options = jobs.Options { give_up: :not_ever }
  ReleaseMails {}.run(
    database,
    :one_peer,
    job => send(mailer, site_url, job),
    lost_mail.record,
    options: options,
  )
}

// Fails if the mail is only delayed, so that it's tried again.
fn send(mailer: Mailer, site_url: Href, job: jobs.Job<ReleaseMail>) -> Delivery {
  member = database.members().get(job.value.trainee_id) else return :skipped
  if member.disabled { return :skipped }
  address = smtp.Address.parse_international(member.name) else {
    logging.warn("gave up on a release's mail, since a trainee's address can't be mailed")
    return :lost
  }

  verdict = mail.try_send_smtp(mailer.relay, job.idempotency_key, smtp.Mail {
    sender: smtp.Mailbox { name: "", address: mailer.sender },
    to: [smtp.Mailbox { name: "", address }],
    subject: mail_wording.subject,
    text: mail_wording.with_link(job.value.text, site_url, job.value.series_id),
  })

  // The queue outlasts any outage, but mustn't try an unknown address for ever.
  if verdict is :give_up(reason, _) {
    logging.warn("gave up on a release's mail: {reason}")
    return :lost
  }

  jobs.require_sent(verdict)
  :taken
}
