// Emailing a class about a release. The mail is queued in the change that saves the release, and
// sent afterward, so neither waits for the relay and a restart loses nothing.
import calls { Seen }
import json { Json }
import logging
import smtp
import server/backend { After, Staff, Tx, User }
import server/jobs
import server/mail
import ../share/story { Story }
import ../share/wording
import ./access { ClassCareer }
import ./account
import ./account_mail
import ./giving
import ./mail_settings { Mailer }
import ./state { database, LastMail, State }

export query is_available(_: Staff) -> Bool { account_mail.can_send() }

// Does what `giving.release` does, and returns how many trainees are being emailed. Checking the
// mail settings needs a port, so MailedRelease's `save` is the transaction.
export mutation release(
  _: User,
  series_id: Text,
  class_id: Text,
  seen: Seen<Int>,
  up_to: Int,
) -> After<MailedRelease, Int> {
  After(MailedRelease { series_id, class_id, seen, up_to, can_mail: account_mail.can_send() })
}

pub data MailedRelease {
  series_id: Text,
  class_id: Text,
  seen: Seen<Int>,
  up_to: Int,
  can_mail: Bool,
}

pub MailedRelease is backend.Change {
  fn save(self, user: User, edit db: State, edit tx: Tx) -> Int {
    giving.release(user, edit db, @series_id, @class_id, @seen, @up_to)
    if not @can_mail or @up_to <= @seen.value { return 0 }

    mentor = account.name_of(db, user.id)
    title = access.own_series(db, user, @series_id).heading.title
    class_name = access.own_class(db, user, @class_id).name
    offers = wording.offer_numbers(@seen.value + 1, @up_to)
    news = "{mentor} has released {offers} of “{title}” to {class_name}."
    mailed = access.careers_in(db, user, @series_id, @class_id)
      .filter(it => tx.members.get(it.trainee_id)?.disabled == false)
    for ClassCareer { trainee_id, .. } in mailed {
      story = access.story_of(db, user, @series_id, trainee_id)
      queue(edit tx, @series_id, trainee_id, news, story)
    }

    mailed.size
  }
}

// The offer comes from the trainee's own story and not from the release, which may be of offers
// that they can't see yet.
fn queue(edit tx: Tx, series_id: Text, trainee_id: Text, news: Str, story: Story) {
  offer = story.on_the_table() else panic("nobody is waiting just after a release")
  (fee, picture) = (wording.dollars(offer.fee), story.art_for(offer).title)
  on_offer = "{offer.client} offers {fee} for “{picture}”."
  text = "{news}\n\nYou're on offer {story.progress().next_offer()}. {on_offer}"
  id = tx.new_id()
  Notices {}.add(edit tx, series_id, Notice { id, trainee_id, series_id, text })
}

// The text is saved, so that every try sends the same mail. An offer that a trainee has reached is
// never taken back, so they may still read it however late it comes. A later release's has a higher
// id, and one that an earlier version queued has none.
data Notice { id: Text = "", trainee_id: Text, series_id: Text, text: Text }
Notice is Json { is_saved = true }

data Notices {}

Notices is jobs.Queue {
  name = "release_notices"
  Value = Notice
}

// Sends the queued mail until the server stops.
pub fn send_notices() {
  (mailer, site_url) = account_mail.read_settings() catch e {
    logging.warn("no class can be emailed, since mail can't be sent: {e}")
    return
  }

  options = jobs.Options { give_up: :not_ever }
  Notices {}.run(database, :one_peer, job => send(mailer, site_url, job), record, options: options)
}

type Outcome = taken | lost | skipped

// Fails if the mail is only delayed, so that it's tried again.
fn send(mailer: Mailer, site_url: Href, job: jobs.Job<Notice>) -> Outcome {
  member = database.members().get(job.value.trainee_id) else return :skipped
  if member.disabled { return :skipped }
  address = smtp.Address.parse_international(member.name) else {
    logging.warn("gave up on a release's mail, since a trainee's address can't be mailed")
    return :lost
  }

  link: Href = "{site_url}/careers/{job.value.series_id}"
  verdict = mail.try_send_smtp(mailer.relay, job.idempotency_key, smtp.Mail {
    sender: smtp.Mailbox { name: "", address: mailer.sender },
    to: [smtp.Mailbox { name: "", address }],
    subject: "An offer is waiting for you",  // A name or a title may have what a header can't.
    text: "{job.value.text}\n\nTo answer it, open your career:\n{link}\n",
  })

  // The queue outlasts any outage, but mustn't try an unknown address for ever.
  if verdict is :give_up(reason, _) {
    logging.warn("gave up on a release's mail: {reason}")
    return :lost
  }

  jobs.require_sent(verdict)
  :taken
}

fn record(edit db: State, edit _tx: Tx, notice: Notice, outcome: Outcome) {
  spec key = (notice.series_id, notice.trainee_id)
  spec was = (old db).last_mails.row(key)
  spec is_overtaken = was is some(later) and later.notice_id > notice.id

  // Sent or lost, a mail changes no release, no career and nothing about another trainee's mail.
  claim identical(db, State { ..old db, last_mails: db.last_mails })
  claim db.last_mails.differs_only_at((old db).last_mails, key)

  // A lost mail is listed, unless a later one has already ended. Nothing else lists anyone, and
  // only a mail that's taken, and is no older than the lost one, takes them off.
  claim if outcome is :skipped or is_overtaken {
    db.last_mails.row(key) == was
  } else {
    db.last_mails.row(key) == LastMail { notice_id: notice.id, is_lost: outcome is :lost }
  }

  if outcome is :skipped { return }

  // A mail that was delayed can end after a later one, which then has the last word.
  career = (notice.series_id, notice.trainee_id)
  if db.last_mails.get(career) is some(last) and last.notice_id > notice.id { return }
  db.last_mails.put(career, LastMail { notice_id: notice.id, is_lost: outcome is :lost })
}
