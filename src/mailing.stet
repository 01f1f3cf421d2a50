// Emailing a class about a release. The mail is queued in the change that saves the release, and
// sent afterward, so neither waits for the relay and a restart loses nothing.
import calls { Seen }
import error
import json { Json }
import logging
import smtp
import server/backend { After, Staff, Tx, User }
import server/jobs
import server/mail
import ../share/story { Story }
import ../share/wording
import ./access
import ./account
import ./account_mail
import ./giving
import ./mail_settings { Mailer }
import ./state { database, State }

export query is_available(_: Staff) -> Bool { account_mail.can_send() }

// Does what `giving.release` does, and returns how many trainees are being emailed. Checking the
// mail settings needs a port, so MailedRelease's `save` is the transaction.
export mutation release(
  _: User,
  series_id: Text,
  class_id: Text,
  seen: Seen<Int>,
  up_to: Int,
) -> After<MailedRelease, Int> {
  After(MailedRelease { series_id, class_id, seen, up_to, can_mail: account_mail.can_send() })
}

pub data MailedRelease {
  series_id: Text,
  class_id: Text,
  seen: Seen<Int>,
  up_to: Int,
  can_mail: Bool,
}

pub MailedRelease is backend.Change {
  fn save(self, user: User, edit db: State, edit tx: Tx) -> Int {
    giving.release(user, edit db, @series_id, @class_id, @seen, @up_to)
    if not @can_mail or @up_to <= @seen.value { return 0 }

    mentor = account.name_of(db, user.id)
    title = access.own_series(db, user, @series_id).heading.title
    class_name = access.own_class(db, user, @class_id).name
    offers = wording.offer_numbers(@seen.value + 1, @up_to)
    news = "{mentor} has released {offers} of “{title}” to {class_name}."
    ids = access.trainee_ids_in(db, user, @series_id, @class_id)
      .filter(id => tx.members.get(id)?.disabled == false)
    for trainee_id in ids {
      story = access.story_of(db, user, @series_id, trainee_id)
      queue(edit tx, @series_id, trainee_id, news, story)
    }

    ids.size
  }
}

// The offer comes from the trainee's own story and not from the release, which may be of offers
// that they can't see yet.
fn queue(edit tx: Tx, series_id: Text, trainee_id: Text, news: Str, story: Story) {
  offer = story.on_the_table() else panic("nobody is waiting just after a release")
  (fee, picture) = (wording.dollars(offer.fee), story.art_for(offer).title)
  on_offer = "{offer.client} offers {fee} for “{picture}”."
  text = "{news}\n\nYou're on offer {story.career.turns.size + 1}. {on_offer}"
  Notices {}.add(edit tx, series_id, Notice { trainee_id, series_id, text })
}

// The text is saved, so that every try sends the same mail. An offer that a trainee has reached is
// never taken back, so they may still read it however late it comes.
data Notice { trainee_id: Text, series_id: Text, text: Text }
Notice is Json { is_saved = true }

data Notices {}

Notices is jobs.Queue {
  name = "release_notices"
  Value = Notice
}

// Sends the queued mail until the server stops.
pub fn send_notices() {
  (mailer, site_url) = account_mail.read_settings() catch e {
    logging.warn("no class can be emailed, since mail can't be sent: {e}")
    return
  }

  options = jobs.Options { give_up: :not_ever }
  Notices {}.run_calls(database, :one_peer, job => send(mailer, site_url, job), options: options)
}

fn send(mailer: Mailer, site_url: Href, job: jobs.Job<Notice>) {
  member = database.members().get(job.value.trainee_id) else return
  if member.disabled { return }
  address = smtp.Address.parse_international(member.name)
    else fail jobs.give_up(error.other("a trainee's address can't be mailed"))
  link: Href = "{site_url}/careers/{job.value.series_id}"
  verdict = mail.try_send_smtp(mailer.relay, job.idempotency_key, smtp.Mail {
    sender: smtp.Mailbox { name: "", address: mailer.sender },
    to: [smtp.Mailbox { name: "", address }],
    subject: "An offer is waiting for you",  // A name or a title may have what a header can't.
    text: "{job.value.text}\n\nTo answer it, open your career:\n{link}\n",
  })

  // The queue outlasts any outage, but mustn't try an unknown address for ever.
  if verdict is :give_up(reason, _) { fail jobs.give_up(reason) }
  jobs.require_sent(verdict)
}
