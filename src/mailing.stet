// Releasing offers with "Email the class" ticked, and who is then mailed. The words are in
// mail_wording.stet, the sending in mail_queue.stet, and what became of each mail in
// lost_mail.stet.
import calls { Seen }
import server/backend { After, Staff, Tx, User }
import ./access { ClassCareer }
import ./account
import ./account_mail
import ./giving
import ./mail_queue
import ./mail_wording { News }
import ./state { State }

export query is_available(_: Staff) -> Bool { account_mail.can_send() }

// This is `giving.release` and then the mail, and returns how many trainees are being emailed. It
// keeps that name since a name is an export's address, and open tabs call it after an upgrade.
// Checking the mail settings needs a port, so MailedRelease's `save` is the transaction.
export mutation release(
  _: User,
  series_id: Text,
  class_id: Text,
  seen: Seen<Int>,
  up_to: Int,
) -> After<MailedRelease, Int> {
  After(MailedRelease { series_id, class_id, seen, up_to, can_mail: account_mail.can_send() })
}

pub data MailedRelease {
  series_id: Text,
  class_id: Text,
  seen: Seen<Int>,
  up_to: Int,
  can_mail: Bool,
}

pub MailedRelease is backend.Change {
  fn save(self, user: User, edit db: State, edit tx: Tx) -> Int {
    giving.release(user, edit db, @series_id, @class_id, @seen, @up_to)
    if not @can_mail or @up_to <= @seen.value { return 0 }

    news = News {
      mentor: account.name_of(db, user.id),
      series_title: access.own_series(db, user, @series_id).heading.title,
      class_name: access.own_class(db, user, @class_id).name,
      first_offer: @seen.value + 1,
      last_offer: @up_to,
    }

    mailed = access.careers_in(db, user, @series_id, @class_id)
      .filter(it => tx.members.get(it.trainee_id)?.disabled == false)
    for ClassCareer { trainee_id, .. } in mailed {
      story = access.story_of(db, user, @series_id, trainee_id)
      mail_queue.add(edit tx, @series_id, trainee_id, news, story)
    }

    mailed.size
  }
}
