// The record of whose mail about a release was lost, which means that the queue gave up on it.
import server/backend { Tx }
import ./mail_queue { Notice }
import ./state { LastMail, State }

// A mail is skipped if its trainee's account is disabled.
pub type Outcome = taken | lost | skipped

pub fn record(edit db: State, edit _tx: Tx, notice: Notice, outcome: Outcome) {
  spec key = (notice.series_id, notice.trainee_id)
  spec was = (old db).last_mails.row(key)
  spec is_overtaken = was is some(later) and later.notice_id > notice.id

  // Sent or lost, a mail changes no release, no career and nothing about another trainee's mail.
  claim identical(db, State { ..old db, last_mails: db.last_mails })
  claim db.last_mails.differs_only_at((old db).last_mails, key)

  // A lost mail is listed, unless a later one has already ended. Nothing else lists anyone, and
  // only a mail that's taken, and is no older than the lost one, takes them off.
  claim if outcome is :skipped or is_overtaken {
    db.last_mails.row(key) == was
  } else {
    db.last_mails.row(key) == LastMail { notice_id: notice.id, is_lost: outcome is :lost }
  }

  if outcome is :skipped { return }

  // A mail that was delayed can end after a later one, which then has the last word.
  if db.last_mails.get(notice.key()) is some(last) and last.notice_id > notice.id { return }
  db.last_mails.put(notice.key(), LastMail { notice_id: notice.id, is_lost: outcome is :lost })
}
