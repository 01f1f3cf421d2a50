// The record of whose mail about a release was lost, which means that the queue gave up on it.
import server/backend { Tx }
import ./mail_queue { ReleaseMail }
import ./state { LastDelivery, State }

// A mail is skipped if its trainee's account is disabled.
pub type Delivery = taken | lost | skipped

pub fn record(edit db: State, edit _tx: Tx, mail: ReleaseMail, delivery: Delivery) {
  spec key = (mail.series_id, mail.trainee_id)
  spec was = (old db).last_deliveries.row(key)
  spec is_overtaken = was is some(later) and later.mail_id > mail.id

  // Sent or lost, a mail changes no release, no career and nothing about another trainee's mail.
  claim identical(db, State { ..old db, last_deliveries: db.last_deliveries })
  claim db.last_deliveries.differs_only_at((old db).last_deliveries, key)

  // A lost mail is listed, unless a later one has already ended. Nothing else lists anyone, and
  // only a mail that's taken, and is no older than the lost one, takes them off.
  claim if delivery is :skipped or is_overtaken {
    db.last_deliveries.row(key) == was
  } else {
    db.last_deliveries.row(key) == LastDelivery { mail_id: mail.id, is_lost: delivery is :lost }
  }

  if delivery is :skipped { return }

  // A mail that was delayed can end after a later one, which then has the last word.
  if db.last_deliveries.get(mail.key()) is some(last) and last.mail_id > mail.id { return }
  db.last_deliveries.put(mail.key(), LastDelivery { mail_id: mail.id, is_lost: delivery is :lost })
}
