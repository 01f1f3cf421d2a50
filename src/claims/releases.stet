// What the mutations that release offers promise. Nothing calls this code, which is here to be
// proved.
import calls { Seen }
import server/backend { Tx, User }
import ../giving
import ../mail_queue
import ../mailing { MailedRelease }
import ../roles { Role }
import ../state { State }
import ./secrecy

// The store's rules would allow a server that refused every release, or released too much.
pub fn send_release(
  user: User,
  edit db: State,
  series_id: Text,
  class_id: Text,
  seen: Seen<Int>,
  up_to: Int,
) {
  claim succeeds == may_release(user, old db, series_id, class_id, seen.value, up_to)
  claim if succeeds { db.releases.row((series_id, class_id))?.up_to == up_to }

  // The class keeps its place among those that were given the series.
  claim db.order_at(series_id, class_id) == (old db).order_at(series_id, class_id)

  // No other class's pace changes, and nor does any series, career or class.
  claim db.releases.differs_only_at((old db).releases, (series_id, class_id))
  claim identical(db, State { ..old db, releases: db.releases })

  giving.release(user, edit db, series_id, class_id, seen, up_to)
}

// Asking for mail changes nothing about the release.
pub fn send_mailed_release(user: User, edit db: State, edit tx: Tx, asked: MailedRelease) -> Int {
  spec key = (asked.series_id, asked.class_id)
  claim succeeds == may_release(user, old db, key.0, key.1, asked.seen.value, asked.up_to)
  claim if succeeds { db.releases.row(key)?.up_to == asked.up_to }
  claim db.order_at(key.0, key.1) == (old db).order_at(key.0, key.1)
  claim db.releases.differs_only_at((old db).releases, key)
  claim identical(db, State { ..old db, releases: db.releases })

  // A mail is queued only once more has been released, and only for a career in that class.
  claim before mail_queue.add(_, series_id, trainee_id) {
    giving.release returned _
      and asked.up_to > ((old db).releases.row(key)?.up_to else asked.up_to)
      and series_id == asked.series_id
      and (old db).class_at(series_id, trainee_id) == asked.class_id
  }

  // It's written from no more than its own trainee's screen may show.
  claim before mail_queue.add(_, series_id, trainee_id, _, story) {
    every giving.release(_, released) returned _ {
      secrecy.is_all_they_may_know(story, released, series_id, trainee_id)
    }
  }

  // There's always an offer to tell of, so the lack of one never stops a release.
  claim before mail_queue.add(_, _, _, _, story) {
    if (old db).is_whole() { story.career.turns.size < story.offers.size }
  }

  asked.save(user, edit db, edit tx)
}

spec fn may_release(
  user: User,
  db: State,
  series_id: Text,
  class_id: Text,
  seen: Int,
  up_to: Int,
) -> Bool {
  user.role >= Role.mentor.rank()
    and db.series.row(series_id) is some(series)
    and series.mentor_id == user.id
    and db.classes.row(class_id)?.mentor_id == user.id
    and db.releases.row((series_id, class_id)) is some(was)
    and was.up_to == seen
    and series.status is not :draft
    and 1 <= up_to <= series.offer_ids.size
    and every trainee_id: Text {
      if db.class_at(series_id, trainee_id) == class_id
          and db.career_at(series_id, trainee_id) is some(career) {
        up_to >= was.up_to or up_to > career.turns.size
      }
    }
}
