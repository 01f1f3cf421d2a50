// What the mutation that releases offers promises. Nothing calls this code, which is here to be
// proved.
import calls { Seen }
import server/backend { User }
import ./giving
import ./roles { Role }
import ./state { State }

// The store's rules would allow a server that refused every release, or released too much.
pub fn send_release(
  user: User,
  edit db: State,
  series_id: Text,
  class_id: Text,
  seen: Seen<Int>,
  up_to: Int,
) {
  claim succeeds
    == (user.role >= Role.mentor.rank()
      and (old db).series.row(series_id) is some(series)
      and series.mentor_id == user.id
      and (old db).classes.row(class_id)?.mentor_id == user.id
      and (old db).releases.row((series_id, class_id)) is some(was)
      and was.up_to == seen.value
      and series.status is not :draft
      and 1 <= up_to <= series.offer_ids.size
      and every trainee_id: Text {
        if (old db).class_at(series_id, trainee_id) == class_id
            and (old db).career_at(series_id, trainee_id) is some(career) {
          up_to >= was.up_to or up_to > career.turns.size
        }
      })

  claim if succeeds { db.releases.row((series_id, class_id))?.up_to == up_to }

  // No other class's pace changes, and nor does any series, career or class.
  claim db.releases.differs_only_at((old db).releases, (series_id, class_id))
  claim identical(db, State { ..old db, releases: db.releases })

  giving.release(user, edit db, series_id, class_id, seen, up_to)
}
