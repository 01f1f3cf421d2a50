// The series that someone can play.
import server/backend { User }
import ../share/pictures { Picture }
import ../share/progress { Progress }
import ./access
import ./account
import ./roles { Role }
import ./state { Heading, Series, State }

// Where the user stands in a series. A former author has been made a trainee since they wrote it.
// An outsider is an admin who is in none of its classes.
pub type Stage =
  | author
  | former_author
  | outsider
  | new
  | playing(offer_number: Int)
  | waiting(offer_number: Int)
  | finished

pub data Listing {
  key id: Text,
  heading: Heading,
  mentor: Text,
  pictures: List<Picture>,
  offer_count: Int,
  stage: Stage,
  class_name: Text?,
  income: Int,
  may_close: Bool,
}

export query list(user: User, db: State) -> List<Listing> {
  access.listed_series_ids(db, user).map(id => one(user, db, id))
}

export query one(user: User, db: State, id: Text) -> Listing {
  series = access.listed_series(db, user, id)
  saved = access.saved_career(db, user, id, user.id)
  Listing {
    id,
    heading: series.heading,
    mentor: account.name_of(db, series.mentor_id),
    pictures: series.pictures,
    offer_count: series.offer_ids.size,
    stage: match saved {
      none if access.is_author(user, series) => if access.is_mentor(user) {
        :author
      } else {
        :former_author
      }
      none => if access.is_in_audience(db, user, id, series) { :new } else { :outsider }
      some(own) => stage_at(access.progress_of(db, id, series, own))
    },
    class_name: access.career_class_name(db, user, id),
    income: saved?.career.income() else 0,
    may_close: access.may_close(user, series),
  }
}

fn stage_at(progress: Progress) -> Stage {
  if progress.is_over() { return :finished }
  next = progress.next_offer()
  if progress.is_waiting() { :waiting(next) } else { :playing(next) }
}

// For an admin, as when a series' mentor has left. Its mentor can reopen it.
export mutation close(user: User, edit db: State, id: Text) {
  claim succeeds
    == (user.role >= Role.admin.rank() and (old db).series.row(id)?.status is some(:open | :closed))
  claim if succeeds {
    (old db).series.row(id) is some(was) and db.series.row(id) == Series { ..was, status: :closed }
  }

  // No other series changes, and nor does any career, offer or note.
  claim db.series.differs_only_at((old db).series, id)
  claim identical(db, State { ..old db, series: db.series })

  series = access.series_to_close(db, user, id)
  db.series.put(id, Series { ..series, status: :closed })
}
