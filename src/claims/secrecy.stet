// What a trainee may know of a series, in terms of the saved rows. Nothing calls this code, which
// is here to be proved.
import server/backend { User }
import ../../share/story { Story }
import ../careers
import ../state { State }

// This fixes every field of a story, and reads no need, and no offer that the trainee hasn't met
// or that hasn't been released to their class.
pub spec fn is_all_they_may_know(
  story: Story,
  db: State,
  series_id: Text,
  trainee_id: Text,
) -> Bool {
  opaque

  // A new field won't compile until it's listed here.
  Story { pictures, offer_count, offers, lessons, career } = story
  series = db.series.row(series_id) else return false
  ids = series.offer_ids
  db.career_at(series_id, trainee_id) == career
    and pictures == series.pictures
    and offer_count == ids.size
    and offers.size == min(career.turns.size + 1, db.released_at(series_id, trainee_id))
    and (every i, offer in offers { db.offer_at(series_id, ids[i])?.offer == offer })
    and lessons.size == (if career.turns.size < ids.size { 0 } else { offers.size })
    and every i, lesson in lessons { db.offer_at(series_id, ids[i])?.lesson == lesson }
}

// This calls the export itself, so that the claims cover the line that picks the trainee.
pub fn ask_for_story(user: User, db: State, series_id: Text) -> Story {
  claim succeeds == (db.careers.row((series_id, user.id))?.owner == user.id)
  claim if succeeds { is_all_they_may_know(result, db, series_id, user.id) }

  careers.mine(user, db, series_id)
}

// Two stores may differ in every need, in the later and the unreleased offers, in everyone else's
// careers, and until the career is over in every lesson. The trainee is still told the same story.
pub proof fn secrets_change_no_story(
  db: State,
  other_db: State,
  series_id: Text,
  trainee_id: Text,
  story: Story,
  other_story: Story,
) {
  require is_all_they_may_know(story, db, series_id, trainee_id)
  require is_all_they_may_know(other_story, other_db, series_id, trainee_id)
  require db.series.row(series_id) == other_db.series.row(series_id)
  require db.career_at(series_id, trainee_id) == other_db.career_at(series_id, trainee_id)
  require db.released_at(series_id, trainee_id) == other_db.released_at(series_id, trainee_id)
  require db.series.row(series_id) is some(series) and every i, id in series.offer_ids {
    (one, other) = (db.offer_at(series_id, id), other_db.offer_at(series_id, id))
    (i > story.career.turns.size
        or i >= db.released_at(series_id, trainee_id)
        or one?.offer == other?.offer)
      and (story.career.turns.size < series.offer_ids.size or one?.lesson == other?.lesson)
  }

  claim story == other_story
}
