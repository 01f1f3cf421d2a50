// What a mentor sees of the careers in their series.
import fields
import server/backend { User }
import ../share/ledger { Verdict }
import ../share/story { Story }
import ./access
import ./account
import ./state { State }

pub data Trainee {
  key id: Text,
  name: Text,
  income: Int,
  percent_held: Int,
  blocked_fees: Int,
  last_played: Moment,
  verdicts: List<Verdict>,  // for each offer that they've settled
}

pub Trainee is fields.Fields

export query trainees(user: User, db: State, series_id: Text) -> List<Trainee> {
  access.trainee_ids(db, user, series_id).map(id => {
    saved = access.saved_career(db, user, series_id, id)
      else panic("a mentor sees each of their trainees")
    story = access.story_of(db, user, series_id, id)
    Trainee {
      id,
      name: account.name_of(db, id),
      income: story.career.income(),
      percent_held: ledger.percent_held(story.career, story.pictures),
      blocked_fees: ledger.blocked_fees(story),
      last_played: saved.last_played,
      verdicts: ledger.verdicts(story),
    }
  })
}

pub data Review { name: Text, series_title: Text, story: Story }

export query review(user: User, db: State, series_id: Text, trainee_id: Text) -> Review {
  series = access.own_series(db, user, series_id)
  story = access.story_of(db, user, series_id, trainee_id)
  Review { name: account.name_of(db, trainee_id), series_title: series.heading.title, story }
}
