// What a mentor sees of the careers in their series.
import calls { Edit }
import fields
import server/backend { User }
import server/private_rows { Private }
import ../share/ledger { Verdict }
import ../share/story { Story }
import ./access
import ./account
import ./state { database, Note, State }

pub data Trainee {
  key id: Text,
  name: Text,
  email: Text,
  class_id: Text?,
  income: Int,
  percent_held: Int,
  blocked_fees: Int,
  last_played: Moment,
  is_waiting: Bool,
  has_lost_mail: Bool,
  verdicts: List<Verdict>,  // for each offer that they've settled
}

pub Trainee is fields.Fields

export query trainees(user: User, series_id: Text) -> List<Trainee> {
  db = database.state()
  access.trainee_ids(db, user, series_id).map(id => {
    saved = access.saved_career(db, user, series_id, id)
      else panic("a mentor sees each of their trainees")
    story = access.story_of(db, user, series_id, id)
    Trainee {
      id,
      name: account.name_of(db, id),
      email: email_of(id),
      class_id: saved.class_id,
      income: story.career.income(),
      percent_held: ledger.percent_held(story.career, story.pictures),
      blocked_fees: ledger.blocked_fees(story),
      last_played: saved.last_played,
      is_waiting: story.progress().is_waiting(),
      has_lost_mail: access.has_lost_mail(db, user, series_id, id),
      verdicts: ledger.verdicts(story),
    }
  })
}

// Names needn't be unique. This needs a port, so the queries that call it can't take the State.
fn email_of(trainee_id: Str) -> Text {
  database.members().get(trainee_id)?.name else panic("an account stays once it has been accepted")
}

pub data Review { name: Text, email: Text, series_title: Text, story: Story, note: Note }

export query review(user: User, series_id: Text, trainee_id: Text) -> Review {
  db = database.state()
  series = access.own_series(db, user, series_id)
  story = access.story_of(db, user, series_id, trainee_id)
  note = access.note(db, user, series_id, trainee_id)
  (name, email) = (account.name_of(db, trainee_id), email_of(trainee_id))
  Review { name, email, series_title: series.heading.title, story, note }
}

export mutation write_note(
  user: User,
  edit db: State,
  series_id: Text,
  trainee_id: Text,
  change: Edit<Note>,
) -> Note {
  _ = (access.own_series(db, user, series_id), access.story_of(db, user, series_id, trainee_id))
  note = change.over(access.note(db, user, series_id, trainee_id))
  db.notes.put((series_id, trainee_id), Private(trainee_id, note))
  note
}
