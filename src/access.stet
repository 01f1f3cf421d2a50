// Who may see and do what. Queries and mutations get their rows from these functions, and don't
// test the user themselves.
import calls
import server/backend { Staff }
import ./state { Series, State }

// The series that anyone who is signed in may see, by id, with the newest first.
pub fn listed_series(db: State) -> List<(Text, Series)> {
  db.series.all().reversed().to_list().filter(((_, series)) => series.status is :open)
}

const no_such_series = "That series doesn't exist, or isn't one that you can see."

// ## A mentor's own series

pub fn own_series_ids(db: State, mentor: Staff) -> List<Text> {
  db.series.all_with_key(it => it.mentor, mentor.id).reversed().keys()
}

pub fn own_series(db: State, mentor: Staff, id: Str) -> Series {
  claim if succeeds { result.mentor_id == mentor.id }

  if db.series.get(id) is some(series) and series.mentor_id == mentor.id { return series }
  fail calls.not_found(no_such_series)
}

pub fn own_draft(db: State, mentor: Staff, id: Str) -> Series {
  series = own_series(db, mentor, id)
  if series.status is not :draft {
    fail calls.forbidden("This series has been opened, and only a draft can be changed.")
  }

  series
}
