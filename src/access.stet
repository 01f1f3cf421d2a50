// Who may see and do what. Queries and mutations get their rows from these functions, and don't
// test the user themselves.
import calls
import server/backend { User }
import server/private_rows
import ../share/offers { ScriptedOffer }
import ./roles { Role }
import ./state { Series, State }

// The series that anyone who is signed in may see, by id, with the newest first.
pub fn listed_series(db: State) -> List<(Text, Series)> {
  db.series.all().reversed().to_list().filter(((_, series)) => series.status is :open)
}

const no_such_series = "That series doesn't exist, or isn't one that you can see."

// ## A mentor's own series

pub fn check_mentor(user: User) {
  if user.role < Role.mentor.rank() { fail calls.forbidden("Only a mentor can use the studio.") }
}

pub fn own_series_ids(db: State, user: User) -> List<Text> {
  check_mentor(user)
  db.series.all_with_key(it => it.mentor, user.id).reversed().keys()
}

pub fn own_series(db: State, user: User, id: Str) -> Series {
  claim if succeeds { result.mentor_id == user.id }

  check_mentor(user)
  if db.series.get(id) is some(series) and series.mentor_id == user.id { return series }
  fail calls.not_found(no_such_series)
}

pub fn own_draft(db: State, user: User, id: Str) -> Series {
  series = own_series(db, user, id)
  if series.status is not :draft {
    fail calls.forbidden("This series has been opened, and only a draft can be changed.")
  }

  series
}

pub fn own_offer(db: State, user: User, series_id: Str, id: Str) -> ScriptedOffer {
  claim if succeeds { db.offers.get((series_id, id))?.owner == user.id }

  check_mentor(user)
  gone = calls.not_found("That offer has been removed.")
  stored = db.offers.get((series_id, id)) else fail gone
  stored.read(private_rows.read_as(user.id))?.scripted else fail gone
}
