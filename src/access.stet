// Who may see and do what. Queries and mutations get their rows from these functions, and don't
// test the user themselves.
import ./state { Series, State }

// The series that anyone who is signed in may see, by id, with the newest first.
pub fn listed_series(db: State) -> List<(Text, Series)> {
  db.series.all().reversed().to_list().filter(((_, series)) => series.status is :open)
}
