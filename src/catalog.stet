// The series that someone can play.
import server/backend { User }
import ./access
import ./account
import ./state { Heading, State }

pub data Listing { key id: Text, heading: Heading, mentor: Text }

export query list(_user: User, db: State) -> List<Listing> {
  access.listed_series(db).map(((id, series)) => Listing {
    id,
    heading: series.heading,
    mentor: account.name_of(db, series.mentor_id),
  })
}
