// The series that someone can play.
import server/backend { User }
import ./access
import ./account
import ./state { Heading, State }

pub data Listing { key id: Text, heading: Heading, mentor: Text }

export query list(user: User, db: State) -> List<Listing> {
  access.listed_series_ids(db, user).map(id => one(user, db, id))
}

export query one(user: User, db: State, id: Text) -> Listing {
  series = access.listed_series(db, user, id)
  Listing { id, heading: series.heading, mentor: account.name_of(db, series.mentor_id) }
}
