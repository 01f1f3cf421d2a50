// Who may play a mentor's series, and how far.
import calls { Seen }
import server/backend { User }
import ../share/progress { Progress }
import ./access
import ./state { Audience, Release, Series, State }
import ./studio { Script }

export mutation set_audience(user: User, edit db: State, seen: Seen<Script>, audience: Audience) {
  id = seen.value.id
  series = access.own_series(db, user, id)
  seen.check_unchanged(studio.script(user, db, id))
  if audience == series.audience { return }
  if db.careers.count_under(id) > 0 {
    fail calls.invalid("A trainee has begun this series, so who it's for can't change.")
  }

  prove every trainee_id: Text { db.careers.row((id, trainee_id)) is none }
  _ = db.releases.remove_range(:under(id))
  db.series.put(id, Series { ..series, audience })
}

pub data GivenClass { key id: Text, name: Text, up_to: Int }

// The classes that have a series, in the order that they were given it.
export query list(user: User, db: State, series_id: Text) -> List<GivenClass> {
  _ = access.own_series(db, user, series_id)
  given = db.releases.all().under(series_id).to_list().sorted_by(((_, release)) => release.order)
  given.map(((key, release)) => GivenClass {
    id: key.1,
    name: access.own_class(db, user, key.1).name,
    up_to: release.up_to,
  })
}

// Giving it again does nothing, so the class keeps its place.
export mutation give(user: User, edit db: State, series_id: Text, class_id: Text) {
  series = access.own_series(db, user, series_id)
  _ = access.own_class(db, user, class_id)
  if series.audience is :everyone {
    fail calls.invalid("This series is for everyone. Make it one for classes first.")
  }

  if db.releases.has((series_id, class_id)) { return }
  last = db.releases.all().under(series_id).values().map(release => release.order).max() else 0
  db.releases.insert((series_id, class_id), Release { order: last + 1 })
}

export mutation take_back(user: User, edit db: State, series_id: Text, class_id: Text) {
  _ = access.own_class(db, user, class_id)
  if access.has_career_in(db, user, series_id, class_id) {
    fail calls.invalid("A trainee has begun this series in that class, so it can't be taken back.")
  }

  db.releases.remove((series_id, class_id))
}

// `seen` is how far the screen showed the class as released. It keeps a late "Release offer 4" from
// lowering a release that has gone further since.
export mutation release(
  user: User,
  edit db: State,
  series_id: Text,
  class_id: Text,
  seen: Seen<Int>,
  up_to: Int,
) {
  series = access.own_series(db, user, series_id)
  was = access.own_release(db, user, series_id, class_id)
  seen.check_unchanged(was.up_to)
  if series.status is :draft {
    fail calls.invalid("Open this series before you release its offers.")
  }

  if not 1 <= up_to <= series.offer_ids.size {
    fail calls.invalid("Choose an offer from 1 to {series.offer_ids.size}.")
  }

  if access.most_settled(db, user, series_id, class_id) is some(settled) {
    furthest = Progress { settled, released: was.up_to, offer_count: series.offer_ids.size }
    reached = furthest.reached()
    if up_to < reached {
      fail calls.invalid("Someone in this class has reached offer {reached}, so it stays released.")
    }
  }

  db.releases.put((series_id, class_id), Release { ..was, up_to })
}
