// Where a mentor writes their series.
import calls { Edit, Seen }
import server/backend { Tx, User }
import server/private_rows { Private }
import server/store
import ../share/offers { ScriptedOffer }
import ../share/pictures { Picture }
import ./access
import ./sample
import ./state { Audience, Heading, Release, SavedOffer, Series, State, Status }

pub data Summary {
  key id: Text,
  heading: Heading,
  status: Status,
  pictures: List<Picture>,
  offer_count: Int,
  trainee_count: Int,
}

pub data Entry { key id: Text, scripted: ScriptedOffer }

// All that a mentor has written for one series.
pub data Script {
  id: Text,
  heading: Heading,
  status: Status,
  pictures: List<Picture>,
  entries: List<Entry>,
  audience: Audience,
}

export query list(user: User, db: State) -> List<Summary> {
  access.own_series_ids(db, user).map(id => {
    Series { heading, status, pictures, offer_ids, .. } = access.own_series(db, user, id)
    trainee_count = db.careers.count_under(id)
    Summary { id, heading, status, pictures, offer_count: offer_ids.size, trainee_count }
  })
}

export query script(user: User, db: State, id: Text) -> Script {
  Series { heading, status, pictures, offer_ids, audience, .. } = access.own_series(db, user, id)
  entries = offer_ids.map(offer_id => Entry {
    id: offer_id,
    scripted: access.own_offer(db, user, id, offer_id),
  })

  Script { id, heading, status, pictures, entries, audience }
}

export mutation create(user: User, edit db: State, edit tx: Tx, heading: Heading) -> Text {
  add_draft(user, edit db, edit tx, heading, [], [])
}

export mutation add_sample(user: User, edit db: State, edit tx: Tx) -> Text {
  add_draft(user, edit db, edit tx, sample.heading, sample.portfolio, sample.script)
}

export mutation duplicate(user: User, edit db: State, edit tx: Tx, id: Text) -> Text {
  Script { heading, pictures, entries, audience, .. } = script(user, db, id)
  title = state.Title.of("{heading.title} (copy)") else heading.title
  add_draft(
    user,
    edit db,
    edit tx,
    Heading { ..heading, title },
    pictures,
    entries.map(entry => entry.scripted),
    audience: audience,
  )
}

// Returns the new series' id.
fn add_draft(
  user: User,
  edit db: State,
  edit tx: Tx,
  heading: Heading,
  pictures: [Picture],
  offers: [ScriptedOffer],
  audience: Audience = :everyone,
) -> Text {
  access.check_mentor(user)
  id = tx.new_id()
  var offer_ids = List<Text>()
  for at, scripted in offers {
    invariant offer_ids.size == at
    invariant every i, added in offer_ids {
      db.offers.row((id, added))?.owner == user.id and db.offer_at(id, added) == offers[i]
    }

    offer_id = tx.new_id()
    db.offers.insert((id, offer_id), Private(user.id, SavedOffer { scripted }))
    offer_ids.push(offer_id)
  }

  db.series.insert(id, Series { mentor_id: user.id, heading, pictures, offer_ids, audience })
  id
}

export mutation rename(user: User, edit db: State, id: Text, change: Edit<Heading>) -> Heading {
  series = access.own_draft(db, user, id)
  heading = change.over(series.heading)
  db.series.put(id, Series { ..series, heading })
  heading
}

export mutation set_status(user: User, edit db: State, seen: Seen<Script>, status: Status) {
  id = seen.value.id
  series = access.own_series(db, user, id)
  seen.check_unchanged(script(user, db, id))
  if status is not :draft and series.offer_ids.is_empty() {
    fail calls.invalid("Write at least one offer first.")
  }

  if status is :draft and db.careers.count_under(id) > 0 {
    fail calls.invalid("A trainee has begun this series, so it can't change. Edit a copy instead.")
  }

  if status is :draft {
    prove every trainee_id: Text { db.careers.row((id, trainee_id)) is none }
    put_classes_back(edit db.releases, id)
  }

  db.series.put(id, Series { ..series, status })
}

fn put_classes_back(edit releases: store.Table<(Text, Text), Release>, series_id: Text) {
  claim every key: (Text, Text) {
    releases.row(key)
      == if key.0 == series_id {
        at_offer_1((old releases).row(key))
      } else {
        (old releases).row(key)
      }
  }

  keys = releases.all().under(series_id).keys()
  for done, key in keys {
    invariant every other: (Text, Text) {
      was = (old releases).row(other)
      releases.row(other) == if keys[..done].has(other) { at_offer_1(was) } else { was }
    }

    _ = releases.update(key, release => { release.up_to = 1 })
  }
}

spec fn at_offer_1(release: Release?) -> Release? {
  Release { order: (try release).order, up_to: 1 }
}

export mutation delete(user: User, edit db: State, seen: Seen<Script>) {
  id = seen.value.id
  series = access.own_draft(db, user, id)
  seen.check_unchanged(script(user, db, id))
  for offer_id in series.offer_ids { db.offers.remove((id, offer_id)) }
  _ = db.releases.remove_range(:under(id))
  db.series.remove(id)
}
