// Where a mentor writes their series.
import calls { Edit, Seen }
import server/backend { Tx, User }
import ../share/offers { ScriptedOffer }
import ../share/pictures { Picture }
import ./access
import ./state { Heading, Series, State, Status }

pub data Summary {
  key id: Text,
  heading: Heading,
  status: Status,
  pictures: List<Picture>,
  offer_count: Int,
}

pub data Entry { key id: Text, scripted: ScriptedOffer }

// All that a mentor has written for one series.
pub data Script {
  id: Text,
  heading: Heading,
  status: Status,
  pictures: List<Picture>,
  entries: List<Entry>,
}

export query list(user: User, db: State) -> List<Summary> {
  access.own_series_ids(db, user).map(id => {
    Series { heading, status, pictures, offer_ids, .. } = access.own_series(db, user, id)
    Summary { id, heading, status, pictures, offer_count: offer_ids.size }
  })
}

export query script(user: User, db: State, id: Text) -> Script {
  Series { heading, status, pictures, offer_ids, .. } = access.own_series(db, user, id)
  entries = offer_ids.map(offer_id => Entry {
    id: offer_id,
    scripted: access.own_offer(db, user, id, offer_id),
  })

  Script { id, heading, status, pictures, entries }
}

export mutation create(user: User, edit db: State, edit tx: Tx, heading: Heading) -> Text {
  access.check_mentor(user)
  id = tx.new_id()
  db.series.insert(id, Series { mentor_id: user.id, heading })
  id
}

export mutation rename(user: User, edit db: State, id: Text, change: Edit<Heading>) -> Heading {
  series = access.own_draft(db, user, id)
  heading = change.over(series.heading)
  db.series.put(id, Series { ..series, heading })
  heading
}

export mutation delete(user: User, edit db: State, seen: Seen<Script>) {
  id = seen.value.id
  series = access.own_draft(db, user, id)
  seen.check_unchanged(script(user, db, id))
  for offer_id in series.offer_ids { db.offers.remove((id, offer_id)) }
  db.series.remove(id)
}
