// Where a mentor writes their series.
import calls { Edit, Seen }
import server/backend { Staff, Tx }
import ../share/pictures { Picture }
import ./access
import ./state { Heading, Series, State, Status }

pub data Summary { key id: Text, heading: Heading, status: Status, pictures: List<Picture> }

// All that a mentor has written for one series.
pub data Script { id: Text, heading: Heading, status: Status, pictures: List<Picture> }

export query list(mentor: Staff, db: State) -> List<Summary> {
  access.own_series_ids(db, mentor).map(id => {
    series = access.own_series(db, mentor, id)
    Summary { id, heading: series.heading, status: series.status, pictures: series.pictures }
  })
}

export query script(mentor: Staff, db: State, id: Text) -> Script {
  series = access.own_series(db, mentor, id)
  Script { id, heading: series.heading, status: series.status, pictures: series.pictures }
}

export mutation create(mentor: Staff, edit db: State, edit tx: Tx, heading: Heading) -> Text {
  id = tx.new_id()
  db.series.insert(id, Series { mentor_id: mentor.id, heading })
  id
}

export mutation rename(mentor: Staff, edit db: State, id: Text, change: Edit<Heading>) -> Heading {
  series = access.own_draft(db, mentor, id)
  heading = change.over(series.heading)
  db.series.put(id, Series { ..series, heading })
  heading
}

export mutation delete(mentor: Staff, edit db: State, seen: Seen<Script>) {
  id = seen.value.id
  _ = access.own_draft(db, mentor, id)
  seen.check_unchanged(script(mentor, db, id))
  db.series.remove(id)
}
