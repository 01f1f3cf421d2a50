// A mentor's classes.
import calls { Edit, Seen }
import server/backend { Tx, User }
import server/store
import ./access
import ./account
import ./state { Class, ClassName, database, Release, State }

pub data ClassSummary { key id: Text, name: ClassName, member_count: Int }

export query list(user: User, db: State) -> List<ClassSummary> {
  access.own_class_ids(db, user).map(id => one(user, db, id))
}

export query one(user: User, db: State, id: Text) -> ClassSummary {
  class = access.own_class(db, user, id)
  ClassSummary { id, name: class.name, member_count: class.member_ids.size }
}

pub data Member { key id: Text, name: Text, email: Text, is_invited: Bool }

// Reading the accounts needs a port, so this can't take the State.
export query members(user: User, id: Text) -> List<Member> {
  db = database.state()
  access.own_class(db, user, id).member_ids.filter_map(member_id => {
    found = try database.members().get(member_id)  // They may have been withdrawn just now.
    name = account.name_of(db, member_id)
    Member { id: member_id, name, email: found.name, is_invited: found.invited }
  })
}

export mutation create(user: User, edit db: State, edit tx: Tx, name: ClassName) -> Text {
  access.check_mentor(user)
  id = tx.new_id()
  db.classes.insert(id, Class { mentor_id: user.id, name })
  id
}

export mutation rename(user: User, edit db: State, id: Text, change: Edit<ClassName>) -> ClassName {
  class = access.own_class(db, user, id)
  name = change.over(class.name)
  db.classes.put(id, Class { ..class, name })
  name
}

export mutation delete(user: User, edit db: State, seen: Seen<ClassSummary>) {
  id = seen.value.id
  seen.check_unchanged(one(user, db, id))
  check_no_careers(db, user, id)
  take_every_series_back(edit db.releases, id)
  db.classes.remove(id)
}

fn check_no_careers(db: State, user: User, id: Text) {
  claim if succeeds {
    every series_id: Text, trainee_id: Text {
      db.releases.row((series_id, id)) is none or db.class_at(series_id, trainee_id) != id
    }
  }

  keys = db.releases.all().keys()
  for done, key in keys {
    invariant every series_id: Text, trainee_id: Text {
      not keys[..done].has((series_id, id)) or db.class_at(series_id, trainee_id) != id
    }

    if key.1 == id and access.has_career_in(db, user, key.0, id) {
      fail calls.invalid("A trainee has begun a series in this class, so it can't be deleted.")
    }
  }
}

fn take_every_series_back(edit releases: store.Table<(Text, Text), Release>, class_id: Text) {
  claim every key: (Text, Text) {
    releases.row(key) == if key.1 == class_id { none } else { (old releases).row(key) }
  }

  for key in releases.all().keys() {
    if key.1 == class_id { releases.remove(key) }
  }
}
