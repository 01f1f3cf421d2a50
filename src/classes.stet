// A mentor's classes.
import calls { Edit, Seen }
import server/backend { Tx, User }
import ./access
import ./state { Class, ClassName, State }

pub data ClassSummary { key id: Text, name: ClassName, member_count: Int }

export query list(user: User, db: State) -> List<ClassSummary> {
  access.own_class_ids(db, user).map(id => one(user, db, id))
}

export query one(user: User, db: State, id: Text) -> ClassSummary {
  class = access.own_class(db, user, id)
  ClassSummary { id, name: class.name, member_count: class.member_ids.size }
}

export mutation create(user: User, edit db: State, edit tx: Tx, name: ClassName) -> Text {
  access.check_mentor(user)
  id = tx.new_id()
  db.classes.insert(id, Class { mentor_id: user.id, name })
  id
}

export mutation rename(user: User, edit db: State, id: Text, change: Edit<ClassName>) -> ClassName {
  class = access.own_class(db, user, id)
  name = change.over(class.name)
  db.classes.put(id, Class { ..class, name })
  name
}

export mutation delete(user: User, edit db: State, seen: Seen<ClassSummary>) {
  id = seen.value.id
  seen.check_unchanged(one(user, db, id))
  db.classes.remove(id)
}
