// Who can see and begin a series. Nothing calls this code, which is here to be proved.
import server/backend { Tx, User }
import ../careers
import ../catalog { Listing }
import ../roles { Role }
import ../state { State }

spec fn is_open_and_meant_for(db: State, series_id: Text, user_id: Text) -> Bool {
  db.series.row(series_id) is some(series)
    and series.status is :open
    and (series.audience is :everyone
      or any class_id: Text { db.reaches(series_id, class_id, user_id) })
}

// The store's rules would allow a server that let nobody begin, or chose any of their classes.
pub fn begin(user: User, edit db: State, edit tx: Tx, series_id: Text) {
  spec has_begun = (old db).careers.row((series_id, user.id)) is not none
  claim succeeds
    == (has_begun
      or (is_open_and_meant_for(old db, series_id, user.id)
        and (old db).series.row(series_id)?.mentor_id != user.id))
  claim if has_begun { identical(db, old db) }

  claim if succeeds and not has_begun and db.series.row(series_id)?.audience == :classes {
    db.class_at(series_id, user.id) is some(own)
      and db.reaches(series_id, own, user.id)
      and every other: Text {
        not db.reaches(series_id, other, user.id)
          or db.order_at(series_id, own) <= db.order_at(series_id, other)
      }
  }

  careers.begin(user, edit db, edit tx, series_id)
}

pub fn ask_for_card(user: User, db: State, series_id: Text) -> Listing {
  claim succeeds
    == (db.series.row(series_id) is some(series)
      and (db.careers.row((series_id, user.id)) is not none
        or is_open_and_meant_for(db, series_id, user.id)
        or (series.status is :open
          and (series.mentor_id == user.id or user.role >= Role.admin.rank()))))

  catalog.one(user, db, series_id)
}
