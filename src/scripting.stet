// The offers in a mentor's draft.
import calls { Edit, Seen }
import server/backend { Tx, User }
import server/private_rows { Private }
import ../share/offers { max_offers, ScriptedOffer }
import ../share/ordering
import ./access
import ./state { SavedOffer, Series, State }
import ./studio { Entry }

export mutation add(
  user: User,
  edit db: State,
  edit tx: Tx,
  series_id: Text,
  scripted: ScriptedOffer,
) -> Text {
  series = access.own_draft(db, user, series_id)
  if series.offer_ids.size >= max_offers {
    fail calls.invalid("A series can't have more than {max_offers} offers.")
  }

  check_picture(series, scripted)
  id = tx.new_id()
  db.offers.insert((series_id, id), Private(user.id, SavedOffer { scripted }))
  db.series.put(series_id, Series { ..series, offer_ids: series.offer_ids + [id] })
  id
}

export mutation update(
  user: User,
  edit db: State,
  series_id: Text,
  id: Text,
  change: Edit<ScriptedOffer>,
) -> ScriptedOffer {
  series = access.own_draft(db, user, series_id)
  scripted = change.over(access.own_offer(db, user, series_id, id))
  check_picture(series, scripted)
  db.offers.put((series_id, id), Private(user.id, SavedOffer { scripted }))
  scripted
}

export mutation remove(user: User, edit db: State, series_id: Text, seen: Seen<Entry>) {
  id = seen.value.id
  series = access.own_draft(db, user, series_id)
  seen.check_unchanged(Entry { id, scripted: access.own_offer(db, user, series_id, id) })
  db.offers.remove((series_id, id))
  db.series.put(series_id, Series { ..series, offer_ids: series.offer_ids.filter(it => it != id) })
}

// Puts an offer just before another, or last if `before` is none.
export mutation move(user: User, edit db: State, series_id: Text, id: Text, before: Text?) {
  series = access.own_draft(db, user, series_id)
  offer_ids = ordering.moved(series.offer_ids, id, before)
    else fail calls.invalid("The offers have changed since you saw them. Try again.")
  db.series.put(series_id, Series { ..series, offer_ids })
}

fn check_picture(series: Series, scripted: ScriptedOffer) {
  if not series.pictures.any(picture => picture.id == scripted.offer.license.picture_id) {
    fail calls.invalid("Choose one of this series' pictures.")
  }
}
