// The pictures in a mentor's draft.
import calls { Edit, Seen }
import unicode
import server/backend { Tx, User }
import ../share/pictures { Artwork, max_pictures, Picture }
import ./access
import ./state { Series, State }

export mutation add(
  user: User,
  edit db: State,
  edit tx: Tx,
  series_id: Text,
  art: Artwork,
) -> Text {
  series = access.own_draft(db, user, series_id)
  if series.pictures.size >= max_pictures {
    fail calls.invalid("A series can't have more than {max_pictures} pictures.")
  }

  picture = Picture { id: tx.new_id(), art }
  check_title(series, picture)
  db.series.put(series_id, Series { ..series, pictures: series.pictures + [picture] })
  picture.id
}

export mutation update(
  user: User,
  edit db: State,
  series_id: Text,
  id: Text,
  change: Edit<Artwork>,
) -> Artwork {
  var series = access.own_draft(db, user, series_id)
  at = position_of(series, id)
  picture = Picture { id, art: change.over(series.pictures[at].art) }
  check_title(series, picture)
  series.pictures[at] = picture
  db.series.put(series_id, series)
  picture.art
}

export mutation remove(user: User, edit db: State, series_id: Text, seen: Seen<Picture>) {
  var series = access.own_draft(db, user, series_id)
  at = position_of(series, seen.value.id)
  seen.check_unchanged(series.pictures[at])
  for offer_id in series.offer_ids {
    offer = access.own_offer(db, user, series_id, offer_id).offer
    if offer.license.picture_id == seen.value.id {
      fail calls.invalid(
        "{offer.client} asks for this picture. Change or remove their offer first."
      )
    }
  }

  _ = series.pictures.remove(at)
  db.series.put(series_id, series)
}

fn position_of(series: Series, id: Str) -> Size {
  series.pictures.find_where(picture => picture.id == id)
    else fail calls.not_found("That picture has been removed.")
}

// A refusal names a picture by its title, so no two may share one.
fn check_title(series: Series, picture: Picture) {
  title = title_key(picture.art.title)
  if series.pictures.any(other => other.id != picture.id and title_key(other.art.title) == title) {
    fail calls.invalid("Another picture in this series has that title.")
  }
}

// A page draws any run of spaces as one, and some characters not at all.
fn title_key(title: Str) -> Text {
  visible = unicode.split_where(title, unicode.is_default_ignorable).join("")
  unicode.name_key(unicode.words(visible).join(" "))
}
