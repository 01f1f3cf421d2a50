// What the screens take for granted about the rows that refer to each other.
part of state

pub spec fn State.is_whole(self) -> Bool {
  (every id: Text {
    if @series.row(id) is some(series) {
      every offer_id in series.offer_ids { @has_offer(id, series, offer_id) }
    }
  })
    and every key: (Text, Text) {
      if @careers.row(key) is some(row) { @fits_series(key.0, row) }
    }
}

pub proof fn new_state_is_whole() { claim State {}.is_whole() }

// These let a claim look inside a private row.
pub spec fn State.career_at(self, series_id: Text, trainee_id: Text) -> Career? {
  career_in(try @careers.row((series_id, trainee_id)))
}

pub spec fn State.offer_at(self, series_id: Text, offer_id: Text) -> ScriptedOffer? {
  offer_in(try @offers.row((series_id, offer_id)))
}

pub spec fn State.class_at(self, series_id: Text, trainee_id: Text) -> Text? {
  class_in(try @careers.row((series_id, trainee_id)))
}

// How many offers have been released to a career's class. One that has no class has them all.
pub spec fn State.released_at(self, series_id: Text, trainee_id: Text) -> Int {
  offer_count = @series.row(series_id)?.offer_ids.size else 0
  class_id = @class_at(series_id, trainee_id) else return offer_count
  min(@releases.row((series_id, class_id))?.up_to else 0, offer_count)
}

// The offer that this career has to answer next.
pub spec fn State.next_offer(self, series_id: Text, career: Career) -> ScriptedOffer? {
  @offer_at(series_id, try @series.row(series_id)?.offer_ids.get(career.turns.size))
}

// Whether this offer is saved, its series' mentor can read it, and its picture is in that series.
fn State.has_offer(self, series_id: Str, series: Series, offer_id: Str) -> Bool {
  row = @offers.get((series_id, offer_id)) else return false
  picture_id = offer_in(row).offer.license.picture_id
  row.owner == series.mentor_id and series.pictures.any(picture => picture.id == picture_id)
}

fn State.has_offers(self, id: Str, series: Series) -> Bool {
  claim result == every offer_id in series.offer_ids { @has_offer(id, series, offer_id) }

  for offer_id in series.offer_ids {
    if not @has_offer(id, series, offer_id) { return false }
  }

  true
}

fn State.fits_series(self, series_id: Str, row: Private<SavedCareer>) -> Bool {
  @series.get(series_id) is some(series)
    and series.status is not :draft
    and career_in(row).turns.size <= series.offer_ids.size
}
