// What the screens take for granted about the rows that refer to each other.
part of state

pub spec fn State.is_whole(self) -> Bool {
  (every id: Text {
    if @series.row(id) is some(series) {
      every offer_id in series.offer_ids { @has_offer(id, series, offer_id) }
    }
  })
    and (every key: (Text, Text) {
      if @careers.row(key) is some(row) { @fits_series(key.0, row) and @fits_class(key.0, row) }
    })
    and every key: (Text, Text) {
      if @releases.row(key) is some(release) { @can_have(key.0, key.1, release) }
    }
}

pub proof fn new_state_is_whole() { claim State {}.is_whole() }

// These let a claim look inside a private row.
pub spec fn State.career_at(self, series_id: Text, trainee_id: Text) -> Career? {
  career_in(try @careers.row((series_id, trainee_id)))
}

pub spec fn State.offer_at(self, series_id: Text, offer_id: Text) -> ScriptedOffer? {
  offer_in(try @offers.row((series_id, offer_id)))
}

pub spec fn State.class_at(self, series_id: Text, trainee_id: Text) -> Text? {
  class_in(try @careers.row((series_id, trainee_id)))
}

// Whether a class has been given a series, and has this member.
pub spec fn State.reaches(self, series_id: Text, class_id: Text, member_id: Text) -> Bool {
  @releases.row((series_id, class_id)) is not none
    and @classes.row(class_id) is some(class)
    and class.member_ids.has(member_id)
}

pub spec fn State.order_at(self, series_id: Text, class_id: Text) -> Int {
  @releases.row((series_id, class_id))?.order else 0
}

// How many offers have been released to a career's class. One that has no class has them all.
pub spec fn State.released_at(self, series_id: Text, trainee_id: Text) -> Int {
  offer_count = @series.row(series_id)?.offer_ids.size else 0
  class_id = @class_at(series_id, trainee_id) else return offer_count
  min(@releases.row((series_id, class_id))?.up_to else 0, offer_count)
}

// How many offers a trainee has been shown.
pub spec fn State.reached_at(self, series_id: Text, trainee_id: Text) -> Int {
  career = @career_at(series_id, trainee_id) else return 0
  min(career.turns.size + 1, @released_at(series_id, trainee_id))
}

// The offer that this career has to answer next.
pub spec fn State.next_offer(self, series_id: Text, career: Career) -> ScriptedOffer? {
  @offer_at(series_id, try @series.row(series_id)?.offer_ids.get(career.turns.size))
}

// Whether this offer is saved, its series' mentor can read it, and its picture is in that series.
fn State.has_offer(self, series_id: Str, series: Series, offer_id: Str) -> Bool {
  row = @offers.get((series_id, offer_id)) else return false
  picture_id = offer_in(row).offer.license.picture_id
  row.owner == series.mentor_id and series.pictures.any(picture => picture.id == picture_id)
}

fn State.has_offers(self, id: Str, series: Series) -> Bool {
  claim result == every offer_id in series.offer_ids { @has_offer(id, series, offer_id) }

  for offer_id in series.offer_ids {
    if not @has_offer(id, series, offer_id) { return false }
  }

  true
}

fn State.fits_series(self, series_id: Str, row: Private<SavedCareer>) -> Bool {
  @series.get(series_id) is some(series)
    and series.status is not :draft
    and career_in(row).turns.size <= series.offer_ids.size
}

// Whether a career has a class just if its series is for classes, and hasn't gone past its release.
fn State.fits_class(self, series_id: Str, row: Private<SavedCareer>) -> Bool {
  class_id = class_in(row) else return @series.get(series_id)?.audience == :everyone
  @releases.get((series_id, class_id)) is some(release)
    and career_in(row).turns.size <= release.up_to
}

// Whether a release is of a series for classes, to a class of its mentor's, and up to an offer that
// it may be.
fn State.can_have(self, series_id: Str, class_id: Str, release: Release) -> Bool {
  @series.get(series_id) is some(series)
    and series.audience is :classes
    and @classes.get(class_id)?.mentor_id == series.mentor_id
    and release.up_to <= if series.status is :draft { 1 } else { series.offer_ids.size }
}
