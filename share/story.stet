// A career together with all of its series that its trainee may know so far.
import ./career { Blocker, Career, Refusal }
import ./offers { Offer, ScriptedOffer }
import ./pictures { art_of, Artwork, Picture }
import ./progress { Progress }
import ./wording

// `offers` has one for each turn, and then the one that's on the table, if it has been released.
// There are no `lessons` until the career is over.
pub data Story {
  pictures: List<Picture>,
  offer_count: Int,
  offers: List<Offer>,
  lessons: List<Text>,
  career: Career,
}

pub fn Story.new(
  pictures: [Picture],
  script: [ScriptedOffer],
  career: Career,
  released: Size,
) -> Story {
  claim result.offers.size == min(career.turns.size + 1, min(released, script.size))
  claim every i in 0..result.offers.size { result.offers[i] == script[i].offer }
  claim if career.turns.size < script.size { result.lessons.is_empty() }

  progress = Progress {
    settled: career.turns.size,
    released: min(released, script.size),
    offer_count: script.size,
  }

  met = script[..progress.reached()]
  Story {
    pictures,
    offer_count: script.size,
    offers: met.map(scripted => scripted.offer),
    lessons: if progress.is_over() { met.map(scripted => Text(scripted.lesson)) } else { [] },
    career,
  }
}

// A story is the same whatever the later and the unreleased offers are, and whatever any client
// needs.
pub proof fn keeps_secrets(
  pictures: [Picture],
  script: [ScriptedOffer],
  other: [ScriptedOffer],
  career: Career,
  released: Size,
) {
  require script.size == other.size
  require every i in 0..min(career.turns.size + 1, min(released, script.size)) {
    identical(script[i].offer, other[i].offer) and script[i].lesson == other[i].lesson
  }

  claim Story(pictures, script, career, released) == Story(pictures, other, career, released)
}

// Returns none while the trainee is waiting, and once the career is over.
pub fn Story.on_the_table(self) -> Offer? { @offers.get(@career.turns.size) }

// A story can't tell that an offer is released until its trainee has reached it.
pub fn Story.progress(self) -> Progress {
  Progress { settled: @career.turns.size, released: @offers.size, offer_count: @offer_count }
}

pub fn Story.art_for(self, offer: Offer) -> Artwork { art_of(@pictures, offer.license.picture_id) }

// A contract has the number of the offer that it came from.
pub fn Story.contract_name(self, turn: Size) -> Text {
  "Contract {turn + 1} with {@offers[turn].client}"
}

pub fn Story.describe(self, blocker: Blocker) -> Text {
  earlier = @offers[blocker.turn]
  kind = if earlier.license.is_exclusive { "exclusive" } else { "non-exclusive" }
  "{@contract_name(blocker.turn)} already has {kind} rights to “{@art_for(earlier).title}” for {wording.scope(blocker.overlap)}."
}

pub fn Story.explain(self, refusal: Refusal) -> Text {
  match refusal {
    :blocked(blockers) => "You can't sign that. {blockers.map(it => @describe(it)).join(" ")}"
    :not_narrower => "A counter has to leave out a region, a use or a year, and can't add any."
  }
}
