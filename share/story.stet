// A career together with all of its series that its trainee may know so far.
import ./career { Blocker, Career, Refusal }
import ./offers { Offer, ScriptedOffer }
import ./pictures { art_of, Artwork, Picture }
import ./wording

// `offers` has one for each turn, and then the one that's on the table, if it has been released.
// There are no `lessons` until the career is over.
pub data Story {
  pictures: List<Picture>,
  offer_count: Int,
  offers: List<Offer>,
  lessons: List<Text>,
  career: Career,
}

pub fn Story.new(
  pictures: [Picture],
  script: [ScriptedOffer],
  career: Career,
  released: Size,
) -> Story {
  claim result.offers.size == min(career.turns.size + 1, min(released, script.size))
  claim every i in 0..result.offers.size { result.offers[i] == script[i].offer }
  claim if career.turns.size < script.size { result.lessons.is_empty() }

  met = script[..min(career.turns.size + 1, min(released, script.size))]
  Story {
    pictures,
    offer_count: script.size,
    offers: met.map(scripted => scripted.offer),
    lessons: if career.turns.size < script.size {
      []
    } else {
      met.map(scripted => Text(scripted.lesson))
    },
    career,
  }
}

// A story is the same whatever the later and the unreleased offers are, and whatever any client
// needs.
pub proof fn keeps_secrets(
  pictures: [Picture],
  script: [ScriptedOffer],
  other: [ScriptedOffer],
  career: Career,
  released: Size,
) {
  require script.size == other.size
  require every i in 0..min(career.turns.size + 1, min(released, script.size)) {
    identical(script[i].offer, other[i].offer) and script[i].lesson == other[i].lesson
  }

  claim Story(pictures, script, career, released) == Story(pictures, other, career, released)
}

// Returns none while the trainee is waiting, and once the career is over.
pub fn Story.on_the_table(self) -> Offer? { @offers.get(@career.turns.size) }

pub fn Story.is_over(self) -> Bool { @career.turns.size >= @offer_count }

// Whether the next offer has yet to be released.
pub fn Story.is_waiting(self) -> Bool { @offers.size <= @career.turns.size < @offer_count }

pub fn Story.art_for(self, offer: Offer) -> Artwork { art_of(@pictures, offer.license.picture_id) }

// A contract has the number of the offer that it came from.
pub fn Story.contract_name(self, turn: Size) -> Text {
  "Contract {turn + 1} with {@offers[turn].client}"
}

pub fn Story.describe(self, blocker: Blocker) -> Text {
  earlier = @offers[blocker.turn]
  kind = if earlier.license.is_exclusive { "exclusive" } else { "non-exclusive" }
  "{@contract_name(blocker.turn)} already has {kind} rights to “{@art_for(earlier).title}” for {wording.scope(blocker.overlap)}."
}

pub fn Story.explain(self, refusal: Refusal) -> Text {
  match refusal {
    :blocked(blockers) => "You can't sign that. {blockers.map(it => @describe(it)).join(" ")}"
    :not_narrower => "A counter has to leave out a region, a use or a year, and can't add any."
  }
}
