// Who has each right to a picture.
import ./rights { License, Region, Use, Year }
import ./story { Story }
import ./wording

pub type Holding = free | shared | exclusive

pub fn Holding.allows(self, license: License) -> Bool {
  self is :free or (self is :shared and not license.is_exclusive)
}

pub data Licensee { client: Text, license: License }

spec fn reaches(license: License, picture_id: Str, region: Region, use: Use) -> Bool {
  license.picture_id == picture_id
    and license.scope.regions.has(region)
    and license.scope.uses.has(use)
}

// Those who may use this picture in this way in this region, in any year.
pub fn licensees(story: Story, picture_id: Str, region: Region, use: Use) -> List<Licensee> {
  claim every turn in story.career.turns {
    if turn.outcome is :signed(contract) and reaches(contract.license, picture_id, region, use) {
      any holder in result { holder.license == contract.license }
    }
  }

  claim every holder in result {
    reaches(holder.license, picture_id, region, use) and any i, turn in story.career.turns {
      turn.outcome is :signed(contract)
        and contract.license == holder.license
        and story.offers.get(i)?.client == holder.client
    }
  }

  var found = List<Licensee>()
  for i, turn in story.career.turns {
    license = turn.contract()?.license else continue
    if license.grants(picture_id, region, use, license.scope.period.first) {
      found.push(Licensee { client: story.offers[i].client, license })
    }
  }

  found
}

pub fn holding(holders: [Licensee], year: Int) -> Holding {
  // An exclusive license is alone in its years, so the first that's found decides.
  holder = holders.first_where(it => it.license.scope.period.has(year)) else return :free
  if holder.license.is_exclusive { :exclusive } else { :shared }
}

// What the map shows for a right is what the contracts say about it.
pub proof fn map_is_true(
  story: Story,
  picture_id: Str,
  region: Region,
  use: Use,
  year: Year,
  proposed: License,
) {
  require story.career.is_sound()

  spec turns = story.career.turns
  spec is_licensed = any turn in turns {
    turn.outcome is :signed(contract) and contract.license.grants(picture_id, region, use, year)
  }

  spec is_signed_away = any turn in turns {
    turn.outcome is :signed(contract)
      and contract.license.grants(picture_id, region, use, year)
      and contract.license.is_exclusive
  }

  claim if licensees(story, picture_id, region, use) returns holders {
    (holding(holders, year) is :free) == not is_licensed
  }

  claim if licensees(story, picture_id, region, use) returns holders {
    (holding(holders, year) is :exclusive) == is_signed_away
  }

  claim if licensees(story, picture_id, region, use) returns holders {
    holding(holders, year).allows(proposed)
      == not (is_signed_away or (is_licensed and proposed.is_exclusive))
  }
}

pub fn describe(holders: [Licensee]) -> Text {
  if holders.is_empty() { return "all yours" }
  parts = holders.sorted_by(holder => holder.license.scope.period.first).map(holder => {
    how = if holder.license.is_exclusive { "exclusive to" } else { "shared with" }
    "{wording.years(holder.license.scope.period)} {how} {holder.client}"
  })

  parts.join("; ")
}
