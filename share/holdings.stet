// Who has each right to a picture.
import ./rights { License, Region, Use }
import ./story { Story }
import ./wording

pub type Holding = free | shared | exclusive

pub fn Holding.allows(self, license: License) -> Bool {
  self is :free or (self is :shared and not license.is_exclusive)
}

pub data Licensee { client: Text, license: License }

// Those who may use this picture in this way in this region, in any year.
pub fn licensees(story: Story, picture_id: Str, region: Region, use: Use) -> List<Licensee> {
  var found = List<Licensee>()
  for i, turn in story.career.turns {
    license = turn.contract()?.license else continue
    if license.grants(picture_id, region, use, license.scope.period.first) {
      found.push(Licensee { client: story.offers[i].client, license })
    }
  }

  found
}

pub fn holding(holders: [Licensee], year: Int) -> Holding {
  // An exclusive license is alone in its years, so the first that's found decides.
  holder = holders.first_where(it => it.license.scope.period.has(year)) else return :free
  if holder.license.is_exclusive { :exclusive } else { :shared }
}

pub fn describe(holders: [Licensee]) -> Text {
  if holders.is_empty() { return "all yours" }
  parts = holders.sorted_by(holder => holder.license.scope.period.first).map(holder => {
    how = if holder.license.is_exclusive { "exclusive to" } else { "shared with" }
    "{wording.years(holder.license.scope.period)} {how} {holder.client}"
  })

  parts.join("; ")
}
