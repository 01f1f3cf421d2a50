// What a license covers, and when two of them can't both be signed. A *right* is the use of one
// picture in one region, in one way, for one year.
part proofs/rights

pub table Region | label: Str {
  north_america  | "North America"
  latin_america  | "Latin America"
  europe         | "Europe"
  africa         | "Africa"
  asia           | "Asia"
  oceania        | "Oceania"
}

pub table Use | label: Str {
  books       | "Books"
  editorial   | "Editorial"
  advertising | "Advertising"
  packaging   | "Packaging"
  products    | "Products"
  digital     | "Digital"
}

pub const final_year = 10
pub const rights_per_picture = Region.all.size * Use.all.size * final_year

pub type Year = Int where 1 <= it <= final_year, "Choose a year from 1 to 10."

pub spec fn years() -> [Int] { range_list(1, final_year + 1) }

// Both ends are included.
pub data Period { first: Year, last: Year }
  where first <= last, "The last year can't come before the first."

pub fn Period.has(self, year: Int) -> Bool { @first <= year <= @last }
pub fn Period.length(self) -> Year { @last - @first + 1 }

// These lists are read as sets, so neither their order nor a repeat makes a difference.
pub type Regions = List<Region> where 1 <= it.size <= Region.all.size, "Choose at least one region."
pub type Uses = List<Use> where 1 <= it.size <= Use.all.size, "Choose at least one use."

pub data Scope { regions: Regions, uses: Uses, period: Period }

pub fn Scope.has(self, region: Region, use: Use, year: Int) -> Bool {
  claim result
    == (@regions.has(region) and @uses.has(use) and @period.first <= year <= @period.last)

  @regions.has(region) and @uses.has(use) and @period.has(year)
}

// These are for claims that count a picture's rights one by one.
pub spec data Right { region: Region, use: Use, year: Int }

pub spec fn all_rights() -> [Right] {
  opaque

  Region.all.flat_map(rights_in)
}

spec fn rights_in(region: Region) -> [Right] { Use.all.flat_map(use => rights_for(region, use)) }

spec fn rights_for(region: Region, use: Use) -> [Right] {
  years().map(year => Right { region, use, year })
}

pub proof fn each_right_is_listed() { claim all_rights().size == rights_per_picture }

pub spec fn Scope.covers(self, right: Right) -> Bool {
  @regions.has(right.region)
    and @uses.has(right.use)
    and @period.first <= right.year <= @period.last
}

pub fn Scope.right_count(self) -> Int {
  claim result == all_rights().count(right => @covers(right))
  claim 1 <= result <= rights_per_picture

  proof rights_multiply(self)
  @region_count() * @use_count() * @period.length()
}

fn Scope.region_count(self) -> Int { Region.all.count(region => @regions.has(region)) }
fn Scope.use_count(self) -> Int { Use.all.count(use => @uses.has(use)) }

pub proof fn part_has_no_more_rights(part: Scope, whole: Scope) {
  require part.is_within(whole)
  claim part.right_count() <= whole.right_count()

  prove part.region_count() <= whole.region_count()
  prove part.use_count() <= whole.use_count()
  prove part.region_count() * part.use_count() <= whole.region_count() * whole.use_count()
}

// Whether this has a right that the other doesn't.
pub spec fn Scope.goes_beyond(self, other: Scope) -> Bool {
  any region: Region, use: Use, year: Year {
    @has(region, use, year) and not other.has(region, use, year)
  }
}

pub fn Scope.is_within(self, other: Scope) -> Bool {
  claim result == not @goes_beyond(other)

  @regions.all(region => other.regions.has(region))
    and @uses.all(use => other.uses.has(use))
    and other.period.has(@period.first)
    and other.period.has(@period.last)
}

// Returns the rights that are in both, or none if there aren't any.
pub fn Scope.shared_with(self, other: Scope) -> Scope? {
  claim every region: Region, use: Use, year: Year {
    (result is some(shared) and shared.has(region, use, year))
      == (@has(region, use, year) and other.has(region, use, year))
  }

  regions = @regions.filter(region => other.regions.has(region))
  uses = @uses.filter(use => other.uses.has(use))
  first = max(@period.first, other.period.first)
  last = min(@period.last, other.period.last)
  if regions.is_empty() or uses.is_empty() or first > last { return none }
  Scope { regions, uses, period: Period { first, last } }
}

pub data License { picture_id: Text, scope: Scope, is_exclusive: Bool }

pub fn License.grants(self, picture_id: Str, region: Region, use: Use, year: Int) -> Bool {
  @picture_id == picture_id and @scope.has(region, use, year)
}

// The brief's rule, a right at a time: one of them is exclusive, and they have some picture,
// region, use and year in common.
pub spec fn clash(a: License, b: License) -> Bool {
  (a.is_exclusive or b.is_exclusive)
    and a.picture_id == b.picture_id
    and any region: Region, use: Use, year: Year {
      a.scope.has(region, use, year) and b.scope.has(region, use, year)
    }
}

// Returns the rights that keep these two from both being signed, or none if they can be.
pub fn License.overlap(self, other: License) -> Scope? {
  claim (result is not none) == clash(self, other)
  claim if result is some(shared) {
    every region: Region, use: Use, year: Year {
      shared.has(region, use, year)
        == (@scope.has(region, use, year) and other.scope.has(region, use, year))
    }
  }

  if @picture_id != other.picture_id or not (@is_exclusive or other.is_exclusive) { return none }
  @scope.shared_with(other.scope)
}
