// What a client offers, what they secretly need, and what a counter pays.
import ./rights { final_year, License, Region, Scope, Use, Year }

pub const max_offers = 30

pub type ClientName = Text
  where not it.is_blank() and it.char_count() <= 60, "Name the client in up to 60 characters."

pub type Paragraph = Text where it.char_count() <= 600, "Keep this to 600 characters."
pub type Fee = Int where 1 <= it <= 1_000_000, "Enter a fee from $1 to $1,000,000."

// How many counters a client will hear. They walk away if they turn down the last.
pub type Patience = Int where 1 <= it <= 3, "Choose from 1 to 3 counters."

// All that a trainee is told when they meet a client.
pub data Offer {
  client: ClientName,
  pitch: Paragraph,
  license: License,
  fee: Fee,
  patience: Patience,
}

// The least that a client will settle for.
pub data Needs {
  regions: List<Region> = [],
  uses: List<Use> = [],
  min_years: Year = 1,
  latest_start: Year = final_year,
} where regions.size <= Region.all.size and uses.size <= Use.all.size

pub fn Needs.are_met_by(self, scope: Scope) -> Bool {
  claim result
    == ((every region in @regions { scope.regions.has(region) })
      and (every use in @uses { scope.uses.has(use) })
      and rights.years().count(year => scope.period.has(year)) >= @min_years
      and any year in 1..=@latest_start { scope.period.has(year) })

  prove scope.period.has(scope.period.first)
  @regions.all(region => scope.regions.has(region))
    and @uses.all(use => scope.uses.has(use))
    and scope.period.length() >= @min_years
    and scope.period.first <= @latest_start
}

// An offer as its mentor sees it. A trainee is shown the lesson once their career is over.
pub data ScriptedOffer { offer: Offer, needs: Needs, lesson: Paragraph }
  where needs.are_met_by(offer.license.scope),
    "The public terms have to meet the client's hidden needs. Check the years in both."

// Whether these terms leave something out of the offer's, and add nothing.
pub fn Offer.is_narrowed_by(self, scope: Scope) -> Bool {
  claim result == (@license.scope.goes_beyond(scope) and not scope.goes_beyond(@license.scope))

  scope.is_within(@license.scope) and not @license.scope.is_within(scope)
}

// Whether this is half of the fee, plus the other half by the share of the rights, rounded down, or
// $1 if that comes to less. To stay exact, it counts in parts of a dollar.
pub spec fn Offer.pays(self, scope: Scope, dollars: Int) -> Bool {
  (asked, granted) = (@license.scope.right_count(), scope.right_count())
  parts_per_dollar = 2 * asked
  earned = @fee * asked + @fee * granted
  if earned < parts_per_dollar { return dollars == 1 }
  dollars * parts_per_dollar <= earned < (dollars + 1) * parts_per_dollar
}

// Half of the fee is for the picture itself, and the other half follows the number of rights.
pub fn Offer.fee_for(self, scope: Scope) -> Int {
  require scope.is_within(@license.scope)
  claim @pays(scope, result)
  claim @fee / 2 <= result <= @fee
  claim if scope == @license.scope { result == @fee }

  proof rights.part_has_no_more_rights(scope, @license.scope)
  asked = @license.scope.right_count()
  max(1, @fee * (asked + scope.right_count()) / (2 * asked))
}

// The fee isn't a `Fee`, since earlier releases signed some contracts for $0.
pub data Contract { license: License, fee: Int }

pub fn Offer.contract_for(self, scope: Scope) -> Contract {
  require scope.is_within(@license.scope)

  Contract { license: License { ..@license, scope }, fee: @fee_for(scope) }
}
