// Terms in words, which the server's refusals and the page both use.
import ./offers { Needs }
import ./rights { final_year, Period, Region, Scope, Use }

pub fn dollars(amount: Int) -> Text { "${amount.with_commas()}" }

pub fn waiting(offer_number: Int) -> Text {
  "Waiting for your mentor to release offer {offer_number}."
}

pub fn offer_numbers(first: Int, last: Int) -> Text {
  if first == last { "offer {first}" } else { "offers {first}–{last}" }
}

// Joins words as in "a, b and c".
pub fn listed(words: [Text]) -> Text {
  last = words.last() else return ""
  if words.size == 1 { last } else { "{words[..words.size - 1].join(", ")} and {last}" }
}

pub fn regions(chosen: [Region]) -> Text {
  labels = Region.all.filter(region => chosen.has(region)).map(region => Text(region.label))
  if labels.size == Region.all.size { "every region" } else { listed(labels) }
}

pub fn uses(chosen: [Use]) -> Text {
  labels = Use.all.filter(use => chosen.has(use)).map(use => use.label.lower_ascii())
  if labels.size == Use.all.size { "every use" } else { listed(labels) }
}

pub fn years(period: Period) -> Text {
  if period.length() == 1 { "year {period.first}" } else { "years {period.first}–{period.last}" }
}

pub fn scope(terms: Scope) -> Text {
  "{uses(terms.uses)} in {regions(terms.regions)}, {years(terms.period)}"
}

pub fn needs(least: Needs) -> Text {
  var parts = List<Text>()
  if not least.uses.is_empty() { parts.push(uses(least.uses)) }
  if not least.regions.is_empty() { parts.push(regions(least.regions)) }
  if least.min_years > 1 { parts.push("at least {least.min_years} years") }
  if least.latest_start < final_year { parts.push("a start by year {least.latest_start}") }
  if parts.is_empty() { "nothing in particular" } else { parts.join(" · ") }
}
