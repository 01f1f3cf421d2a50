// The overlap is proved, but a trainee only gets it in words. So this reads those back.
import ./ledger { greedy_story }
import ./rights { final_year, License, Region, Scope, Use }

// Whether words such as "books in Europe and Asia, years 2–3" name this right.
fn names(words: Str, region: Region, use: Use, year: Int) -> Bool {
  (uses, some(rest)) = words.cut_text(" in ") else panic("there are no regions")
  (regions, some(years)) = rest.cut_text(", year") else panic("there are no years")
  ends = years.replace("s", "")
    .trim()
    .split_text("–")
    .list()
    .map(it => { it.to_int() else panic("that isn't a year") })

  (uses == "every use" or uses.contains(use.name))
    and (regions == "every region" or regions.contains(region.label))
    and ends[0] <= year <= ends[ends.size - 1]
}

test "a refusal's words name just the rights that each contract has in its way" (
  earlier: List<(Scope, Bool, Bool)>,
  terms: Scope,
  is_exclusive: Bool,
) {
  licenses = earlier.map(((scope, is_alone, is_fox)) => License {
    picture_id: if is_fox { "fox" } else { "whale" },
    scope,
    is_exclusive: is_alone,
  })

  told = greedy_story(licenses)
  asked = License { picture_id: "fox", scope: terms, is_exclusive }
  message = told.explain(:blocked(career.blockers(told.career.turns, asked)))
  for i, license in licenses {
    kind = if license.is_exclusive { "exclusive" } else { "non-exclusive" }
    opening = "Contract {i + 1} with Acme already has {kind} rights to “Fox” for "
    words = message.cut_text(opening).1?.cut('.').0
    expect message.contains("Contract {i + 1} ") == (words is not none)

    can_block = told.career.turns[i].outcome is :signed(_)
      and license.picture_id == "fox"
      and (is_exclusive or license.is_exclusive)
    for region in Region.all {
      for use in Use.all {
        for year in 1..=final_year {
          expect (words is some(overlap) and names(overlap, region, use, year))
            == (can_block and license.scope.has(region, use, year) and terms.has(region, use, year))
        }
      }
    }
  }
}
