import ./career { career_with, Move }
import ./holdings
import ./offers { Needs, offer_of, ScriptedOffer }
import ./pictures { Artwork }
import ./rights { exclusive, License, Region, scope, Scope, Use }

const portfolio: List<Picture> = [
  Picture { id: "fox", art: Artwork { title: "Fox" } },
  Picture { id: "whale", art: Artwork { title: "Whale" } },
]

// Accepts each license that can be accepted, and declines the rest.
pub fn greedy_story(licenses: [License]) -> Story {
  script = licenses.map(it => ScriptedOffer { offer: offer_of(it), needs: Needs {}, lesson: "" })
  var career = Career {}
  for scripted in script {
    career = career.after(:accept, scripted.offer, Needs {}) catch _ {
      career.after(:decline, scripted.offer, Needs {})
    }
  }

  Story(portfolio, script, career, script.size)
}

test "the totals and the map agree with a count of every right" (deals: List<(Scope, Bool, Bool)>) {
  story = greedy_story(deals.map(((scope, is_exclusive, is_fox)) => License {
    picture_id: if is_fox { "fox" } else { "whale" },
    scope,
    is_exclusive,
  }))

  signed = story.career.turns.filter_map(turn => turn.contract()?.license)
  expect blocked_fees(story) + story.career.income() == 1_000 * deals.size

  var held = 0
  for region in Region.all {
    for use in Use.all {
      holders = holdings.licensees(story, "fox", region, use)
      for year in 1..=10 {
        users = signed.filter(license => license.grants("fox", region, use, year))
        if users.any(license => license.is_exclusive) {
          expect users.size == 1 and holdings.holding(holders, year) is :exclusive
        } else {
          expect holdings.holding(holders, year) == if users.is_empty() { :free } else { :shared }
          held += 1
        }
      }
    }
  }

  expect rights_held(story.career, "fox") == held
}

test "an offer that two contracts block is counted once, and blamed on both" {
  story = greedy_story([
    exclusive(scope([:asia], [:books], 1, 2)),
    exclusive(scope([:asia], [:books], 9, 10)),
    exclusive(scope([:asia], [:books], 3, 4)),
    exclusive(scope([:asia], [:books], 2, 3)),
  ])
  expect blocked_fees(story) == 1_000
  expect settled_turns(story).map(turn => lost_to(story, turn).size) == [1, 0, 1, 0]
}

test "giving up one right is enough to fall below 100%" {
  expect percent_held(career_with([exclusive(scope([:asia], [:books], 1, 1))]), portfolio) == 99
}
