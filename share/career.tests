import ./offers { offer_of }
import ./rights { exclusive, non_exclusive, scope }

pub fn career_with(licenses: [License]) -> Career {
  var career = Career {}
  for license in licenses { career = career.after(:accept, offer_of(license), Needs {}) }
  career
}

test "a refusal has every contract that's in the way, each with its own overlap" {
  career = career_with([
    non_exclusive(scope([:asia], [:books], 1, 3)),
    exclusive(scope([:europe], [:digital], 1, 10)),
    exclusive(scope([:europe, :africa], [:books], 5, 8)),
  ])

  offer = offer_of(exclusive(scope([:europe, :asia], [:books], 2, 6)))
  expect career.after(:accept, offer, Needs {}) fails :blocked(found)
    and found == [
      Blocker { turn: 0, overlap: scope([:asia], [:books], 2, 3) },
      Blocker { turn: 2, overlap: scope([:europe], [:books], 5, 6) },
    ]
}

test "a blocked offer can be saved by a counter that avoids the overlap" {
  career = career_with([exclusive(scope([:asia], [:books], 1, 2))])
  offer = offer_of(non_exclusive(scope([:asia], [:books], 1, 4)), fee: 400)
  expect career.after(:counter(scope([:asia], [:books], 2, 4)), offer, Needs {}) fails :blocked(_)
  expect career.after(:counter(scope([:asia], [:books], 3, 4)), offer, Needs {}).income() == 1_300
}

test "an offer stays on the table until its client has turned down their last counter" {
  (offer, needs) = (offer_of(exclusive(scope([:asia], [:books], 1, 4))), Needs { min_years: 3 })
  too_short = scope([:asia], [:books], 1, 2)
  once = Career {}.after(:counter(too_short), offer, needs)
  expect once == Career { turned_down: [too_short] }
  expect once.after(:accept, offer, needs).income() == 1_000
  expect once.after(:counter(too_short), offer, needs)
    == Career { turns: [Turn { turned_down: [too_short, too_short], outcome: :walked_away }] }
}

test "a declined offer earns nothing and blocks nothing" {
  offer = offer_of(exclusive(scope([:asia], [:books], 1, 4)))
  declined = Career {}.after(:decline, offer, Needs {})
  expect declined.income() == 0
  expect declined.after(:accept, offer, Needs {}).income() == 1_000
}
