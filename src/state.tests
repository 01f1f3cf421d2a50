// These tests break each rule in `State.rules` on purpose. The mutations never do, so nothing else
// would notice if a rule were weakened or removed.
import ../share/career { career_with, Outcome, Turn }
import ../share/rights { exclusive, non_exclusive, scope, Scope }
import ./scripting { book_deal }

fn series_by(mentor_id: Str) -> Series {
  Series { mentor_id, heading: Heading { title: "First year", blurb: "" } }
}

fn one_deal() -> Career { career_with([exclusive(scope([:asia], [:books], 1, 5))]) }

fn put_career(edit current: State, trainee_id: Str, career: Career, series_id: Str = "open") {
  saved = SavedCareer { career, last_played: Moment.epoch() }
  current.careers.put((series_id, trainee_id), Private(trainee_id, saved))
}

// Returns whether the rules let `user_id` make this edit, starting from a State in which Mia has a
// draft and an open series, in which `played` is Ann's career.
fn is_allowed(
  user_id: Str,
  role: Int = 0,
  played: Career = one_deal(),
  make_edit: fn(edit State),
) -> Bool {
  var before = State {}
  before.series.insert("draft", series_by("mia"))
  before.series.insert("open", Series {
    ..series_by("mia"),
    status: :open,
    offer_ids: ["1", "2", "3"],
  })

  put_career(edit before, "ann", played)
  var after = copy before, tx = saved_state.fake_tx(user_id, Moment.epoch(), role)
  make_edit(edit after)
  saved_state.run_rules(before, after, edit tx)
  tx.broken_rule is none  // It's an Error, whose text() is the rule's message, or else its name.
}

test "only a mentor can set someone else's name" {
  expect is_allowed("ann", current => current.names.put("ann", "Ann"))
  expect not is_allowed("bo", current => current.names.put("ann", "Ann"))
  expect is_allowed("bo", Role.mentor.rank(), current => current.names.put("ann", "Ann"))
}

test "only its mentor changes a series" {
  expect is_allowed("mia", current => current.series.put("new", series_by("mia")))
  expect is_allowed("mia", current => current.series.remove("draft"))
  expect not is_allowed("bo", current => current.series.put("new", series_by("mia")))
  expect not is_allowed("bo", current => current.series.put("draft", series_by("bo")))
  expect not is_allowed("bo", Role.admin.rank(), current => current.series.remove("draft"))
}

test "offers only change in their mentor's draft" {
  row = Private("mia", SavedOffer { scripted: book_deal("fox") })
  expect is_allowed("mia", current => current.offers.put(("draft", "1"), row))
  expect not is_allowed("bo", current => current.offers.put(("draft", "1"), row))
  expect not is_allowed("mia", current => current.offers.put((each("open", "missing"), "1"), row))
}

test "a series is fixed once anyone has begun it" {
  expect is_allowed("mia", current => {
    _ = current.series.update("open", it => { it.status = :closed })
  })

  expect not is_allowed("mia", current => {
    _ = current.series.update("open", it => { it.status = :draft })
  })

  expect not is_allowed("mia", current => {
    _ = current.series.update("open", it => { it.offer_ids = ["3", "2", "1"] })
  })

  expect not is_allowed("mia", current => current.series.remove("open"))
}

// Ann's career, with more deals that nothing has checked.
fn with_deals(licenses: [rights.License]) -> Career {
  Career { turns: one_deal().turns + licenses.flat_map(license => career_with([license]).turns) }
}

test "only its trainee moves in a career, and by one offer at a time" {
  free = non_exclusive(scope([:europe], [:books], 1, 5))
  expect is_allowed("ann", current => put_career(edit current, "ann", with_deals([free])))
  expect not is_allowed(
    each("bo", "mia"),
    Role.admin.rank(),
    current => put_career(edit current, "ann", with_deals([free])),
  )
  expect not is_allowed("ann", current => put_career(edit current, "ann", with_deals([free, free])))
}

test "a career begins empty, in someone else's open series" {
  expect is_allowed("bo", current => put_career(edit current, "bo", Career {}))
  begun = each(one_deal(), Career { turned_down: [too_short] })
  expect not is_allowed("bo", current => put_career(edit current, "bo", begun))
  expect not is_allowed("bo", current => put_career(edit current, "bo", Career {}, "draft"))
  expect not is_allowed("mia", current => put_career(edit current, "mia", Career {}))
}

test "a signed deal isn't undone or changed" {
  shorter = career_with([exclusive(scope([:asia], [:books], 1, 4))])
  expect not is_allowed("ann", current => put_career(edit current, "ann", each(Career {}, shorter)))
  expect not is_allowed("ann", current => current.careers.remove(("open", "ann")))
}

test "an exclusive license never overlaps another" {
  first_year = each(5, 6)
  career = with_deals([non_exclusive(scope([:asia], [:books], first_year, 9))])
  expect is_allowed("ann", current => put_career(edit current, "ann", career)) == (first_year == 6)
}

// ## Counters

// Ann's career, with these counters turned down by her second client.
fn after_missing(counters: [Scope]) -> Career { Career { ..one_deal(), turned_down: counters } }

// Ann's career, once her second offer has been settled.
fn settled_as(outcome: Outcome, turned_down: [Scope] = []) -> Career {
  Career { turns: one_deal().turns + [Turn { turned_down, outcome }] }
}

fn may_follow(was: Career, now: Career) -> Bool {
  is_allowed("ann", played: was, current => put_career(edit current, "ann", now))
}

const too_short = scope([:europe], [:books], 1, 1)
const wrong_use = scope([:europe], [:packaging], 1, 4)

test "a counter that was turned down isn't forgotten or changed" {
  missed = after_missing([too_short])
  expect may_follow(one_deal(), missed)
  expect may_follow(missed, settled_as(:declined, [too_short]))
  expect not may_follow(
    missed,
    each(
      one_deal(),
      after_missing([wrong_use]),
      settled_as(:declined),
      settled_as(:declined, [wrong_use]),
      settled_as(:walked_away, [wrong_use, too_short]),
    ),
  )
}
