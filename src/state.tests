// These tests break each rule in `State.rules` on purpose. The mutations never do, so nothing else
// would notice if a rule were weakened or removed.
import ./scripting { book_deal }

fn series_by(mentor_id: Str) -> Series {
  Series { mentor_id, heading: Heading { title: "First year", blurb: "" } }
}

// Returns whether the rules let `user_id` make this edit, starting from a State in which Mia has a
// draft and an open series.
fn is_allowed(user_id: Str, role: Int = 0, make_edit: fn(edit State)) -> Bool {
  var before = State {}
  before.series.insert("draft", series_by("mia"))
  before.series.insert("open", Series {
    ..series_by("mia"),
    status: :open,
    offer_ids: ["1", "2", "3"],
  })

  var after = copy before, tx = saved_state.fake_tx(user_id, Moment.epoch(), role)
  make_edit(edit after)
  saved_state.run_rules(before, after, edit tx)
  tx.broken_rule is none  // It's an Error, whose text() is the rule's message, or else its name.
}

test "only a mentor can set someone else's name" {
  expect is_allowed("ann", current => current.names.put("ann", "Ann"))
  expect not is_allowed("bo", current => current.names.put("ann", "Ann"))
  expect is_allowed("bo", Role.mentor.rank(), current => current.names.put("ann", "Ann"))
}

test "only its mentor changes a series" {
  expect is_allowed("mia", current => current.series.put("new", series_by("mia")))
  expect is_allowed("mia", current => current.series.remove("draft"))
  expect not is_allowed("bo", current => current.series.put("new", series_by("mia")))
  expect not is_allowed("bo", current => current.series.put("draft", series_by("bo")))
  expect not is_allowed("bo", Role.admin.rank(), current => current.series.remove("draft"))
}

test "offers only change in their mentor's draft" {
  row = Private("mia", SavedOffer { scripted: book_deal("fox") })
  expect is_allowed("mia", current => current.offers.put(("draft", "1"), row))
  expect not is_allowed("bo", current => current.offers.put(("draft", "1"), row))
  expect not is_allowed("mia", current => current.offers.put((each("open", "missing"), "1"), row))
}
