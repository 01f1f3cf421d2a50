// These tests break each rule in `State.rules` on purpose. The mutations never do, so nothing else
// would notice if a rule were weakened or removed. Each names the rule that has to refuse it, so
// that one can't cover for another.
import ../share/career { career_with, Outcome, Turn }
import ../share/offers { Contract, Needs, offer_of }
import ../share/pictures { Artwork }
import ../share/rights { exclusive, License, non_exclusive, scope, Scope }

const fox = Picture { id: "fox", art: Artwork { title: "Fox" } }
const whale = Picture { id: "whale", art: Artwork { title: "Whale" } }

// Each client offers $1,000, hears two counters, and needs two years of books.
const first_terms = exclusive(scope([:asia], [:books], 1, 5))
const later_terms = non_exclusive(scope([:europe], [:books, :packaging], 1, 5))
const too_short = scope([:europe], [:books], 1, 1)
const wrong_use = scope([:europe], [:packaging], 1, 4)

fn offer_row(license: License, owner: Str = "mia") -> Private<SavedOffer> {
  needs = Needs { uses: [:books], min_years: 2 }
  Private(owner, SavedOffer {
    scripted: ScriptedOffer { offer: offer_of(license), needs, lesson: "" },
  })
}

fn series_by(mentor_id: Str) -> Series {
  Series { mentor_id, heading: Heading { title: "First year", blurb: "" }, pictures: [fox, whale] }
}

fn class_by(mentor_id: Str) -> Class {
  Class { mentor_id, name: "Tuesday", member_ids: ["ann", "cy"] }
}

fn one_deal() -> Career { career_with([first_terms]) }

fn put_career(
  edit current: State,
  trainee_id: Str,
  career: Career,
  series_id: Str = "open",
  class_id: Text? = none,
) {
  saved = SavedCareer { career, last_played: Moment.epoch(), class_id }
  current.careers.put((series_id, trainee_id), Private(trainee_id, saved))
}

// Returns the rule that keeps `user_id` from making this edit, if any does. It starts from a State
// in which Mia has a draft, an open series, and one that she has given to Tuesday and Friday. Each
// has three offers, and `played` is Ann's career in the last two. Ann and Cy are in every class.
fn refusal(
  user_id: Str,
  role: Int = 0,
  played: Career = one_deal(),
  up_to: OfferNumber = 3,
  make_edit: fn(edit State),
) -> Text? {
  var before = State {}
  for id in ["draft", "open", "paced"] {
    before.series.insert(id, Series {
      ..series_by("mia"),
      status: if id == "draft" { :draft } else { :open },
      audience: if id == "paced" { :classes } else { :everyone },
      offer_ids: ["1", "2", "3"],
    })

    for i, license in [first_terms, later_terms, later_terms] {
      before.offers.insert((id, "{i + 1}"), offer_row(license))
    }
  }

  for name in ["ann", "cy"] { before.names.insert(name, "Someone") }
  for id in ["monday", "tuesday", "friday"] { before.classes.insert(id, class_by("mia")) }
  before.classes.insert("bo's", class_by("bo"))
  for order, id in ["tuesday", "friday"] {
    before.releases.insert(("paced", id), Release { order, up_to })
  }

  put_career(edit before, "ann", played, "paced", "tuesday")
  put_career(edit before, "ann", played)
  var after = copy before, tx = saved_state.fake_tx(user_id, Moment.epoch(), role)
  make_edit(edit after)
  saved_state.run_rules(before, after, edit tx)
  tx.broken_rule.map(rule => "{rule}")
}

// The same, where Mia edits one of her series.
fn series_refusal(id: Str, change: fn(edit Series)) -> Text? {
  refusal("mia", current => { _ = current.series.update(id, change) })
}

// The same, where Ann takes her career from one point to another.
fn step_refusal(was: Career, now: Career) -> Text? {
  refusal("ann", played: was, current => put_career(edit current, "ann", now))
}

// ## Names, series and notes

test "only a mentor can set someone else's name" {
  rule = "only a mentor can set someone else's name"
  expect refusal("ann", current => current.names.put("ann", "Ann")) is none
  expect refusal("bo", current => current.names.put("ann", "Ann")) == rule
  expect refusal("bo", Role.mentor.rank(), current => current.names.put("ann", "Ann")) is none
}

const only_its_mentor = "only its mentor changes a series, but an admin may close it"

test "only its mentor changes a series" {
  rule = only_its_mentor
  expect refusal("mia", current => current.series.put("new", series_by("mia"))) is none
  expect refusal("mia", current => current.series.remove("draft")) is none
  expect refusal("bo", current => current.series.put("new", series_by("mia"))) == rule
  expect refusal("bo", current => current.series.put("draft", series_by("bo"))) == rule
  expect refusal("bo", Role.admin.rank(), current => current.series.remove("draft")) == rule
  expect series_refusal("draft", it => { it.mentor_id = "bo" }) == rule
}

test "all that an admin can do to another's series is close it, if it's open" {
  (role, was, now) = (each(Role.all), each(Status.all), each(Status.all))
  is_renamed = each(false, true)
  var before = State {}, tx = saved_state.fake_tx("bo", Moment.epoch(), role.rank())
  series = Series { ..series_by("mia"), status: was, offer_ids: ["1"] }
  before.series.insert("id", series)
  before.offers.insert(("id", "1"), offer_row(first_terms))
  var after = copy before
  heading = if is_renamed { Heading { title: "Mine", blurb: "" } } else { series.heading }
  after.series.put("id", Series { ..series, status: now, heading })
  saved_state.run_rules(before, after, edit tx)
  is_allowed =
    not is_renamed and (was == now or (role is :admin and was is :open and now is :closed))
  expect tx.broken_rule.map(rule => "{rule}")
    == if is_allowed { none } else { some(only_its_mentor) }
}

test "offers only change in their mentor's draft" {
  (rule, row) = ("offers only change in their mentor's draft", offer_row(later_terms))
  expect refusal("mia", current => current.offers.put(("draft", "1"), row)) is none
  expect refusal("bo", current => current.offers.put(("draft", "1"), row)) == rule
  expect refusal("mia", current => current.offers.put((each("open", "missing"), "1"), row)) == rule
}

test "a series is fixed once anyone has begun it" {
  rule = "a series is fixed once anyone has begun it"
  expect series_refusal("open", it => { it.status = :closed }) is none
  expect series_refusal("open", it => { it.status = :draft }) == rule
  expect series_refusal("open", it => { it.offer_ids = ["3", "2", "1"] }) == rule
  expect series_refusal("open", it => { it.pictures = [fox] }) == rule
  expect series_refusal("open", it => { it.audience = :classes }) == rule
  expect refusal("mia", current => current.series.remove("open")) == rule
}

test "only a series' mentor writes its notes" {
  writer = each("mia", "ann", "bo")
  note = Private<Note>("ann", "Top marks")
  expect refusal(writer, Role.admin.rank(), current => current.notes.put(("open", "ann"), note))
    == if writer == "mia" { none } else { some("only a series' mentor writes its notes") }
}

// ## Classes

const only_own_classes = "only its mentor changes a class, but a withdrawn invitation leaves it"

test "only its mentor changes a class" {
  (rule, admin) = (only_own_classes, Role.admin.rank())
  expect refusal("mia", current => current.classes.put("new", class_by("mia"))) is none
  expect refusal("mia", current => current.classes.remove("monday")) is none
  expect refusal("mia", current => current.classes.put("tuesday", class_by("bo"))) == rule
  expect refusal("bo", admin, current => current.classes.put("new", class_by("mia"))) == rule
  expect refusal("bo", admin, current => current.classes.put("tuesday", class_by("bo"))) == rule
  expect refusal("bo", admin, current => current.classes.remove("tuesday")) == rule
}

test "someone else can only take an account that's gone off a class" {
  (gone, now) = (
    each("ann", "cy"),
    each(
      class_by("mia").without("cy"),
      Class { ..class_by("mia"), member_ids: [] },
      Class { ..class_by("mia"), member_ids: ["ann", "bo"] },
      Class { ..class_by("mia").without("cy"), name: "Mine" },
      class_by("bo").without("cy"),
    ),
  )
  broken = refusal("bo", Role.mentor.rank(), current => {
    current.names.remove(gone)
    current.classes.put("tuesday", now)
  })

  is_allowed = gone == "cy" and now == class_by("mia").without("cy")
  expect broken == if is_allowed { none } else { some(only_own_classes) }
}

test "only its mentor gives out a series, to their own classes" {
  (rule, row) = ("only its mentor gives out a series, to their own classes", Release { order: 2 })
  expect refusal("mia", current => current.releases.put(("paced", "monday"), row)) is none
  expect refusal("mia", current => current.releases.put(("paced", "bo's"), row)) == rule
  admin = Role.admin.rank()
  expect refusal("bo", admin, current => current.releases.put(("paced", "bo's"), row)) == rule
  expect refusal("bo", admin, current => current.releases.remove(("paced", "friday"))) == rule
}

const only_members = "a career begins in a class of its trainee's, and stays there"

test "only a member of a class that has been given a series for classes begins it" {
  (trainee, series_id) = (each("cy", "zed"), each("open", "paced"))
  class_id: Text? = each(none, some("monday"), some("friday"), some("missing"))
  is_allowed = if series_id == "open" {
    class_id is none
  } else {
    trainee == "cy" and class_id == "friday"
  }

  expect refusal(
    trainee,
    current => put_career(edit current, trainee, Career {}, series_id, class_id),
  ) == if is_allowed { none } else { some(only_members) }
}

test "a career stays in its class" {
  class_id: Text? = each(none, some("friday"))
  expect refusal("ann", current => put_career(edit current, "ann", one_deal(), "paced", class_id))
    == only_members
}

const keeps_reached = "a trainee keeps every offer that they've reached"

test "a series isn't taken back from a class that has a career in it" {
  expect refusal("mia", current => current.releases.remove(("paced", "friday"))) is none
  expect refusal("mia", current => current.releases.remove(("paced", "tuesday"))) == keeps_reached
}

test "a release isn't lowered below an offer that its class has reached" {
  (was, now, class_id) = (each(1..=3), each(1..=3), each("tuesday", "friday"))
  lowered = Release { order: 0, up_to: now }

  // Ann has settled one offer in Tuesday, so she has reached the second if that's released.
  is_allowed = class_id == "friday" or was == 1 or now > 1
  expect refusal("mia", up_to: was, current => current.releases.put(("paced", class_id), lowered))
    == if is_allowed { none } else { some(keeps_reached) }
}

test "only an offer that's released is answered, even by a counter that misses" {
  (up_to, next) = (each(1, 2), each(settled_as(:declined), after_missing([too_short])))
  expect refusal(
    "ann",
    up_to: up_to,
    current => put_career(edit current, "ann", next, "paced", "tuesday"),
  ) == if up_to == 2 { none } else { some("only an offer that's released is answered") }
}

// ## Careers

const only_goes_on = "a career goes an offer at a time, and nothing is undone"

// Ann's career, with these counters turned down by her second client.
fn after_missing(counters: [Scope]) -> Career { Career { ..one_deal(), turned_down: counters } }

// Ann's career, once her second offer has been settled. Nothing has checked how.
fn settled_as(outcome: Outcome, turned_down: [Scope] = []) -> Career {
  Career { turns: one_deal().turns + [Turn { turned_down, outcome }] }
}

test "only its trainee moves in a career, and by one offer at a time" {
  two_deals = career_with([first_terms, later_terms])
  expect step_refusal(one_deal(), two_deals) is none
  expect refusal(
    each("bo", "mia"),
    Role.admin.rank(),
    current => put_career(edit current, "ann", two_deals),
  ) == "only its trainee moves in a career"
  expect step_refusal(one_deal(), career_with([first_terms, later_terms, later_terms]))
    == only_goes_on
}

test "a career begins empty, in someone else's open series" {
  expect refusal("bo", current => put_career(edit current, "bo", Career {})) is none
  begun = each(one_deal(), Career { turned_down: [too_short] })
  expect refusal("bo", current => put_career(edit current, "bo", begun)) == only_goes_on
  expect refusal("bo", current => put_career(edit current, "bo", Career {}, "draft"))
    == only_goes_on
  expect refusal("mia", current => put_career(edit current, "mia", Career {})) == only_goes_on
}

test "a signed deal isn't undone or changed" {
  shorter = career_with([exclusive(scope([:asia], [:books], 1, 4))])
  expect step_refusal(one_deal(), each(Career {}, shorter)) == only_goes_on
  expect refusal("ann", current => current.careers.remove(("open", "ann")))
    == "only its trainee moves in a career"
}

test "a counter that was turned down isn't forgotten or changed" {
  missed = after_missing([too_short])
  expect step_refusal(one_deal(), missed) is none
  expect step_refusal(missed, settled_as(:declined, [too_short])) is none
  forgetful = each(
    one_deal(),
    after_missing([wrong_use]),
    settled_as(:declined),
    settled_as(:declined, [wrong_use]),
    settled_as(:walked_away, [wrong_use, too_short]),
  )
  expect step_refusal(missed, forgetful) == only_goes_on
}

test "an exclusive license never overlaps another" {
  first_year = each(5, 6)
  was = career_with([exclusive(scope([:europe], [:books], first_year, 9))])
  now = Career { turns: was.turns + career_with([later_terms]).turns }
  expect step_refusal(was, now)
    == if first_year == 6 { none } else { some("an exclusive license never overlaps another") }
}

// ## Answers

const fits_offer = "an answer fits the offer that was on the table"

// This has three of the ten rights that the second client asks for, so it pays $650.
const enough = scope([:europe], [:books], 1, 3)

fn signing(license: License, fee: Int, turned_down: [Scope] = []) -> Career {
  settled_as(:signed(Contract { license, fee }), turned_down)
}

test "a contract has its offer's picture and exclusivity, terms that suit it, and the right fee" {
  expect step_refusal(one_deal(), signing(later_terms, 1_000)) is none
  expect step_refusal(one_deal(), signing(non_exclusive(enough), 650)) is none
  forged = each(
    signing(non_exclusive(enough, "whale"), 650),
    signing(exclusive(enough), 650),
    signing(non_exclusive(scope([:africa], [:books], 1, 3)), 650),
    signing(non_exclusive(scope([:europe], [:books], 4, 6)), 650),
    signing(non_exclusive(too_short), 550),
    signing(non_exclusive(enough), 649),
    signing(non_exclusive(enough), 651),
    signing(later_terms, 999),
  )
  expect step_refusal(one_deal(), forged) == fits_offer
}

test "a client walks away after their last counter, and no sooner or later" {
  (missed, both) = (after_missing([too_short]), [too_short, wrong_use])
  expect step_refusal(missed, settled_as(:walked_away, both)) is none
  expect step_refusal(missed, after_missing(both)) == fits_offer
  expect step_refusal(one_deal(), settled_as(:walked_away, [too_short])) == fits_offer
}

test "a client only turns down a narrower counter that misses their needs, one at a time" {
  made_up = each(
    after_missing([enough]),
    after_missing([scope([:africa], [:books], 1, 1)]),
    settled_as(:walked_away, [too_short, wrong_use]),
    settled_as(:declined, [too_short]),
    signing(later_terms, 1_000, [too_short]),
    Career { ..settled_as(:declined), turned_down: [too_short] },
  )
  expect step_refusal(one_deal(), made_up) == fits_offer
}

// ## References

const keeps_references = "a series has its offers and their pictures"

test "a series doesn't list an offer that's gone" {
  expect series_refusal("draft", it => { it.offer_ids = ["3", "1"] }) is none
  expect series_refusal("draft", it => { it.offer_ids = ["1", "4"] }) == keeps_references
  expect refusal("mia", current => current.offers.remove(("draft", "2"))) == keeps_references
}

test "an offer's picture is in its series, and its mentor can read it" {
  expect series_refusal("draft", it => { it.pictures = [fox] }) is none
  expect series_refusal("draft", it => { it.pictures = [whale] }) == keeps_references
  row = each(offer_row(License { ..later_terms, picture_id: "moth" }), offer_row(later_terms, "bo"))
  expect refusal("mia", current => current.offers.put(("draft", "2"), row)) == keeps_references
}

test "a career doesn't go past its series' last offer" {
  finished = career_with([first_terms, later_terms, later_terms])
  too_long = career_with([first_terms, later_terms, later_terms, later_terms])
  expect step_refusal(finished, too_long) == fits_offer

  // This stands for a row that another release saved.
  row = Private("ann", SavedCareer { career: too_long, last_played: Moment.epoch() + 1s })
  expect refusal("ann", played: too_long, current => current.careers.put(("open", "ann"), row))
    == "a career has a series, and ends at its last offer"
}

test "a release is of a series for classes, up to an offer that it has, and its class stays" {
  rule = "a release has its series and its class"
  expect refusal("mia", current => current.classes.remove(each("tuesday", "friday"))) == rule
  expect refusal("mia", current => current.releases.put(("open", "friday"), Release { order: 0 }))
    == rule
  too_far = Release { order: 0, up_to: 4 }
  expect refusal("mia", current => current.releases.put(("paced", "friday"), too_far)) == rule
}

// This stands for a row that another release saved, and that would never have to wait.
test "a career in a series for classes has a class" {
  var before = State {}, tx = saved_state.fake_tx("ann", Moment.epoch())
  series = Series { ..series_by("mia"), status: :open, offer_ids: ["1"], audience: :classes }
  before.series.insert("open", series)
  before.offers.insert(("open", "1"), offer_row(first_terms))
  put_career(edit before, "ann", Career {})
  var after = copy before
  put_career(edit after, "ann", one_deal())
  saved_state.run_rules(before, after, edit tx)
  expect tx.broken_rule.map(rule => "{rule}") == "a career is within its class's release"
}

// ## Mail

test "no user changes what became of a mail" {
  key: (Text, Text) = ("paced", "ann")
  row = LastDelivery { mail_id: "1", is_lost: true }
  expect refusal("", current => current.last_deliveries.put(key, row)) is none
  for user_id in ["mia", "ann"] {
    expect refusal(user_id, Role.admin.rank(), current => current.last_deliveries.put(key, row))
      == "no user changes what became of a mail"
  }
}
