// A trainee plays the sample series through the page. Each figure was worked out by hand.
import calls { Edit, Seen }
import test_tabs { BrowserTab, css }
import server/scenarios { TestClient, wait }
import ../share/career { Move }
import ../share/offers { Needs, offer_of, ScriptedOffer }
import ../share/rights { non_exclusive, Period, Region, scope, Use }
import ./helpers {
  accept, book_deal, change_status, decline, draft_with_picture, joined, make_moves, mixed_career,
  new_mentor, new_trainee, open_sample, seen_script, send_counter, story_for,
}
import ./main { play }
import ./scripting

with scenarios

fn totals(tab: BrowserTab) -> List<Text> { tab.texts(css(".totals dd")) }

test "a trainee signs a wide deal, and later finds an offer blocked by it" with test_tabs {
  play(() => {
    _ = open_sample(new_mentor())
    tab = joined("ann").open_tab("/")
    expect tab.is_visible("10 offers, written by mia")
    tab.click("Begin Your first ten years")
    expect tab.is_visible("Offer 1 of 10, for “Night Fox”") and totals(tab) == ["$0", "100%", "$0"]
    expect tab.texts(css(".terms dd"))[..3]
      == ["every region", "books, products and digital", "years 1–10"]
    expect tab.texts(css(".letterhead .row > span")) == ["$2,400", "Exclusive"]

    accept(tab)
    expect tab.is_visible("You signed with Hollow Oak Press for $2,400.")
    expect tab.texts(css(".letterhead .row > span")) == ["$600", "Non-exclusive"]
    accept(tab)
    decline(tab)

    // Only the exclusive deal takes rights away, and it has 180 of the 1,080.
    expect totals(tab) == ["$3,000", "83%", "$0"] and tab.is_disabled("Accept")
    expect tab.texts(css(".desk .blockers li")) == [
      "Contract 1 with Hollow Oak Press already has exclusive rights to “Night Fox” for digital in North America and Asia, years 2–4.",
    ]
    decline(tab)
    expect tab.is_visible("You lost the offer from Pixel Burrow to an earlier contract.")
    expect totals(tab) == ["$3,000", "83%", "$1,800"]
    tab.click("All careers")
    expect tab.is_visible("On offer 5, with $3,000")
  })
}

test "the desk gives the whole offer, and each question says what will happen" with test_tabs {
  play(() => {
    id = open_sample(new_mentor())
    tab = new_trainee("ann", id).open_tab("/careers/{id}")
    expect tab.has_text(css(".pitch"), "We adore your fox")
    expect tab.texts(css(".terms dt")) == ["Regions", "Uses", "Period", "Others"]
    expect tab.is_visible("Nobody else may use the picture that way")
    expect tab.is_visible("You have 2 counters left. One that meets their needs is signed at once.")
    tab.click("Decline")
    expect tab.is_visible("Turn down Hollow Oak Press?")
    tab.click("Turn it down")
    expect tab.texts(css(".news p")) == ["You turned down Hollow Oak Press."]

    expect tab.is_visible("Offer 2 of 10, for “The Long Swim”")
    expect tab.is_visible("May share these rights, but can't have them exclusively")
    expect tab.texts(css(".desk figcaption h3")) == ["Rights to “The Long Swim”"]
    tab.click("Counter")
    expect tab.texts(css(".toggle"))
      == ["North America", "Europe", "Editorial", "Advertising", "Digital"]
    expect tab.count(css(".scale span")) == 6

    // They offered $600 for 36 rights, so eight pay 300 + 300 × 8 / 36.
    tab.click("Advertising")
    tab.type("Last year", "2")
    expect tab.is_visible("For years 1–2")
      and tab.is_checked("Digital")
      and not tab.is_checked("Advertising")
    tab.click("Counter for $366")
    expect tab.has_text(
      css("dialog"),
      "You offer editorial and digital in North America and Europe, years 1–2.",
    )
    tab.click("Not yet")

    // A counter that wasn't sent is no part of the deal.
    tab.click("Back to their terms")
    expect bars(tab, :europe, :advertising) == "aaaaaaffff"
    accept(tab)
    expect tab.texts(css(".news p")) == ["You signed with Tidewater Magazine for $600."]
  })
}

test "nothing is signed until it's confirmed, and then only once, whatever the network does"
    with test_tabs {
  play(() => {
    id = open_sample(new_mentor())
    ann = new_trainee("ann", id)
    tab = ann.open_tab("/careers/{id}")
    tab.click("Accept")
    expect tab.is_visible("Sign with Hollow Oak Press for $2,400?")
    expect tab.has_text(
      css("dialog"),
      "They get books, products and digital in every region, years 1–10.",
    )
    tab.click("Not yet")
    expect story_for(ann, id).career.turns.is_empty()

    tab.set_network(each(:lost_request(1), :lost_reply(1), :repeat(5s)))
    accept(tab)
    wait(45s)
    expect story_for(ann, id).career.turns.size == 1 and totals(tab)[0] == "$2,400"
  })
}

test "an Accept that arrives late doesn't sign the next offer" with test_tabs {
  play(() => {
    id = open_sample(new_mentor())
    ann = new_trainee("ann", id)
    tab = ann.open_tab("/careers/{id}")
    tab.set_network(:late_request(5s))
    accept(tab)
    make_moves(ann, id, [:decline])
    wait(20s)
    expect tab.screen().contains("You've already answered that")
    expect story_for(ann, id).career.income() == 0
  })
}

test "a question is withdrawn if its offer is answered in another tab" with test_tabs {
  play(() => {
    id = open_sample(new_mentor())
    ann = new_trainee("ann", id)
    tab = ann.open_tab("/careers/{id}")
    tab.click("Accept")
    make_moves(ann, id, [:decline])
    wait(5s)
    expect tab.is_visible("Tidewater Magazine") and not tab.is_visible("Sign the deal")
  })
}

test "a counter that's too small is turned down, and the next is signed" with test_tabs {
  play(() => {
    id = open_sample(new_mentor())
    ann = new_trainee("ann", id)
    make_moves(ann, id, [:decline, :decline])
    tab = ann.open_tab("/careers/{id}")
    tab.click("Counter")
    expect tab.is_visible("Leave out a region, a use or a year.")
    for box in ["Asia", "Oceania", "Advertising", "Packaging"] { tab.click(box) }
    expect tab.is_visible("Keep at least one region and one use.")
    expect tab.is_checked("Europe") and not tab.is_checked("Asia")

    // They offered $3,200 for 42 rights, so two pay 1,600 + 1,600 × 2 / 42.
    tab.click("Packaging")
    tab.type("Last year", "2")
    send_counter(tab, "$1,676")
    expect tab.is_visible(
      "Marigold Tea Company said no to packaging in Europe, years 1–2. Their offer still stands."
    )
    expect tab.is_visible("You have one counter left. If it misses their needs, they walk away.")

    tab.type("Last year", "3")
    send_counter(tab, "$1,714")
    expect tab.is_visible("You signed with Marigold Tea Company for $1,714.")
    expect totals(tab) == ["$1,714", "99%", "$0"] and tab.is_visible("Accept")
  })
}

test "a counter to the smallest offer still pays a dollar" with test_tabs {
  play(() => {
    mia = new_mentor()
    (id, fox) = draft_with_picture(mia)
    license = non_exclusive(scope([:europe], [:books], 1, 2), fox)
    for fee in [1, 2, 3] {
      deal = ScriptedOffer { offer: offer_of(license, fee: fee), needs: Needs {}, lesson: "" }
      _ = mia.send(Server.scripting.add(id, deal))
    }

    change_status(mia, id, :open)
    tab = new_trainee("ann", id).open_tab("/careers/{id}")
    for paid in ["$1", "$1", "$2"] {
      tab.click("Counter")
      tab.type("Last year", "1")
      send_counter(tab, paid)
      expect tab.is_visible("You signed with Acme for {paid}.")
    }

    expect totals(tab)[0] == "$4"
  })
}

test "a client walks away after turning down their last counter" with test_tabs {
  play(() => {
    id = open_sample(new_mentor())
    ann = new_trainee("ann", id)
    make_moves(ann, id, [:decline, :decline, :decline, :decline])
    tab = ann.open_tab("/careers/{id}")
    tab.click("Counter")
    tab.click("Europe")
    send_counter(tab, "$825")
    expect tab.is_visible("Stockpile Images needed more than that, and walked away.")
    expect totals(tab) == ["$0", "100%", "$0"]
  })
}

test "a blocked offer's overlap shrinks as it's cut down, until it can be sent" with test_tabs {
  play(() => {
    id = open_sample(new_mentor())
    ann = new_trainee("ann", id)
    make_moves(ann, id, [:decline, :decline, :accept, :decline, :decline])
    tab = ann.open_tab("/careers/{id}")
    tab.click("Counter")

    // The slider doesn't go outside the years that were asked for.
    tab.press_in("First year", "home")
    tab.press_in("Last year", "end")
    expect tab.is_visible("For years 4–9")

    tab.type("First year", "7")
    expect tab.has_text(css(".desk .blockers"), "for packaging in Asia, year 7.")
    expect tab.is_disabled("Counter for $4,125")
    tab.type("First year", "8")
    send_counter(tab, "$3,666")
    expect totals(tab) == ["$6,866", "95%", "$0"]
  })
}

// Reads a cell of the map beside the offer, as the first letter of each year's kind of bar. The
// map's rows have seven children, counting their labels.
fn bars(tab: BrowserTab, region: Region, use: Use) -> Text {
  cell = 7 * (Int(region) + 1) + Int(use) + 2
  var letters = ""
  for year in 1..=10 {
    kind = tab.attribute(css(".desk .cell:nth-child({cell}) i:nth-child({year})"), "class")
    letters.add((kind else "?").first_bytes(1))
  }

  letters
}

test "the map shows each year as free, shared, exclusive, asked for or overlapping" with test_tabs {
  play(() => {
    id = open_sample(new_mentor())
    ann = new_trainee("ann", id)
    make_moves(ann, id, [:accept, :accept, :accept, :decline])

    // Stockpile asks for years 3 to 10, and can share them with Tidewater.
    tab = ann.open_tab("/careers/{id}")
    expect bars(tab, :europe, :digital) == "ssaaaaaaaa" and bars(tab, :asia, :books) == "ffaaaaaaaa"
    expect tab.texts(css(".desk .held")) == ["360 of 360 still held"]

    // Sakura asks for years 4 to 9, and Marigold has 1 to 7.
    decline(tab)
    expect bars(tab, :asia, :packaging) == "eeeooooaaf"
      and bars(tab, :asia, :products) == "fffaaaaaaf"
    expect tab.count(css(".desk .cell .overlap")) == 4
      and tab.count(css(".desk .cell .exclusive")) == 38
    expect tab.texts(css(".desk .held")) == ["318 of 360 still held"]
    expect tab.attribute(css(".desk .cell:nth-child(40)"), "data-tip")
      == "Packaging in Asia: years 1–7 exclusive to Marigold Tea Company"
    expect tab.attribute(css(".desk .cell:nth-child(41)"), "data-tip")
      == "Products in Asia: all yours"
    expect tab.texts(css(".desk .map .use"))
      == ["Books", "Editorial", "Advertising", "Packaging", "Products", "Digital"]
    expect tab.texts(css(".desk .map .region"))
      == ["North America", "Latin America", "Europe", "Africa", "Asia", "Oceania"]
    expect tab.texts(css(".desk .legend span"))
      == ["Yours", "Yours, but shared", "Signed away", "This deal", "Overlap"]
    for i, kind in ["free", "shared", "exclusive", "asked", "overlap"] {
      expect tab.count(css(".desk .legend span:nth-child({i + 1}) .{kind}")) == 1
    }

    // The ferries want years 5 to 7 to themselves.
    decline(tab)
    expect bars(tab, :europe, :advertising) == "ssssooafff"
    expect tab.attribute(css(".desk .cell:nth-child(25)"), "aria-label")
      == "Advertising in Europe: years 1–6 shared with Tidewater Magazine"
    tab.click("Counter")
    tab.type("First year", "7")
    expect bars(tab, :europe, :advertising) == "ssssssafff"
  })
}

test "the records give each offer's outcome, and the contracts behind each that was blocked"
    with test_tabs {
  play(() => {
    id = open_sample(new_mentor())
    ann = new_trainee("ann", id)
    make_moves(ann, id, mixed_career())
    tab = ann.open_tab("/careers/{id}")
    expect totals(tab) == ["$11,408", "79%", "$41,800"]
    expect tab.texts(css(".episode .verdict"))[2..7]
      == ["Signed in full", "Blocked", "Signed in full", "Signed on a counter", "Blocked"]
    expect tab.texts(css("span.fee")) == ["$2,400", "$600", "$3,200", "$900", "$3,208", "$1,100"]
    expect tab.is_visible("Said no to packaging in Asia, year 9.")
    expect tab.is_visible("Agreed to packaging in Asia, years 8–9.")
    expect tab.count(css(".lesson")) == 10
    expect tab.texts(css(".lesson"))[8].starts_with("Not every offer is a trap.")
    expect tab.texts(css(".cost")) == [
      "This contract went on to block Pixel Burrow ($1,800), Plush Republic ($8,000) and Lantern Pictures ($20,000).",
      "This contract went on to block Blue Meridian Ferries ($12,000).",
      "This contract went on to block Blue Meridian Ferries ($12,000).",
    ]

    tab.click("Blocked offers")
    expect tab.texts(css(".episode h3")) == [
      "4. Pixel Burrow",
      "7. Blue Meridian Ferries",
      "8. Plush Republic",
      "10. Lantern Pictures",
    ]
    expect tab.texts(css(".blockers li"))[1..3] == [
      "Contract 2 with Tidewater Magazine already has non-exclusive rights to “The Long Swim” for advertising in Europe, years 5–6.",
      "Contract 5 with Stockpile Images already has non-exclusive rights to “The Long Swim” for advertising in Europe and Africa, years 5–7.",
    ]

    tab.click("Rights")
    expect tab.texts(css(".held"))
      == ["180 of 360 still held", "360 of 360 still held", "316 of 360 still held"]
    expect tab.attribute(css(".maps figure:nth-child(2) .cell:nth-child(25)"), "aria-label")
      == "Advertising in Europe: years 1–6 shared with Tidewater Magazine; years 3–10 shared with Stockpile Images"
  })
}

test "the marks and the history begin empty, and follow each kind of outcome" with test_tabs {
  play(() => {
    id = open_sample(new_mentor())
    ann = new_trainee("ann", id)
    tab = ann.open_tab("/careers/{id}")
    expect tab.texts(css(".totals dt")) == ["Income", "Rights still held", "Fees blocked"]
    expect tab.is_visible("No offer has been answered yet.")
    expect tab.count(css(".note")) == 0 and tab.count(css(".totals .danger")) == 0
    tab.click("Blocked offers")
    expect tab.is_visible("No offer has been lost to an earlier contract.")

    misses: List<Move> = [
      :counter(scope([:asia], [:packaging], 1, 3)),
      :counter(scope([:europe], [:packaging], 3, 7)),
    ]
    make_moves(ann, id, [:counter(scope([:europe, :asia], [:books, :digital], 1, 3)), :decline])
    make_moves(ann, id, misses)
    make_moves(ann, id, [:decline, :accept])
    tab.reload()
    verdicts: List<Text> = [
      "Signed on a counter",
      "Declined",
      "Client walked away",
      "Blocked",
      "Signed in full",
    ]
    expect tab.texts(css(".episode .verdict")) == verdicts
    for i, verdict in verdicts {
      expect tab.attribute(css(".marks span:nth-child({i + 1})"), "data-tip")
        == "Offer {i + 1}: {verdict}"
    }

    expect tab.attribute(css(".marks"), "aria-label") == "5 of 10 offers settled"
    expect tab.count(css(".marks .current")) == 1
      and tab.count(css(".marks .current:nth-child(6)")) == 1
    expect tab.texts(css(".episode span.fee")) == ["$1,280", "$900"]
    expect tab.texts(css(".episode s.fee")) == ["$600", "$3,200", "$1,800"]
    expect tab.texts(css(".episode .badge"))[..3] == ["Exclusive", "Non-exclusive", "Exclusive"]
    expect tab.texts(css(".episode .account > p")) == [
      "Asked for “Night Fox” for books, products and digital in every region, years 1–10.",
      "Agreed to books and digital in Europe and Asia, years 1–3.",
      "This contract went on to block Pixel Burrow ($1,800).",
      "Asked for “The Long Swim” for editorial, advertising and digital in North America and Europe, years 1–6.",
      "Asked for “Tulip Season” for advertising and packaging in Europe, Asia and Oceania, years 1–7.",
      "Said no to packaging in Asia, years 1–3.",
      "Said no to packaging in Europe, years 3–7.",
      "Asked for “Night Fox” for digital in North America and Asia, years 2–4.",
      "Asked for “The Long Swim” for every use in every region, years 3–10.",
    ]

    // The overlap is with what was signed, which is less than Hollow Oak asked for.
    expect tab.texts(css(".episode .blockers li")) == [
      "Contract 1 with Hollow Oak Press already has exclusive rights to “Night Fox” for digital in Asia, years 2–3.",
    ]
    expect totals(tab) == ["$2,180", "98%", "$1,800"]
    expect tab.texts(css(".totals .danger")) == ["$1,800"]
    for i, colors in ["dusk", "sea", "meadow", "dusk", "sea"] {
      expect tab.count(css(".episode:nth-child({i + 1}) .{colors}")) == 1
    }
  })
}

test "a mentor rehearses a draft, and can start over" with test_tabs {
  play(() => {
    tab = new_mentor().open_tab("/studio")
    tab.click("Start from the sample")
    tab.click("Rehearse")
    for _ in 0..3 { accept(tab) }
    expect totals(tab) == ["$6,200", "79%", "$0"] and tab.is_disabled("Accept")
    tab.click("Start over")
    tab.click("Counter")
    tab.click("Europe")
    send_counter(tab, "$2,200")
    expect tab.screen().contains("Hollow Oak Press said no") and totals(tab) == ["$0", "100%", "$0"]
    tab.click("Your first ten years")
    expect tab.is_visible("Trainees (0)")
  })
}

test "a rehearsal ends with its summary, and takes in edits only when it starts over"
    with test_tabs {
  play(() => {
    mia = new_mentor()
    (id, fox) = draft_with_picture(mia)
    _ = mia.send(Server.scripting.add(id, book_deal(fox)))
    tab = mia.open_tab("/studio/{id}/rehearsal")
    expect tab.count(css(".summary")) == 0
    _ = mia.send(Server.scripting.add(id, book_deal(fox, "Birch")))
    wait(5s)
    accept(tab)
    expect tab.is_visible("You signed 1 of 1 offer, and earned $1,600.")
    tab.click("Start over")
    expect tab.is_visible("Offer 1 of 2, for “Fox”")
  })
}

test "a rehearsal that starts over can counter a first offer that has been cut down"
    with test_tabs {
  play(() => {
    mia = new_mentor()
    (id, fox) = draft_with_picture(mia)
    offer_id = mia.send(Server.scripting.add(id, book_deal(fox)))
    tab = mia.open_tab("/studio/{id}/rehearsal")
    var cut_down = book_deal(fox)
    cut_down.offer.license.scope.regions = [:europe]
    _ = mia.send(Server.scripting.update(id, offer_id, Edit.of(book_deal(fox), cut_down)))
    wait(5s)
    tab.click("Start over")
    tab.click("Counter")
    tab.click("Packaging")
    send_counter(tab, "$1,200")
    expect totals(tab)[0] == "$1,200"
  })
}

type Progress = untouched | cutting_down | turned_down | settled
type Revision = nothing | narrower | wider | later | removed

fn rehearse_to(tab: BrowserTab, progress: Progress) {
  match progress {
    :untouched => {}
    :cutting_down | :turned_down => {
      tab.click("Counter")
      tab.click("Europe")
      if progress is :turned_down { send_counter(tab, "$1,200") }
    }
    :settled => accept(tab)
  }
}

fn revise_first_offer(mentor: TestClient, id: Str, revision: Revision) {
  entry = copy seen_script(mentor, id).value.entries[0]
  var revised = copy entry.scripted
  match revision {
    :nothing => return
    :narrower => revised.offer.license.scope.uses = [:books]
    :wider => revised.offer.license.scope.regions = Region.all
    :later => revised.offer.license.scope.period = Period { first: 6, last: 9 }
    :removed => return mentor.send(Server.scripting.remove(id, Seen.of(entry)))
  }

  _ = mentor.send(Server.scripting.update(id, entry.id, Edit.of(entry.scripted, revised)))
}

test "starting a rehearsal over is the same as opening it afresh, whatever came before"
    with test_tabs {
  set_time_limit(2m)
  (progress, revision) = (each(Progress.all), each(Revision.all))
  play(() => {
    mia = new_mentor()
    (id, fox) = draft_with_picture(mia)
    var second = book_deal(fox, "Birch")
    second.offer.license.scope.regions = [:europe, :africa]
    for deal in [book_deal(fox), second] { _ = mia.send(Server.scripting.add(id, deal)) }
    tab = mia.open_tab("/studio/{id}/rehearsal")
    rehearse_to(tab, progress)
    revise_first_offer(mia, id, revision)
    wait(5s)
    tab.click("Start over")

    fresh = mia.open_tab("/studio/{id}/rehearsal")
    expect tab.texts(css("main")) == fresh.texts(css("main"))
    tab.click("Counter")
    fresh.click("Counter")
    expect tab.texts(css("main")) == fresh.texts(css("main"))
    expect tab.count(css(".toggle :checked")) == tab.count(css(".toggle"))
  })
}
