import test_tabs { css, role }
import server/scenarios { TestClient }
import ../share/offers { Needs }
import ../share/rights { non_exclusive, scope }
import ./helpers { add_picture, book_deal, draft_with_picture, new_mentor, seen_script }
import ./main { play }
import ./portfolio
import ./studio

with scenarios

fn clients(mentor: TestClient, id: Str) -> List<Text> {
  seen_script(mentor, id).value.entries.map(entry => Text(entry.scripted.offer.client))
}

test "a mentor puts offers in order, and removes one" {
  play(() => {
    mia = new_mentor()
    (id, fox) = draft_with_picture(mia)
    ids = ["A", "B", "C"].map(name => mia.send(Server.scripting.add(id, book_deal(fox, name))))
    mia.send(Server.scripting.move(id, ids[2], ids[0]))
    expect clients(mia, id) == ["C", "A", "B"]
    mia.send(Server.scripting.remove(id, Seen.of(seen_script(mia, id).value.entries[1])))
    expect mia.send(Server.scripting.move(id, ids[1], ids[0])) fails e
      and e.message.contains("have changed")
    expect clients(mia, id) == ["C", "B"]
  })
}

test "an offer's picture is in its series, and stays there" {
  play(() => {
    mia = new_mentor()
    ((id, fox), (_, elsewhere)) = (draft_with_picture(mia), draft_with_picture(mia))
    offer_id = mia.send(Server.scripting.add(id, book_deal(fox)))
    refusal = "Choose one of this series' pictures."
    expect mia.send(Server.scripting.add(id, book_deal(elsewhere))) fails e and e.message == refusal
    change = Edit.of(book_deal(fox), book_deal(elsewhere))
    expect mia.send(Server.scripting.update(id, offer_id, change)) fails e and e.message == refusal
    expect mia.send(
      Server.portfolio.remove(id, Seen.of(seen_script(mia, id).value.pictures[0]))
    ) fails e
      and e.message == "Acorn Books asks for this picture. Change or remove their offer first."
  })
}

test "a series can have thirty of the longest offers, and no more" {
  play(() => {
    mia = new_mentor()
    (id, fox) = draft_with_picture(mia)
    var longest = book_deal(fox, "🦊".repeat(60))
    longest.offer.pitch = "🦊".repeat(600)
    longest.lesson = "🦊".repeat(600)
    for _ in 0..30 { _ = mia.send(Server.scripting.add(id, longest)) }
    expect mia.send(Server.scripting.add(id, longest)) fails e
      and e.message == "A series can't have more than 30 offers."
    mia.send(Server.studio.delete(seen_script(mia, id)))
  })
}

// ## Through the page

test "a mentor writes an offer, and is told of each mistake on the way" with test_tabs {
  play(() => {
    mia = new_mentor()
    (id, fox) = draft_with_picture(mia)
    tab = mia.open_tab("/studio/{id}")
    tab.click("Write an offer")
    tab.type("Client", "Acorn Books")
    tab.type("Fee in dollars", "0")
    tab.click("Save the offer")
    expect tab.is_visible("Enter a fee from $1 to $1,000,000.")
    expect tab.screen().contains("Choose at least one region.")

    tab.type("Fee in dollars", "1600")
    for box in [
      "Europe", "Asia", "Books", "Packaging", "Exclusive", "Must have Europe", "Must have Books",
    ] {
      tab.click(box)
    }

    tab.type("Lesson", "A publisher has no use for packaging.")
    tab.type("Last year", "4")
    tab.type("Fewest years", "5")
    tab.click("Save the offer")
    expect tab.screen().contains("The public terms have to meet the client's hidden needs.")

    tab.type("Fewest years", "2")
    tab.click("Save the offer")
    expect seen_script(mia, id).value.entries[0].scripted == book_deal(fox)
    expect tab.texts(css(".asks"))
      == ["“Fox” for books and packaging in Europe and Asia, years 1–4"]
    expect tab.texts(css(".needs")) == ["Needs books · Europe · at least 2 years"]
  })
}

test "the fields that have a default are saved too, and listed with the offer" with test_tabs {
  play(() => {
    mia = new_mentor()
    (id, fox) = draft_with_picture(mia)
    whale = add_picture(mia, id, "Whale")
    for client in ["Ash", "Birch"] {
      _ = mia.send(Server.scripting.add(id, book_deal(fox, client)))
    }

    tab = mia.open_tab("/studio/{id}")
    tab.click("Edit Birch")
    tab.type("Fee in dollars", "2500")
    tab.type("Their pitch", "A cover.")
    tab.type("Picture", "Whale")
    for count in ["3", "2", "1"] { tab.type("Counters they'll hear", count) }
    tab.type("Last year", "9")
    tab.type(role(:field, "First year"), "3")
    tab.type("Must start by year", "5")
    tab.click("Exclusive")
    tab.click("Books")
    tab.click("Save the offer")

    license = non_exclusive(scope([:europe, :asia], [:packaging], 3, 9), whale)
    saved = copy seen_script(mia, id).value.entries[1].scripted
    expect saved.offer
      == offers.Offer { client: "Birch", pitch: "A cover.", license, fee: 2_500, patience: 1 }
    expect saved.needs == Needs { regions: [:europe], min_years: 2, latest_start: 5 }
    expect tab.texts(css(".offer-row .fee")) == ["$1,600", "$2,500"]
    expect tab.texts(css(".offer-row .badge")) == ["Exclusive", "Non-exclusive"]
    expect tab.texts(css(".asks"))[1] == "“Whale” for packaging in Europe and Asia, years 3–9"
    expect tab.texts(css(".needs"))[1] == "Needs Europe · at least 2 years · a start by year 5"
  })
}

test "a region that's taken out of an offer stops being one of its needs" with test_tabs {
  play(() => {
    mia = new_mentor()
    (id, fox) = draft_with_picture(mia)
    _ = mia.send(Server.scripting.add(id, book_deal(fox)))
    tab = mia.open_tab("/studio/{id}")
    tab.click("Edit Acorn Books")
    expect tab.is_checked("Europe") and tab.is_checked("Must have Europe")
    tab.click("Europe")
    tab.click("Save the offer")
    expect tab.texts(css(".needs")) == ["Needs books · at least 2 years"]
  })
}

test "the list says which later offers each can block, in the order that they're put in"
    with test_tabs {
  play(() => {
    mia = new_mentor()
    (id, fox) = draft_with_picture(mia)
    whale = add_picture(mia, id, "Whale")
    for deal in [book_deal(fox, "Ash"), book_deal(whale, "Birch"), book_deal(fox, "Cedar")] {
      _ = mia.send(Server.scripting.add(id, deal))
    }

    tab = mia.open_tab("/studio/{id}")
    expect tab.texts(css(".rivals")) == ["Signed in full, it blocks Cedar"]
    tab.press_in("Move Ash", "space")
    for key in ["arrowdown", "arrowdown", "space"] { tab.press(key) }
    expect tab.texts(css("h3")) == ["1. Birch", "2. Cedar", "3. Ash"]
    expect tab.texts(css(".rivals")) == ["Signed in full, it blocks Ash"]

    tab.click("Remove Cedar")
    tab.click("Remove it")
    expect clients(mia, id) == ["Birch", "Ash"] and tab.count(css(".rivals")) == 0
  })
}
