import server/scenarios { TestClient }
import ../share/offers { Needs, offer_of }
import ../share/rights { exclusive, scope }
import ./main { play }
import ./portfolio { add_picture }
import ./studio { empty_draft, new_mentor, seen_script }

with scenarios

pub fn book_deal(picture_id: Str, client: offers.ClientName = "Acorn Books") -> ScriptedOffer {
  license = exclusive(scope([:europe, :asia], [:books, :packaging], 1, 4), picture_id)
  ScriptedOffer {
    offer: offer_of(license, fee: 1_600, client: client),
    needs: Needs { regions: [:europe], uses: [:books], min_years: 2 },
    lesson: "A publisher has no use for packaging.",
  }
}

// Returns the ids of a new draft, and of its one picture.
fn draft_with_picture(mentor: TestClient) -> (Text, Text) {
  id = empty_draft(mentor)
  (id, add_picture(mentor, id, "Fox"))
}

fn clients(mentor: TestClient, id: Str) -> List<Text> {
  seen_script(mentor, id).value.entries.map(entry => Text(entry.scripted.offer.client))
}

test "a mentor puts offers in order, and removes one" {
  play(() => {
    mia = new_mentor()
    (id, fox) = draft_with_picture(mia)
    ids = ["A", "B", "C"].map(name => mia.send(Server.scripting.add(id, book_deal(fox, name))))
    mia.send(Server.scripting.move(id, ids[2], ids[0]))
    expect clients(mia, id) == ["C", "A", "B"]
    mia.send(Server.scripting.remove(id, Seen.of(seen_script(mia, id).value.entries[1])))
    expect mia.send(Server.scripting.move(id, ids[1], ids[0])) fails e
      and e.message.contains("have changed")
    expect clients(mia, id) == ["C", "B"]
  })
}

test "an offer's picture is in its series, and stays there" {
  play(() => {
    mia = new_mentor()
    ((id, fox), (_, elsewhere)) = (draft_with_picture(mia), draft_with_picture(mia))
    offer_id = mia.send(Server.scripting.add(id, book_deal(fox)))
    refusal = "Choose one of this series' pictures."
    expect mia.send(Server.scripting.add(id, book_deal(elsewhere))) fails e and e.message == refusal
    change = Edit.of(book_deal(fox), book_deal(elsewhere))
    expect mia.send(Server.scripting.update(id, offer_id, change)) fails e and e.message == refusal
    expect mia.send(
      Server.portfolio.remove(id, Seen.of(seen_script(mia, id).value.pictures[0]))
    ) fails e
      and e.message == "Acorn Books asks for this picture. Change or remove their offer first."
  })
}

test "a series can have thirty of the longest offers, and no more" {
  play(() => {
    mia = new_mentor()
    (id, fox) = draft_with_picture(mia)
    var longest = book_deal(fox, "🦊".repeat(60))
    longest.offer.pitch = "🦊".repeat(600)
    longest.lesson = "🦊".repeat(600)
    for _ in 0..30 { _ = mia.send(Server.scripting.add(id, longest)) }
    expect mia.send(Server.scripting.add(id, longest)) fails e
      and e.message == "A series can't have more than 30 offers."
    mia.send(Server.studio.delete(seen_script(mia, id)))
  })
}
