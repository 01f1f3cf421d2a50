// The offer's form: what becomes of a client's needs while their regions and uses are edited, and
// of an edit that meets another tab's.
import test_tabs { BrowserTab, css }
import server/scenarios { TestClient, becomes_true, wait }
import ../share/offers { Needs, ScriptedOffer }
import ../share/rights { non_exclusive, scope }
import ./helpers { change_status, make_moves, new_mentor, new_trainee, seen_script, story_for }
import ./main { play }
import ./studio

with scenarios

fn first_offer(mia: TestClient, id: Str) -> ScriptedOffer {
  seen_script(mia, id).value.entries[0].scripted
}

fn edit_first_offer(mia: TestClient, id: Str) -> BrowserTab {
  mia.open_tab("/studio/{id}/offers/{seen_script(mia, id).value.entries[0].id}")
}

test "a need comes back with its region or use, and the client still has it" with test_tabs {
  play(() => {
    mia = new_mentor()
    id = mia.send(Server.studio.add_sample())
    tab = edit_first_offer(mia, id)
    for box in ["Europe", "Books", "Europe", "Books"] { tab.click(box) }
    expect tab.is_checked("Must have Europe") and tab.is_checked("Must have Books")
    tab.click("Save the offer")
    expect tab.address() == "/studio/{id}"

    change_status(mia, id, :open)
    ann = new_trainee("ann", id)
    make_moves(ann, id, [:counter(scope([:asia], [:books], 1, 3))])
    expect story_for(ann, id).career.turned_down.size == 1
  })
}

test "it comes back in a new offer too" with test_tabs {
  play(() => {
    mia = new_mentor()
    id = mia.send(Server.studio.add_sample())
    tab = mia.open_tab("/studio/{id}")
    tab.click("Write an offer")
    expect tab.texts(css(".toggles small"))
      == ["Choose the offer's regions first.", "Choose the offer's uses first."]
    tab.type("Client", "Acorn")
    tab.type("Fee in dollars", "500")
    for box in ["Europe", "Asia", "Books", "Must have Asia", "Asia", "Asia"] { tab.click(box) }
    expect tab.is_checked("Must have Asia") and tab.count(css(".toggles small")) == 0
    tab.click("Save the offer")

    expect tab.texts(css("h3")).last() == "11. Acorn"
    ScriptedOffer { offer, needs, .. } = seen_script(mia, id).value.entries[10].scripted
    expect offer.license == non_exclusive(scope([:europe, :asia], [:books], 1, 3), "fox")
    expect offer.fee == 500 and needs == Needs { regions: [:asia] }
  })
}

test "Cancel leaves a region and its need as they were saved" with test_tabs {
  play(() => {
    mia = new_mentor()
    tab = edit_first_offer(mia, mia.send(Server.studio.add_sample()))
    for control in ["Europe", "Cancel", "Edit Hollow Oak Press"] { tab.click(control) }
    expect tab.is_checked("Europe") and tab.is_checked("Must have Europe")
  })
}

test "it still comes back after a save that's refused, but not after one that works"
    with test_tabs {
  play(() => {
    mia = new_mentor()
    id = mia.send(Server.studio.add_sample())
    tab = edit_first_offer(mia, id)
    tab.click("Europe")
    tab.type("Fee in dollars", "0")
    for box in ["Save the offer", "Europe"] { tab.click(box) }
    expect tab.is_checked("Must have Europe")

    tab.type("Fee in dollars", "2400")
    for box in ["Europe", "Save the offer", "Edit Hollow Oak Press", "Europe"] { tab.click(box) }
    expect not tab.is_checked("Must have Europe")
  })
}

test "a need doesn't stop a save, once another tab has taken its region away" with test_tabs {
  play(() => {
    mia = new_mentor()
    id = mia.send(Server.studio.add_sample())
    (first, second) = (edit_first_offer(mia, id), edit_first_offer(mia, id))
    first.click("Must have Asia")
    for box in ["Asia", "Save the offer"] { second.click(box) }
    expect becomes_true(5s, () => not first.is_checked("Asia"))
    first.click("Save the offer")
    expect first.address() == "/studio/{id}"
    saved = first_offer(mia, id)
    expect not saved.offer.license.scope.regions.has(:asia) and saved.needs.regions == [:europe]
  })
}

test "a need comes back when another tab's regions are taken in place of one's own" with test_tabs {
  play(() => {
    mia = new_mentor()
    id = mia.send(Server.studio.add_sample())
    (first, second) = (edit_first_offer(mia, id), edit_first_offer(mia, id))
    first.click("Europe")
    for box in ["Asia", "Save the offer"] { second.click(box) }
    wait(2s)
    for button in ["Save the offer", "Use theirs"] { first.click(button) }
    expect first.is_checked("Must have Europe")
    first.click("Save the offer")
    expect first.address() == "/studio/{id}" and first_offer(mia, id).needs.regions == [:europe]
  })
}

test "a form with an edit of its own stops once at another tab's, and then saves both"
    with test_tabs {
  play(() => {
    mia = new_mentor()
    id = mia.send(Server.studio.add_sample())
    (first, second) = (edit_first_offer(mia, id), edit_first_offer(mia, id))
    first.type("Fee in dollars", "2500")
    second.type("Client", "Oak")
    second.click("Save the offer")
    expect becomes_true(5s, () => first.value("Client") == "Oak")
    first.click("Save the offer")
    expect first.screen().contains("This changed while you were editing.")
    expect first_offer(mia, id).offer.fee == 2_400

    first.click("Save the offer")
    saved = first_offer(mia, id).offer
    expect first.address() == "/studio/{id}" and saved.client == "Oak" and saved.fee == 2_500
  })
}

test "a save with no edit is refused, if the offer changed just before it arrived" with test_tabs {
  play(() => {
    mia = new_mentor()
    id = mia.send(Server.studio.add_sample())
    (first, second) = (edit_first_offer(mia, id), edit_first_offer(mia, id))
    first.set_network(:late_request(5s))
    first.click("Save the offer")
    second.type("Client", "Oak")
    second.click("Save the offer")
    wait(20s)
    expect first.address() != "/studio/{id}" and first.screen().contains("changed")
    expect first_offer(mia, id).offer.client == "Oak"
  })
}

// ## Any edits

// The sample's first offer asks for all of these, and needs Europe and books.
table Term | label: Str {
  europe   | "Europe"
  asia     | "Asia"
  books    | "Books"
  digital  | "Digital"
}

type Step = click_term(Term) | click_need(Term) | fail_to_save | click_in_other_tab(Term)

fn shown_needs(tab: BrowserTab) -> List<Term> {
  Term.all.filter(
    it => tab.is_visible("Must have {it.label}") and tab.is_checked("Must have {it.label}")
  )
}

fn saved_needs(mia: TestClient, id: Str) -> List<Term> {
  needs = first_offer(mia, id).needs
  labels = needs.regions.map(it => it.label) + needs.uses.map(it => it.label)
  Term.all.filter(it => labels.has(it.label))
}

test "a need changes only when its own box is clicked, and what's saved is what shows" (
  steps: [Step; 6],
  keeps_mine: Bool,
) with test_tabs {
  set_time_limit(2m)
  play(() => {
    mia = new_mentor()
    id = mia.send(Server.studio.add_sample())
    tab = edit_first_offer(mia, id)
    var wanted = Set.of([Term.europe, Term.books])
    for step in steps {
      match step {
        :click_term(term) => tab.click(term.label)
        :click_need(term) => if tab.is_checked(term.label) {
          tab.click("Must have {term.label}")
          if wanted.has(term) { _ = wanted.swap_remove(term) } else { _ = wanted.add(term) }
        }
        :fail_to_save => {
          tab.type("Fee in dollars", "0")
          tab.click("Save the offer")
          tab.type("Fee in dollars", "2400")
        }
        // Only terms that aren't saved as needs, so that the other tab leaves the needs alone.
        :click_in_other_tab(term) => if term is :asia | :digital {
          other = edit_first_offer(mia, id)
          for box in [term.label, "Save the offer"] { other.click(box) }
          other.close()
          wait(2s)
        }
      }

      expect shown_needs(tab) == Term.all.filter(it => wanted.has(it) and tab.is_checked(it.label))
    }

    // The form stops once to point out the other tab's change, and asks about what both changed.
    var shown = shown_needs(tab)
    tab.click("Save the offer")
    if tab.address() != "/studio/{id}" {
      expect tab.screen().contains("This changed while you were editing.")
      answer = if keeps_mine { "Keep mine" } else { "Use theirs" }
      for group in ["fieldset:nth-of-type(1)", "fieldset:nth-of-type(2)"] {
        button = css("{group} button", text: answer)
        if tab.count(button) > 0 { tab.click(button) }
      }

      shown = shown_needs(tab)
      expect shown == Term.all.filter(it => wanted.has(it) and tab.is_checked(it.label))
      tab.click("Save the offer")
    }

    expect tab.address() == "/studio/{id}" and saved_needs(mia, id) == shown
  })
}
