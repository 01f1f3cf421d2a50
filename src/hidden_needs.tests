// What becomes of a client's needs while their offer's regions and uses are edited.
import test_tabs { BrowserTab, css }
import server/scenarios { TestClient, becomes_true, wait }
import ../share/offers { ScriptedOffer }
import ../share/rights { scope }
import ./helpers { change_status, make_moves, new_mentor, new_trainee, seen_script, story_for }
import ./main { play }
import ./studio

with scenarios

fn first_offer(mia: TestClient, id: Str) -> ScriptedOffer {
  seen_script(mia, id).value.entries[0].scripted
}

fn edit_first_offer(mia: TestClient, id: Str) -> BrowserTab {
  mia.open_tab("/studio/{id}/offers/{seen_script(mia, id).value.entries[0].id}")
}

test "a need comes back with its region or use, and the client still has it" with test_tabs {
  play(() => {
    mia = new_mentor()
    id = mia.send(Server.studio.add_sample())
    tab = edit_first_offer(mia, id)
    for box in ["Europe", "Books", "Europe", "Books"] { tab.click(box) }
    expect tab.is_checked("Must have Europe") and tab.is_checked("Must have Books")
    tab.click("Save the offer")
    expect tab.address() == "/studio/{id}"

    change_status(mia, id, :open)
    ann = new_trainee("ann", id)
    make_moves(ann, id, [:counter(scope([:asia], [:books], 1, 3))])
    expect story_for(ann, id).career.turned_down.size == 1
  })
}

test "it still comes back after a save that's refused, but not after one that works"
    with test_tabs {
  play(() => {
    mia = new_mentor()
    id = mia.send(Server.studio.add_sample())
    tab = edit_first_offer(mia, id)
    tab.click("Europe")
    tab.type("Fee in dollars", "0")
    for box in ["Save the offer", "Europe"] { tab.click(box) }
    expect tab.is_checked("Must have Europe")

    tab.type("Fee in dollars", "2400")
    for box in ["Europe", "Save the offer", "Edit Hollow Oak Press", "Europe"] { tab.click(box) }
    expect not tab.is_checked("Must have Europe")
  })
}

test "a need doesn't stop a save, once another tab has taken its region away" with test_tabs {
  play(() => {
    mia = new_mentor()
    id = mia.send(Server.studio.add_sample())
    (first, second) = (edit_first_offer(mia, id), edit_first_offer(mia, id))
    first.click("Must have Asia")
    for box in ["Asia", "Save the offer"] { second.click(box) }
    expect becomes_true(5s, () => not first.is_checked("Asia"))
    first.click("Save the offer")
    expect first.address() == "/studio/{id}"
    saved = first_offer(mia, id)
    expect not saved.offer.license.scope.regions.has(:asia) and saved.needs.regions == [:europe]
  })
}

test "a need comes back when another tab's regions are taken in place of one's own" with test_tabs {
  play(() => {
    mia = new_mentor()
    id = mia.send(Server.studio.add_sample())
    (first, second) = (edit_first_offer(mia, id), edit_first_offer(mia, id))
    first.click("Europe")
    for box in ["Asia", "Save the offer"] { second.click(box) }
    wait(2s)
    for button in ["Save the offer", "Use theirs"] { first.click(button) }
    expect first.is_checked("Must have Europe")
    first.click("Save the offer")
    expect first.address() == "/studio/{id}" and first_offer(mia, id).needs.regions == [:europe]
  })
}

// ## Any edits

// The sample's first offer asks for all of these, and needs Europe and books.
table Term | label: Str {
  europe   | "Europe"
  asia     | "Asia"
  books    | "Books"
  digital  | "Digital"
}

type Step = click_term(Term) | click_need(Term) | fail_to_save | click_in_other_tab(Term)

fn shown_needs(tab: BrowserTab) -> List<Term> {
  Term.all.filter(
    it => tab.is_visible("Must have {it.label}") and tab.is_checked("Must have {it.label}")
  )
}

fn saved_needs(mia: TestClient, id: Str) -> List<Term> {
  needs = first_offer(mia, id).needs
  labels = needs.regions.map(it => it.label) + needs.uses.map(it => it.label)
  Term.all.filter(it => labels.has(it.label))
}

test "a need changes only when its own box is clicked, and what's saved is what shows" (
  steps: [Step; 6],
  keeps_mine: Bool,
) with test_tabs {
  set_time_limit(2m)
  play(() => {
    mia = new_mentor()
    id = mia.send(Server.studio.add_sample())
    tab = edit_first_offer(mia, id)
    var wanted = Set.of([Term.europe, Term.books])
    for step in steps {
      match step {
        :click_term(term) => tab.click(term.label)
        :click_need(term) => if tab.is_checked(term.label) {
          tab.click("Must have {term.label}")
          if wanted.has(term) { _ = wanted.swap_remove(term) } else { _ = wanted.add(term) }
        }
        :fail_to_save => {
          tab.type("Fee in dollars", "0")
          tab.click("Save the offer")
          tab.type("Fee in dollars", "2400")
        }
        // Only terms that aren't saved as needs, so that the other tab leaves the needs alone.
        :click_in_other_tab(term) => if term is :asia | :digital {
          other = edit_first_offer(mia, id)
          for box in [term.label, "Save the offer"] { other.click(box) }
          other.close()
          wait(2s)
        }
      }

      expect shown_needs(tab) == Term.all.filter(it => wanted.has(it) and tab.is_checked(it.label))
    }

    // The form stops once to point out the other tab's change, and asks about what both changed.
    var shown = shown_needs(tab)
    tab.click("Save the offer")
    if tab.address() != "/studio/{id}" {
      expect tab.screen().contains("This changed while you were editing.")
      answer = if keeps_mine { "Keep mine" } else { "Use theirs" }
      for group in ["fieldset:nth-of-type(1)", "fieldset:nth-of-type(2)"] {
        button = css("{group} button", text: answer)
        if tab.count(button) > 0 { tab.click(button) }
      }

      shown = shown_needs(tab)
      expect shown == Term.all.filter(it => wanted.has(it) and tab.is_checked(it.label))
      tab.click("Save the offer")
    }

    expect tab.address() == "/studio/{id}" and saved_needs(mia, id) == shown
  })
}
