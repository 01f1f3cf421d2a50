// What becomes of a client's needs while their offer's regions and uses are edited.
import test_tabs { BrowserTab, css }
import server/scenarios { TestClient, becomes_true }
import ../share/offers { ScriptedOffer }
import ../share/rights { Region, scope }
import ./careers { make_moves, new_trainee, story_for }
import ./main { play }
import ./studio { change_status, new_mentor, seen_script }

with scenarios

fn first_offer(mia: TestClient, id: Str) -> ScriptedOffer {
  seen_script(mia, id).value.entries[0].scripted
}

fn edit_first_offer(mia: TestClient, id: Str) -> BrowserTab {
  mia.open_tab("/studio/{id}/offers/{seen_script(mia, id).value.entries[0].id}")
}

test "a need comes back with its region or use, and the client still has it" with test_tabs {
  play(() => {
    mia = new_mentor()
    id = mia.send(Server.studio.add_sample())
    tab = edit_first_offer(mia, id)
    for box in ["Europe", "Books", "Europe", "Books"] { tab.click(box) }
    expect tab.is_checked("Must have Europe") and tab.is_checked("Must have Books")
    tab.click("Save the offer")
    expect tab.address() == "/studio/{id}"

    change_status(mia, id, :open)
    ann = new_trainee("ann", id)
    make_moves(ann, id, [:counter(scope([:asia], [:books], 1, 3))])
    expect story_for(ann, id).career.turned_down.size == 1
  })
}

test "it still comes back after a save that's refused, but not after one that works"
    with test_tabs {
  play(() => {
    mia = new_mentor()
    id = mia.send(Server.studio.add_sample())
    tab = edit_first_offer(mia, id)
    tab.click("Europe")
    tab.type("Fee in dollars", "0")
    for box in ["Save the offer", "Europe"] { tab.click(box) }
    expect tab.is_checked("Must have Europe")

    tab.type("Fee in dollars", "2400")
    for box in ["Europe", "Save the offer", "Edit Hollow Oak Press", "Europe"] { tab.click(box) }
    expect not tab.is_checked("Must have Europe")
  })
}

test "a need doesn't stop a save, once another tab has taken its region away" with test_tabs {
  play(() => {
    mia = new_mentor()
    id = mia.send(Server.studio.add_sample())
    (first, second) = (edit_first_offer(mia, id), edit_first_offer(mia, id))
    first.click("Must have Asia")
    for box in ["Asia", "Save the offer"] { second.click(box) }
    expect becomes_true(5s, () => not first.is_checked("Asia"))
    first.click("Save the offer")
    expect first.address() == "/studio/{id}"
    saved = first_offer(mia, id)
    expect not saved.offer.license.scope.regions.has(:asia) and saved.needs.regions == [:europe]
  })
}
