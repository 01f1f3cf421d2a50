// Whether what people type fits on the screen. These need a layout, so they run in Chromium.
import test_tabs { css }
import server/scenarios
import ./careers { make_moves, new_trainee }
import ./main { play }
import ./scripting { book_deal, draft_with_picture }
import ./studio { change_status, new_mentor }

with scenarios

test "a refusal can be read on a phone, even if its client's name is one long word" with test_tabs {
  play(() => {
    mia = new_mentor()
    (id, fox) = draft_with_picture(mia)
    for client in ["Donaudampfschifffahrtsgesellschaftskapitänsverlag", "Birch"] {
      _ = mia.send(Server.scripting.add(id, book_deal(fox, client)))
    }

    change_status(mia, id, :open)
    ann = new_trainee("ann", id)
    make_moves(ann, id, [:accept])
    tab = ann.open_tab("/careers/{id}")
    tab.resize(360, 800)
    expect not tab.overflows_horizontally(css(".blockers"))
  })
}
