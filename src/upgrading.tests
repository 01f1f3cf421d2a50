// The real server goes on from what an earlier release saved. A scene's start doesn't test the
// rows, so test/damaged_rows.stet tries that on the built server.
import test_tabs { css, open_tab }
import server/scenarios
import /test/support/earlier_release { exclusive_books }
import ../share/career { Move }
import ./catalog
import ./helpers { begin_as, make_moves, sign_in_by_form, signed_in }
import ./main { play_on_old_data }

fn save_old_career(folder: Path) { earlier_release.save(folder, [exclusive_books(1, 4)]) }

test "someone who joined by themselves finds their career, with its contract for $0, and goes on"
    with scenarios, test_tabs {
  play_on_old_data(save_old_career, () => {
    tab = open_tab("/careers/old")
    sign_in_by_form(tab, "ann", "a-password")
    expect tab.is_visible("Offer 2 of 3, for “Fox”")
    expect tab.is_visible("Agreed to books in Europe, years 1–4.")
    expect tab.texts(css(".episode .fee")) == ["$0"]

    make_moves(signed_in("ann"), "old", [:counter(exclusive_books(5, 5).scope), :accept])
    tab.reload()
    expect tab.texts(css(".episode .fee")) == ["$0", "$1", "$1"]
    expect tab.texts(css(".totals dd"))[0] == "$2"
  })
}

test "a series from before there were classes is for everyone, and never waits"
    with scenarios, test_tabs {
  play_on_old_data(earlier_release.save_sample, () => {
    ann = signed_in("ann")
    listing = ann.send(Server.catalog.one("old"))
    expect listing.stage is :playing(5) and listing.class_name is none
    make_moves(ann, "old", List.filled(6, Move.decline))
    expect ann.open_tab("/careers/old").texts(css("td"))
      == ["Ann (you)", "$6,200", "79%", "Cy", "$0", "100%"]

    make_moves(begin_as("zed", "old"), "old", [:accept, :accept])
  })
}
