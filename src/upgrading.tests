// The real server goes on from what an earlier release saved. A scene's start doesn't test the
// rows, so test/damaged_rows.stet tries that on the built server.
import test_tabs { css, open_tab }
import server/scenarios { run_command, start }
import /test/support/earlier_release { exclusive_books }
import ../share/career { Move }
import ./careers
import ./catalog
import ./helpers { make_moves, sign_in_by_form, signed_in }
import ./main

fn save_old_career(_program: Str) -> u8 {
  earlier_release.save("data", [exclusive_books(1, 4)]) catch e { panic("{e}") }
  0
}

test "someone who joined by themselves finds their career, with its contract for $0, and goes on"
    with scenarios, test_tabs {
  scenarios.run(main.main, autostart: false, other_programs: save_old_career, () => {
    expect run_command("", program: "earlier").exit_code == 0
    start([])
    tab = open_tab("/careers/old")
    sign_in_by_form(tab, "ann", "a-password")
    expect tab.is_visible("Offer 2 of 3, for “Fox”")
    expect tab.is_visible("Agreed to books in Europe, years 1–4.")
    expect tab.texts(css(".episode .fee")) == ["$0"]

    make_moves(signed_in("ann"), "old", [:counter(exclusive_books(5, 5).scope), :accept])
    tab.reload()
    expect tab.texts(css(".episode .fee")) == ["$0", "$1", "$1"]
    expect tab.texts(css(".totals dd"))[0] == "$2"
  })
}

fn save_old_sample(_program: Str) -> u8 {
  earlier_release.save_sample("data") catch e { panic("{e}") }
  0
}

test "a series from before there were classes is for everyone, and never waits"
    with scenarios, test_tabs {
  scenarios.run(main.main, autostart: false, other_programs: save_old_sample, () => {
    expect run_command("", program: "earlier").exit_code == 0
    start([])
    ann = signed_in("ann")
    listing = ann.send(Server.catalog.one("old"))
    expect listing.stage is :playing(5) and listing.class_name is none
    make_moves(ann, "old", List.filled(6, Move.decline))
    expect ann.open_tab("/careers/old").texts(css("td"))
      == ["Ann (you)", "$6,200", "79%", "Cy", "$0", "100%"]

    zed = signed_in("zed")
    zed.send(Server.careers.begin("old"))
    make_moves(zed, "old", [:accept, :accept])
  })
}
