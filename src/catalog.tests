import test_tabs { open_tab }
import server/scenarios { anonymous }
import ./account { join_by_form }
import ./main { play }

test "a newcomer is told that nothing is open, and a sign-out clears every tab"
    with scenarios, test_tabs {
  play(() => {
    tab = open_tab("/")
    join_by_form(tab, "ann")
    expect tab.is_visible("No series is open yet. One will appear here when a mentor opens it.")
    open_tab("/").click("Sign out")
    expect tab.is_visible("Sign in")
    expect anonymous().send(Server.catalog.list()) fails e and e.kind is :signed_out
  })
}
