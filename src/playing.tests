// A trainee plays the sample series through the page. Each figure was worked out by hand.
import test_tabs { BrowserTab, css }
import server/scenarios { wait }
import ./account { joined }
import ./careers { make_moves, new_trainee, story_for }
import ./main { play }
import ./studio { new_mentor, open_sample }

with scenarios

fn accept(tab: BrowserTab) {
  tab.click("Accept")
  tab.click("Sign the deal")
}

fn decline(tab: BrowserTab) {
  tab.click("Decline")
  tab.click("Turn it down")
}

fn totals(tab: BrowserTab) -> List<Text> { tab.texts(css(".totals dd")) }

test "a trainee signs a wide deal, and later finds an offer blocked by it" with test_tabs {
  play(() => {
    _ = open_sample(new_mentor())
    tab = joined("ann").open_tab("/")
    expect tab.is_visible("10 offers, written by mia")
    tab.click("Begin Your first ten years")
    expect tab.is_visible("Offer 1 of 10, for “Night Fox”") and totals(tab) == ["$0", "100%", "$0"]
    expect tab.texts(css(".terms dd"))[..3]
      == ["every region", "books, products and digital", "years 1–10"]

    accept(tab)
    expect tab.is_visible("You signed with Hollow Oak Press for $2,400.")
    accept(tab)
    decline(tab)

    // Only the exclusive deal takes rights away, and it has 180 of the 1,080.
    expect totals(tab) == ["$3,000", "83%", "$0"] and tab.is_disabled("Accept")
    expect tab.texts(css(".desk .blockers li")) == [
      "Contract 1 with Hollow Oak Press already has exclusive rights to “Night Fox” for digital in North America and Asia, years 2–4.",
    ]
    decline(tab)
    expect totals(tab) == ["$3,000", "83%", "$1,800"]
    tab.click("All careers")
    expect tab.is_visible("On offer 5, with $3,000")
  })
}

test "nothing is signed until it's confirmed, and then only once, whatever the network does"
    with test_tabs {
  play(() => {
    id = open_sample(new_mentor())
    ann = new_trainee("ann", id)
    tab = ann.open_tab("/careers/{id}")
    tab.click("Accept")
    tab.click("Not yet")
    expect story_for(ann, id).career.turns.is_empty()

    tab.set_network(each(:lost_request(1), :lost_reply(1), :repeat(5s)))
    accept(tab)
    wait(45s)
    expect story_for(ann, id).career.turns.size == 1 and totals(tab)[0] == "$2,400"
  })
}

test "an Accept that arrives late doesn't sign the next offer" with test_tabs {
  play(() => {
    id = open_sample(new_mentor())
    ann = new_trainee("ann", id)
    tab = ann.open_tab("/careers/{id}")
    tab.set_network(:late_request(5s))
    accept(tab)
    make_moves(ann, id, [:decline])
    wait(20s)
    expect tab.screen().contains("You've already answered that")
    expect story_for(ann, id).career.income() == 0
  })
}
