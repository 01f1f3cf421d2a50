import test_tabs { css }
import server/scenarios { becomes_true }
import ../share/career { Move }
import ../share/rights { scope }
import ./careers
import ./helpers {
  add_class, begin_as, joined, make_moves, mixed_career, new_mentor, new_school, new_trainee,
  open_sample, release, School, story_for,
}
import ./main { play }

test "those who have finished see each other's results, and nobody else's"
    with scenarios, test_tabs {
  play(() => {
    id = open_sample(new_mentor())
    (bo, ann) = (new_trainee("bo", id), new_trainee("ann", id))
    make_moves(ann, id, mixed_career())
    make_moves(bo, id, List.filled(9, Move.decline))
    expect bo.send(Server.standings.list(id)).is_empty()

    tab = ann.open_tab("/")
    expect tab.is_visible("Finished with $11,408")
    tab.click("Look back on Your first ten years")
    expect tab.texts(css(".summary p")) == [
      "You signed 6 of 10 offers, and earned $11,408.",
      "Contract 1 with Hollow Oak Press paid $2,400, and stood in the way of $29,800 in later offers.",
    ]
    expect tab.texts(css("th")) == ["Illustrator", "Income", "Rights held"]
    expect tab.texts(css("td")) == ["ann (you)", "$11,408", "79%"]

    make_moves(bo, id, [:accept])
    expect becomes_true(5s, () => tab.is_visible("bo"))
    expect tab.texts(css("td")) == ["bo", "$20,000", "95%", "ann (you)", "$11,408", "79%"]
    expect bo.open_tab("/careers/{id}")
      .is_visible("You didn't lose a single offer to an earlier contract.")
  })
}

test "the costliest signature may be a later contract, and paid what its counter did"
    with scenarios, test_tabs {
  play(() => {
    id = open_sample(new_mentor())
    ann = new_trainee("ann", id)

    // The first contract blocks Pixel Burrow's $1,800, and the second the ferries' $12,000.
    make_moves(ann, id, [
      :counter(scope([:europe, :asia], [:books, :digital], 1, 3)),
      :counter(scope([:north_america, :europe], [:editorial, :advertising], 1, 6)),
    ])
    make_moves(ann, id, List.filled(8, Move.decline))
    tab = ann.open_tab("/careers/{id}")
    expect tab.count(css(".costliest .sea")) == 1
    expect tab.texts(css(".summary p")) == [
      "You signed 2 of 10 offers, and earned $1,780.",
      "Contract 2 with Tidewater Magazine paid $500, and stood in the way of $12,000 in later offers.",
    ]
  })
}

test "each class goes at its own pace, and has its own standings" with scenarios, test_tabs {
  play(() => {
    School { mia, ann, id, tuesday } = new_school(1)
    cy = joined("cy")
    friday = add_class(mia, id, "Friday", ["ann", "cy"])
    make_moves(ann, id, [:accept])
    release(mia, id, friday, 10)
    cy.send(Server.careers.begin(id))
    make_moves(cy, id, List.filled(10, Move.decline))
    expect story_for(ann, id).progress().is_waiting()
      and ann.send(Server.standings.list(id)).is_empty()

    release(mia, id, tuesday, 10)
    for _ in 1..10 {
      make_moves(ann, id, [:accept]) catch _ { make_moves(ann, id, [:decline]) }
    }

    tab = ann.open_tab("/careers/{id}")
    expect tab.is_visible("Everyone in Tuesday who has finished")
    expect tab.texts(css("td")) == ["ann (you)", "$8,200", "79%"]
    expect cy.open_tab("/careers/{id}").texts(css("td")) == ["cy (you)", "$0", "100%"]

    make_moves(begin_as("bo", id), id, List.filled(10, Move.decline))
    expect becomes_true(5s, () => tab.is_visible("bo"))
    expect cy.send(Server.standings.list(id)).size == 1
  })
}
