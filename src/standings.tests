import test_tabs { css }
import server/scenarios { becomes_true }
import ../share/career { Move }
import ./careers { make_moves, mixed_career, new_trainee }
import ./main { play }
import ./studio { new_mentor, open_sample }

test "those who have finished see each other's results, and nobody else's"
    with scenarios, test_tabs {
  play(() => {
    id = open_sample(new_mentor())
    (bo, ann) = (new_trainee("bo", id), new_trainee("ann", id))
    make_moves(ann, id, mixed_career())
    make_moves(bo, id, List.filled(9, Move.decline))
    expect bo.send(Server.standings.list(id)).is_empty()

    tab = ann.open_tab("/")
    expect tab.is_visible("Finished with $11,408")
    tab.click("Look back on Your first ten years")
    expect tab.texts(css(".summary p")) == [
      "You signed 6 of 10 offers, and earned $11,408.",
      "Contract 1 with Hollow Oak Press paid $2,400, and stood in the way of $29,800 in later offers.",
    ]
    expect tab.texts(css("td")) == ["ann (you)", "$11,408", "79%"]

    make_moves(bo, id, [:accept])
    expect becomes_true(5s, () => tab.is_visible("bo"))
    expect tab.texts(css("td")) == ["bo", "$20,000", "95%", "ann (you)", "$11,408", "79%"]
    expect bo.open_tab("/careers/{id}")
      .is_visible("You didn't lose a single offer to an earlier contract.")
  })
}
