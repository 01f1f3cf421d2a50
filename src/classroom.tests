import test_tabs { css }
import server/scenarios { becomes_true, wait }
import ./account { signed_in }
import ./careers { make_moves, mixed_career, new_trainee }
import ./main { play }
import ./people { invited }
import ./studio { new_mentor, open_sample }

with scenarios

test "a mentor watches each trainee's figures change, and opens a career" with test_tabs {
  play(() => {
    mia = new_mentor()
    (id, other_id) = (open_sample(mia), open_sample(mia))
    (bo, ann, _) = (new_trainee("bo", id), new_trainee("ann", id), new_trainee("cy", other_id))
    make_moves(ann, id, mixed_career())
    expect mia.open_tab("/studio").texts(css(".tile small"))
      == ["10 offers, 1 trainee", "10 offers, 2 trainees"]
    tab = mia.open_tab("/studio/{id}")
    tab.click("Trainees (2)")
    make_moves(bo, id, [:decline, :accept])
    expect becomes_true(5s, () => tab.is_visible("$600"))
    expect tab.texts(css("tbody .row-link")) == ["ann", "bo"]
    expect tab.texts(css("thead th"))
      == ["Trainee", "Offers", "Income", "Rights held", "Fees blocked", "Last played"]
    expect tab.texts(css(".tallies > span"))[..2]
      == ["1. Hollow Oak Press", "2. Tidewater Magazine"]
    figures = tab.texts(css("tbody td")).filter(cell => cell.contains("$") or cell.contains("%"))
    expect figures == ["$11,408", "79%", "$41,800", "$600", "100%", "$0"]
    expect tab.texts(css(".tally > span"))[..5] == [
      "Signed in full: 1", "Declined: 1", "Signed in full: 2", "Signed in full: 1", "Blocked: 1",
    ]

    // Only one of the two has reached the offer that Ann countered.
    expect (tab.attribute(css(".tally > .verdict-countered"), "style") else "").contains("50")

    wait(1s)
    tab.click("ann")
    expect tab.texts(css(".totals dd")) == ["$11,408", "79%", "$41,800"]
    expect tab.count(css(".blockers li")) == 6
  })
}

test "the best paid trainee is listed first, and each with the day of their last move"
    with test_tabs {
  play(() => {
    mia = new_mentor()
    id = open_sample(mia)
    (_, bo) = (new_trainee("ann", id), new_trainee("bo", id))
    wait(24h)
    make_moves(bo, id, [:accept])
    tab = mia.open_tab("/studio/{id}?part=trainees")
    expect tab.texts(css("tbody .row-link")) == ["bo", "ann"]
    times = tab.texts(css("tbody td")).filter(cell => cell.contains("2027"))
    expect times[0].starts_with("Mar 2, 2027") and times[1].starts_with("Mar 1, 2027")
  })
}

test "only the series' own mentor sees its careers, and only while they're a mentor" {
  play(() => {
    ((mia, mia_id), admin) = (invited("mia", :mentor), signed_in("admin"))
    id = open_sample(mia)
    ann = new_trainee("ann", id)
    ann_id = mia.send(Server.classroom.trainees(id))[0].id
    admin.send(Server.people.set_role(mia_id, :trainee))
    writing = Server.classroom.write_note(id, ann_id, Edit<Note>.of("", "Top marks"))
    for other in [new_mentor("max"), admin] {
      expect other.send(writing) fails e and e.kind is :not_found
      expect other.send(Server.classroom.trainees(id)) fails e and e.kind is :not_found
      expect other.send(Server.classroom.review(id, ann_id)) fails e and e.kind is :not_found
    }

    for trainee in [ann, mia] {
      expect trainee.send(writing) fails e and e.kind is :forbidden
      expect trainee.send(Server.classroom.trainees(id)) fails e and e.kind is :forbidden
      expect trainee.send(Server.classroom.review(id, ann_id)) fails e and e.kind is :forbidden
    }
  })
}

test "a mentor's note reaches just the trainee that it's for" with test_tabs {
  play(() => {
    mia = new_mentor()
    id = open_sample(mia)
    (ann, bo) = (new_trainee("ann", id).open_tab("/careers/{id}"), new_trainee("bo", id))
    tab = mia.open_tab("/studio/{id}?part=trainees")
    tab.click("ann")
    tab.type("Your note to ann", "Read the pitch twice.")
    tab.click("Save the note")
    expect becomes_true(5s, () => ann.is_visible("Read the pitch twice."))
    expect ann.is_visible("A note from mia")
    tab.reload()
    expect tab.texts(css("h1")) == ["ann's career"]
    expect tab.value("Your note to ann") == "Read the pitch twice."
    expect bo.send(Server.careers.mentors_note(id)) == ""
  })
}

test "a mentor sees what's blocking the offer that a trainee is on" with test_tabs {
  play(() => {
    mia = new_mentor()
    id = open_sample(mia)
    make_moves(new_trainee("ann", id), id, [:accept, :decline, :decline])
    tab = mia.open_tab("/studio/{id}?part=trainees")
    expect tab.count(css(".marks .verdict-declined")) == 2 and tab.count(css(".marks span")) == 10
    tab.click("ann")
    expect tab.is_visible("They're on offer 4, from Pixel Burrow.")
    expect tab.has_text(css(".blockers"), "Contract 1 with Hollow Oak Press")
  })
}
