import test_tabs { css, in_row }
import server/scenarios { becomes_true, wait }
import ../share/career { Move }
import ./account { UserName }
import ./careers
import ./helpers {
  add_class, change_name, change_status, class_of, enroll, invited, joined, make_moves,
  mixed_career, new_mentor, new_school, new_trainee, open_sample, release, sample_for, School,
  signed_in, story_for, unenroll,
}
import ./main { play }
import ./people

with scenarios

test "a mentor watches each trainee's figures change, and opens a career" with test_tabs {
  play(() => {
    mia = new_mentor()
    (id, other_id) = (open_sample(mia), open_sample(mia))
    (bo, ann, _) = (new_trainee("bo", id), new_trainee("ann", id), new_trainee("cy", other_id))
    make_moves(ann, id, mixed_career())
    expect mia.open_tab("/studio").texts(css(".tile small"))
      == ["10 offers, 1 trainee", "10 offers, 2 trainees"]
    tab = mia.open_tab("/studio/{id}")
    tab.click("Trainees (2)")
    make_moves(bo, id, [:decline, :accept])
    expect becomes_true(5s, () => tab.is_visible("$600"))
    expect tab.texts(css("tbody .row-link")) == ["ann", "bo"]
    expect tab.texts(css("thead th"))
      == ["Trainee", "Offers", "Income", "Rights held", "Fees blocked", "Last played"]
    expect tab.texts(css(".tallies > span"))[..2]
      == ["1. Hollow Oak Press", "2. Tidewater Magazine"]
    figures = tab.texts(css("tbody td")).filter(cell => cell.contains("$") or cell.contains("%"))
    expect figures == ["$11,408", "79%", "$41,800", "$600", "100%", "$0"]
    expect tab.texts(css(".tally > span"))[..5] == [
      "Signed in full: 1", "Declined: 1", "Signed in full: 2", "Signed in full: 1", "Blocked: 1",
    ]

    // Only one of the two has reached the offer that Ann countered.
    expect (tab.attribute(css(".tally > .verdict-countered"), "style") else "").contains("50")

    wait(1s)
    tab.click("ann")
    expect tab.texts(css(".totals dd")) == ["$11,408", "79%", "$41,800"]
    expect tab.count(css(".blockers li")) == 6
  })
}

test "the best paid trainee is listed first, and each with the day of their last move"
    with test_tabs {
  play(() => {
    mia = new_mentor()
    id = open_sample(mia)
    (_, bo) = (new_trainee("ann", id), new_trainee("bo", id))
    wait(24h)
    make_moves(bo, id, [:accept])
    tab = mia.open_tab("/studio/{id}?part=trainees")
    expect tab.texts(css("tbody .row-link")) == ["bo", "ann"]
    times = tab.texts(css("tbody td")).filter(cell => cell.contains("2027"))
    expect times[0].starts_with("Mar 2, 2027") and times[1].starts_with("Mar 1, 2027")
  })
}

test "only the series' own mentor sees its careers, and only while they're a mentor" {
  play(() => {
    ((mia, mia_id), admin) = (invited("mia", :mentor), signed_in("admin"))
    id = open_sample(mia)
    ann = new_trainee("ann", id)
    ann_id = mia.send(Server.classroom.trainees(id))[0].id
    admin.send(Server.people.set_role(mia_id, :trainee))
    writing = Server.classroom.write_note(id, ann_id, Edit<Note>.of("", "Top marks"))
    for other in [new_mentor("max"), admin] {
      expect other.send(writing) fails e and e.kind is :not_found
      expect other.send(Server.classroom.trainees(id)) fails e and e.kind is :not_found
      expect other.send(Server.classroom.review(id, ann_id)) fails e and e.kind is :not_found
    }

    for trainee in [ann, mia] {
      expect trainee.send(writing) fails e and e.kind is :forbidden
      expect trainee.send(Server.classroom.trainees(id)) fails e and e.kind is :forbidden
      expect trainee.send(Server.classroom.review(id, ann_id)) fails e and e.kind is :forbidden
    }
  })
}

test "a mentor's note reaches just the trainee that it's for" with test_tabs {
  play(() => {
    mia = new_mentor()
    id = open_sample(mia)
    (ann, bo) = (new_trainee("ann", id).open_tab("/careers/{id}"), new_trainee("bo", id))
    tab = mia.open_tab("/studio/{id}?part=trainees")
    tab.click("ann")
    tab.type("Your note to ann", "Read the pitch twice.")
    tab.click("Save the note")
    expect becomes_true(5s, () => ann.is_visible("Read the pitch twice."))
    expect ann.is_visible("A note from mia")
    tab.reload()
    expect tab.texts(css("h1")) == ["ann's career"]
    expect tab.value("Your note to ann") == "Read the pitch twice."
    expect bo.send(Server.careers.mentors_note(id)) == ""
  })
}

test "a mentor sees what's blocking the offer that a trainee is on" with test_tabs {
  play(() => {
    mia = new_mentor()
    id = open_sample(mia)
    make_moves(new_trainee("ann", id), id, [:accept, :decline, :decline])
    tab = mia.open_tab("/studio/{id}?part=trainees")
    expect tab.count(css(".marks .verdict-declined")) == 2 and tab.count(css(".marks span")) == 10
    tab.click("ann")
    expect tab.is_visible("They're on offer 4, from Pixel Burrow.")
    expect tab.has_text(css(".blockers"), "Contract 1 with Hollow Oak Press")
  })
}

test "a mentor tells two Anns apart by their addresses, which neither Ann is sent" with test_tabs {
  play(() => {
    mia = new_mentor()
    id = open_sample(mia)
    (ann, bo) = (new_trainee("ann", id), new_trainee("bo", id))
    make_moves(ann, id, mixed_career())
    make_moves(bo, id, List.filled(10, Move.decline))
    for trainee in [copy ann, copy bo] { change_name(trainee, "Ann") }
    tab = mia.open_tab("/studio/{id}?part=trainees")
    for width in [1_280, 390] {
      tab.resize(width, 800)
      expect tab.texts(css("tbody .row-link")) == ["Ann", "Ann"]
      expect tab.has_text(css("tbody tr", showing: "ann@example.com"), "$11,408")
      expect tab.texts(css("tbody .email")) == ["ann@example.com", "bo@example.com"]
      tab.click(in_row("bo@example.com", "Ann"))
      expect tab.is_visible("bo@example.com") and not tab.screen().contains("ann@")
      tab.back()
    }

    tab.type(css("input[type=search]"), "bo@")
    expect becomes_true(5s, () => tab.texts(css("tbody .email")) == ["bo@example.com"])
    for (trainee, other) in [(ann, "bo@"), (bo, "ann@")] {
      own = trainee.open_tab("/careers/{id}")
      expect own.texts(css("td")).count(cell => cell.starts_with("Ann")) == 2
      expect not own.screen().contains("@") and not own.received_text().contains(other)
    }
  })
}

test "whatever trainees call themselves, a note reaches the address that it's written under"
    with test_tabs {
  people: [Str] = ["ann", "bo", "cy"]
  name: UserName = each("Ann", "bo@example.com", "Ann (ann@example.com)")
  address = "{each(people)}@example.com"
  play(() => {
    mia = new_mentor()
    id = open_sample(mia)
    trainees = people.map(person => new_trainee(person, id))
    for trainee in trainees { change_name(trainee, name) }
    tab = mia.open_tab("/studio/{id}?part=trainees")
    row = tab.texts(css("tbody .email")).find(address) else panic("no row has that address")
    tab.click(css("tbody tr:nth-child({row + 1}) .row-link"))
    expect tab.texts(css(".email")) == [copy address]
    tab.type("Your note to {name}", "Just for you.")
    tab.click("Save the note")
    expect trainees.map(it => it.send(Server.careers.mentors_note(id)) != "")
      == people.map(person => "{person}@example.com" == address)
  })
}

// ## Classes

test "a mentor sees who is waiting and who hasn't begun, and is asked before each release"
    with test_tabs {
  play(() => {
    School { mia, ann, id, tuesday } = new_school(3)
    enroll(mia, tuesday, ["di"])
    tab = mia.open_tab("/studio/{id}?part=audience")
    tab.click("Set the pace for Tuesday")
    headings = css(".pace h2")
    expect tab.texts(headings) == ["Released up to offer 3 of 10", "0 trainees are waiting"]
    expect tab.texts(css(".not-begun li")) == ["bo", "di (invited)"]
    make_moves(ann, id, [:accept, :accept, :accept])
    expect becomes_true(5s, () => tab.is_visible("1 trainee is waiting"))
    tab.click("ann")
    expect tab.is_visible("They're waiting for you to release offer 4.")
    tab.back()

    tab.click("Release offer 4")
    expect tab.is_visible("Release offer 4 to Tuesday?")
    tab.click("Not yet")
    expect story_for(ann, id).progress().is_waiting()
    tab.click("Release offer 4")
    tab.click("Yes, release")
    expect tab.texts(headings) == ["Released up to offer 4 of 10", "0 trainees are waiting"]

    tab.type("Up to offer", "7")
    tab.click("Release")
    expect tab.is_visible("Release offers 5–7 to Tuesday?")
    tab.click("Yes, release")
    tab.click("Release all")
    expect tab.is_visible("Release offers 8–10 to Tuesday?")
    tab.click("Yes, release")
    expect tab.is_visible("Released up to offer 10 of 10") and not tab.is_visible("Release all")

    for up_to in ["3", "4"] {
      tab.type("Up to offer", up_to)
      tab.click("Lower")
      expect tab.is_visible("Lower Tuesday to offer {up_to}?")
      tab.click("Yes, lower it")
      if up_to == "3" {
        expect tab.screen().contains("Someone in this class has reached offer 4")
      }
    }

    expect tab.is_visible("Released up to offer 4 of 10")
  })
}

test "a mentor sees the results of one class, or of all" with test_tabs {
  play(() => {
    School { mia, ann, id, tuesday } = new_school(1)
    cy = joined("cy")
    friday = add_class(mia, id, "Friday", ["ann", "cy"])
    (tab, names) = (mia.open_tab("/studio/{id}?part=trainees"), css("tbody .row-link"))
    tab.type("Class", "Friday")
    expect tab.texts(css(".not-begun li")) == ["cy"] and tab.count(names) == 0
    expect tab.screen().contains("Nobody has begun this series in this class yet.")

    make_moves(ann, id, [:accept])
    release(mia, id, friday, 10)
    cy.send(Server.careers.begin(id))
    make_moves(cy, id, List.filled(10, Move.decline))
    unenroll(mia, tuesday, "ann")
    tab.reload()
    expect tab.texts(names) == ["cy"] and tab.is_visible("Every member has begun.")
    expect tab.texts(css(".tally > span")) == List.filled(10, Text("Declined: 1"))
    expect tab.is_visible("0 trainees are waiting")

    tab.type("Class", "Tuesday")
    expect tab.texts(names) == ["ann"] and tab.texts(css(".not-begun li")) == ["bo"]
    expect tab.texts(css(".tally > span")) == ["Signed in full: 1"]
    expect tab.texts(css(".pace h2")) == ["Released up to offer 1 of 10", "1 trainee is waiting"]

    tab.type("Class", "All classes")
    expect tab.texts(names) == ["ann", "cy"] and tab.count(css(".pace")) == 0
    expect tab.texts(css(".tally > span"))[..3]
      == ["Signed in full: 1", "Declined: 1", "Declined: 1"]
  })
}

test "a mentor is told when every member has begun, and when a class has none" with test_tabs {
  play(() => {
    School { mia, id, .. } = new_school(3)
    cy = joined("cy")
    (friday, _) = (add_class(mia, id, "Friday", ["cy"]), add_class(mia, id, "Monday", []))
    cy.send(Server.careers.begin(id))
    (tab, remarks) = (mia.open_tab("/studio/{id}?part=trainees"), css(".pace p"))
    tab.type("Class", "Tuesday")
    expect tab.texts(remarks) == ["1 member hasn't begun:"]
    tab.type("Class", "Monday")
    expect tab.texts(remarks) == ["This class has no members."]
    tab.type("Class", "Friday")
    expect tab.texts(remarks) == ["Every member has begun."]

    // Cy's career stays in the class.
    unenroll(mia, friday, "cy")
    expect becomes_true(5s, () => tab.texts(remarks) == ["This class has no members."])
  })
}

test "the back link from a career returns to the class that was chosen, or to all" with test_tabs {
  play(() => {
    School { mia, id, .. } = new_school(3)
    cy = joined("cy")
    friday = add_class(mia, id, "Friday", ["cy"])
    cy.send(Server.careers.begin(id))
    (tab, names) = (mia.open_tab("/studio/{id}?part=trainees"), css("tbody .row-link"))
    tab.click("cy")
    tab.click("Your first ten years")
    expect tab.value("Class") == "" and tab.count(names) == 2

    tab.type("Class", "Friday")
    tab.click("cy")
    tab.reload()
    expect tab.texts(css("h1")) == ["cy's career"]
    tab.click("Your first ten years")
    expect tab.value("Class") == friday and tab.texts(names) == ["cy"]
    expect tab.is_visible("Every member has begun.")
  })
}

test "a draft has no release control" with test_tabs {
  play(() => {
    mia = new_mentor()
    tuesday = class_of(mia, "Tuesday", [])
    id = sample_for(mia, [copy tuesday])
    change_status(mia, id, :draft)
    tab = mia.open_tab("/studio/{id}?part=trainees&class_id={tuesday}")
    expect tab.is_visible("You can release more once this series is open.")
    expect tab.count(css(".pace button")) == 0
  })
}
