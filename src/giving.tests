import tasks
import test_tabs { css }
import server/scenarios { TestClient, kill, start }
import ./account
import ./careers
import ./catalog
import ./helpers {
  change_audience, change_status, class_of, deleting, is_hidden_from, joined, make_moves,
  new_mentor, open_sample, release, released, sample_for, seen_script, signed_in, unenroll,
}
import ./mailing
import ./main { play }
import ./studio

with scenarios

fn given_names(mentor: TestClient, id: Str) -> List<Text> {
  mentor.send(Server.giving.list(id)).map(class => class.name)
}

test "only a class's members see its series and begin it, though an admin can close it"
    with test_tabs {
  play(() => {
    (mia, max, admin) = (new_mentor(), new_mentor("max"), signed_in("admin"))
    (ann, bo, zed) = (joined("ann"), joined("bo"), joined("zed"))
    id = sample_for(mia, [class_of(mia, "Tuesday", ["ann", "bo"])])
    tab = ann.open_tab("/")
    tab.click("Begin Your first ten years")
    expect tab.is_visible("Offer 1 of 10, for “Night Fox”")
      and tab.is_visible("Your class: Tuesday")
    expect is_hidden_from(zed, id) and is_hidden_from(max, id)
    expect mia.send(Server.catalog.one(id)).stage is :author
    expect change_audience(mia, id, :everyone) fails e
      and e.message == "A trainee has begun this series, so who it's for can't change."

    office = admin.open_tab("/")
    expect office.texts(css(".tile footer > *"))
      == ["This is only for its mentor's classes.", "Close to new trainees"]
    expect admin.send(Server.careers.begin(id)) fails e and e.kind is :not_found
    office.click("Close Your first ten years to new trainees")
    office.click("Close it")
    expect is_hidden_from(zed, id) and is_hidden_from(admin, id)
    expect bo.send(Server.careers.begin(id)) fails e
      and e.message == "This series has been closed to new trainees."
  })
}

test "a mentor chooses who may play on the series' page, until someone begins it" with test_tabs {
  play(() => {
    (mia, ann) = (new_mentor(), joined("ann"))
    _ = (class_of(mia, "Tuesday", ["ann"]), class_of(mia, "Friday", []))
    id = open_sample(mia)
    (tab, chosen) = (mia.open_tab("/studio/{id}"), css("[aria-pressed=true]"))
    tab.click(css("[role=tab]", text: "Who may play"))
    expect tab.texts(chosen) == ["Everyone"] and tab.count(css(".list")) == 0
    tab.click("Classes")
    expect tab.is_visible("No trainee sees this series until you give it to a class.")
    tab.click("Give it to Friday")
    expect tab.texts(css(".given div a")) == ["Friday"]
      and tab.texts(css(".others a")) == ["Tuesday"]

    tab.click("Everyone")
    expect tab.is_visible("Make “Your first ten years” a series for everyone?")
    tab.click("Cancel")
    expect tab.texts(chosen) == ["Classes"]
    tab.click("Everyone")
    tab.click("Make it for everyone")
    expect tab.texts(chosen) == ["Everyone"]

    tab.click("Classes")
    for name in ["Friday", "Tuesday"] { tab.click("Give it to {name}") }
    expect tab.texts(css(".given div a")) == ["Friday", "Tuesday"]
    ann.send(Server.careers.begin(id))
    tab.click("Take it back from Friday")
    expect tab.texts(css(".given div a")) == ["Tuesday"] and tab.count(css(".given button")) == 0
    expect tab.is_disabled("Everyone")
  })
}

test "nobody else gives out a series, and nobody gives one to another's class" {
  play(() => {
    mia = new_mentor()
    (tuesday, friday) = (class_of(mia, "Tuesday", []), class_of(mia, "Friday", []))
    id = sample_for(mia, [copy tuesday])
    for other in [new_mentor("max"), signed_in("admin")] {
      (own_id, own_class) = (sample_for(other, []), class_of(other, "Monday", []))
      replies = [
        other.post_call(Server.giving.list(id)),
        other.post_call(Server.giving.give(id, friday)),
        other.post_call(Server.giving.give(id, own_class)),
        other.post_call(Server.giving.give(own_id, friday)),
        other.post_call(Server.giving.take_back(id, tuesday)),
        other.post_call(Server.giving.take_back(id, own_class)),
        other.post_call(Server.giving.set_audience(seen_script(mia, id), :everyone)),
      ]
      expect replies.all(reply => reply.status() == 404)
    }

    expect given_names(mia, id) == ["Tuesday"]
  })
}

test "a career begins in the class that was given its series first" {
  play(() => {
    (mia, ann, bo) = (new_mentor(), joined("ann"), joined("bo"))
    classes = [
      class_of(mia, "Monday", []),
      class_of(mia, "Tuesday", ["ann", "bo"]),
      class_of(mia, "Friday", ["ann", "bo"]),
    ]
    id = sample_for(mia, [copy classes[0], copy classes[2], copy classes[1], copy classes[2]])
    other_id = sample_for(mia, [copy classes[2], copy classes[1]])
    mia.send(Server.giving.take_back(other_id, classes[2]))
    mia.send(Server.giving.give(other_id, classes[2]))
    kill()
    start([])
    expect given_names(mia, id) == ["Monday", "Friday", "Tuesday"]
    ann.send(Server.careers.begin(id))
    bo.send(Server.careers.begin(other_id))
    expect ann.send(Server.catalog.one(id)).class_name == "Friday"
    expect bo.send(Server.catalog.one(other_id)).class_name == "Tuesday"

    // Neither leaving the class nor beginning again moves the career.
    unenroll(mia, classes[2], "ann")
    ann.send(Server.careers.begin(id))
    make_moves(ann, id, [:accept])
    expect ann.send(Server.catalog.one(id)).class_name == "Friday"
  })
}

test "a release, with mail or without, leaves its class's place in that order" with test_tabs {
  with_mail = each(false, true)
  play(() => {
    (mia, ann) = (new_mentor(), joined("ann"))
    (friday, tuesday) = (class_of(mia, "Friday", ["ann"]), class_of(mia, "Tuesday", ["ann"]))
    id = sample_for(mia, [friday, copy tuesday])
    if with_mail {
      _ = mia.send(Server.mailing.release(id, tuesday, Seen.of(1), 5))
    } else {
      release(mia, id, tuesday, 5)
    }

    expect released(mia, id, tuesday) == 5 and given_names(mia, id) == ["Friday", "Tuesday"]
    ann.send(Server.careers.begin(id))
    expect ann.send(Server.catalog.one(id)).class_name == "Friday"
    make_moves(ann, id, [:accept])
    expect ann.open_tab("/").is_visible("Waiting for offer 2, with $2,400")
  })
}

test "a series that nobody has begun can be switched, and its copy has no classes" {
  play(() => {
    (mia, ann, zed) = (new_mentor(), joined("ann"), joined("zed"))
    (id, tuesday) = (open_sample(mia), class_of(mia, "Tuesday", ["ann"]))
    expect mia.send(Server.giving.give(id, tuesday)) fails e and e.kind is :invalid
    change_audience(mia, id, :classes)
    expect is_hidden_from(ann, id)
    mia.send(Server.giving.give(id, tuesday))
    change_audience(mia, id, :classes)
    expect given_names(mia, id) == ["Tuesday"]

    copy_id = mia.send(Server.studio.duplicate(id))
    change_status(mia, copy_id, :open)
    expect is_hidden_from(ann, copy_id) and is_hidden_from(zed, copy_id)

    change_audience(mia, id, :everyone)
    expect given_names(mia, id).is_empty()
    for trainee in [ann, zed] {
      trainee.send(Server.careers.begin(id))
      expect trainee.send(Server.catalog.one(id)).class_name is none
    }

    expect change_audience(mia, id, :classes) fails e and e.kind is :invalid
  })
}

test "a class can lose a series, or be deleted, only while it has no career there" {
  play(() => {
    (mia, ann, cy) = (new_mentor(), joined("ann"), joined("cy"))
    (tuesday, friday) = (class_of(mia, "Tuesday", ["ann"]), class_of(mia, "Friday", ["ann", "cy"]))
    (id, other_id) = (sample_for(mia, [copy tuesday, copy friday]), sample_for(mia, [copy tuesday]))
    ann.send(Server.careers.begin(id))
    expect mia.send(Server.giving.take_back(id, tuesday)) fails e
      and e.message == "A trainee has begun this series in that class, so it can't be taken back."
    expect mia.send(deleting(mia, tuesday)) fails e
      and e.message == "A trainee has begun a series in this class, so it can't be deleted."

    mia.send(Server.giving.take_back(other_id, tuesday))
    mia.send(deleting(mia, friday))
    expect is_hidden_from(ann, other_id) and is_hidden_from(cy, id)
    expect given_names(mia, id) == ["Tuesday"] and cy.send(Server.account.my_name()) == "cy"
  })
}

test "a draft is hidden from its classes, and can be deleted" {
  play(() => {
    (mia, ann) = (new_mentor(), joined("ann"))
    tuesday = class_of(mia, "Tuesday", ["ann"])
    id = sample_for(mia, [copy tuesday])
    change_status(mia, id, :draft)
    expect is_hidden_from(ann, id)
    mia.send(Server.studio.delete(seen_script(mia, id)))
    mia.send(deleting(mia, tuesday))
  })
}

test "a series can't both be begun in a class and be taken from it" {
  way = each(0..2)
  play(() => {
    (mia, ann) = (new_mentor(), joined("ann"))
    tuesday = class_of(mia, "Tuesday", ["ann"])
    id = sample_for(mia, [copy tuesday])
    taking = if way == 0 { Server.giving.take_back(id, tuesday) } else { deleting(mia, tuesday) }
    racers = [(ann, Server.careers.begin(id)), (mia, taking)]
    simulate(only: [], () => {
      replies = tasks.map_index(2, i => racers[i].0.post_call(racers[i].1))
      expect replies.count(reply => reply.status() == 200) == 1
      expect replies.all(reply => reply.status() < 500)
    })
  })
}
