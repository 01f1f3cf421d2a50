// A class meets the sample's offers as its mentor releases them.
import calls { Seen }
import tasks
import test_tabs { css }
import server/scenarios { becomes_true, kill, start }
import ../share/career { Move }
import ../share/rights { scope }
import ./careers
import ./catalog
import ./classroom
import ./giving
import ./helpers {
  add_class, answer_call, begin_as, change_status, class_of, decline, deleting, enroll,
  is_hidden_from, make_moves, new_mentor, new_school, release, release_call, released, sample_for,
  School, signed_in, story_for, unenroll,
}
import ./main { play }
import ./standings
import ./studio

with scenarios

test "a trainee waits with nothing of the next offer, which appears once it's released"
    with test_tabs {
  play(() => {
    School { mia, ann, id, tuesday } = new_school(3)
    make_moves(ann, id, [:accept, :accept, :accept])
    so_far = story_for(ann, id)

    // Pixel Burrow would find these blocked, wider than their offer, and too narrow.
    moves: [Move] = [
      :accept,
      :decline,
      :counter(scope([:asia], [:digital], 2, 3)),
      :counter(scope([:europe], [:books], 1, 10)),
      :counter(scope([:asia], [:digital], 2, 2)),
    ]
    for _ in 0..2 {
      for move in moves {
        expect make_moves(ann, id, [copy move]) fails e
          and e.message == "Waiting for your mentor to release offer 4."
      }

      expect story_for(ann, id) == so_far and so_far.offers.size == 3 and so_far.lessons.is_empty()
      replies = [
        ann.post_call(Server.careers.mine(id)),
        ann.post_call(Server.catalog.list()),
        ann.post_call(Server.standings.list(id)),
      ]
      expect replies.all(reply => not reply.contains("Pixel") and not reply.contains("1800"))
      kill()
      start([])
    }

    tab = ann.open_tab("/")
    expect tab.is_visible("Waiting for offer 4, with $6,200")
    tab.click("Continue Your first ten years")
    expect tab.is_visible("Waiting for your mentor to release offer 4.")
    expect tab.texts(css(".totals dd")) == ["$6,200", "79%", "$0"]
      and tab.count(css(".episode")) == 3
    expect tab.count(css(":is(.desk, .summary, .standings, .lesson)")) == 0
    tab.click("Rights")
    expect tab.count(css(".map")) == 3

    release(mia, id, tuesday, 4)
    expect becomes_true(5s, () => tab.is_visible("Pixel Burrow"))
    expect tab.has_text(css(".desk .blockers"), "Contract 1 with Hollow Oak Press")
    expect not tab.screen().contains("Waiting")
    decline(tab)
    expect tab.is_visible("Waiting for your mentor to release offer 5.")
  })
}

test "a release is lowered no further than the offer that its furthest trainee has reached" {
  play(() => {
    School { mia, ann, id, tuesday } = new_school(8)
    _ = begin_as("bo", id)
    make_moves(ann, id, [:accept, :accept])
    too_low = "Someone in this class has reached offer 3, so it stays released."
    expect release(mia, id, tuesday, 2) fails e and e.message == too_low
    release(mia, id, tuesday, 3)
    make_moves(ann, id, [:accept])
    expect story_for(ann, id).progress().is_waiting()
    expect release(mia, id, tuesday, 2) fails e and e.message == too_low
    release(mia, id, tuesday, 3)
    for up_to in [0, 11, -1, Int.max_value()] {
      expect release(mia, id, tuesday, up_to) fails e
        and e.message == "Choose an offer from 1 to 10."
    }

    expect released(mia, id, tuesday) == 3
  })
}

test "an answer that races a lowering either waits, or has the next offer and keeps it" {
  play(() => {
    School { mia, ann, id, tuesday } = new_school(8)
    make_moves(ann, id, [:accept, :accept])
    racers = [
      (copy ann, answer_call(ann, id, :accept)),
      (copy mia, release_call(mia, id, tuesday, 3)),
    ]
    simulate(only: [], () => {
      replies = tasks.map_index(2, i => racers[i].0.post_call(racers[i].1))
      is_lowered = replies[1].status() == 200
      expect replies[0].status() == 200 and (is_lowered or replies[1].contains("reached offer 4"))
      expect story_for(ann, id).offers.size == if is_lowered { 3 } else { 4 }
      expect released(mia, id, tuesday) == if is_lowered { 3 } else { 8 }
    })
  })
}

test "a release that arrives late doesn't lower a later one" {
  play(() => {
    School { mia, id, tuesday, .. } = new_school(3)
    late = release_call(mia, id, tuesday, 4)
    release(mia, id, tuesday, 10)
    expect mia.send(late) fails e and e.message.contains("this has changed since you saw it")
    expect released(mia, id, tuesday) == 10
  })
}

test "only its mentor releases a series' offers, and a draft puts every class back to 1" {
  play(() => {
    mia = new_mentor()
    classes = [class_of(mia, "Tuesday", []), class_of(mia, "Friday", [])]
    (id, other_id) = (sample_for(mia, classes), sample_for(mia, classes))
    for other in [new_mentor("max"), signed_in("admin")] {
      expect other.send(release_call(mia, id, classes[0], 2)) fails e and e.kind is :not_found
    }

    not_given = Server.giving.release(id, class_of(mia, "Monday", []), Seen.of(1), 2)
    expect mia.send(not_given) fails e and e.kind is :not_found
    for class_id in classes { release(mia, id, class_id, 10) }
    release(mia, other_id, classes[0], 5)
    mia.send(Server.giving.give(id, classes[0]))
    change_status(mia, id, :closed)
    expect classes.all(class_id => released(mia, id, class_id) == 10)

    change_status(mia, id, :draft)
    expect release(mia, id, classes[0], 2) fails e
      and e.message == "Open this series before you release its offers."
    change_status(mia, id, :open)
    expect classes.all(class_id => released(mia, id, class_id) == 1)
    expect released(mia, other_id, classes[0]) == 5
  })
}

test "a career keeps its class's pace when its trainee moves, and when its series is closed" {
  play(() => {
    School { mia, ann, id, tuesday } = new_school(3)
    make_moves(ann, id, [:accept, :accept, :accept])
    (so_far, friday) = (story_for(ann, id), add_class(mia, id, "Friday", []))
    release(mia, id, friday, 10)
    for name in ["ann", "bo"] { unenroll(mia, tuesday, name) }
    enroll(mia, friday, ["ann"])
    expect is_hidden_from(signed_in("bo"), id)
    expect story_for(ann, id) == so_far and so_far.progress().is_waiting()
    expect mia.send(Server.classroom.trainees(id)).map(it => it.class_id) == [some(copy tuesday)]
    expect mia.send(deleting(mia, tuesday)) fails e and e.kind is :invalid
    expect mia.send(Server.giving.take_back(id, tuesday)) fails e and e.kind is :invalid

    signed_in("admin").send(Server.catalog.close(id))
    expect story_for(ann, id) == so_far
    release(mia, id, tuesday, 10)
    make_moves(ann, id, List.filled(7, Move.decline))
    expect ann.send(Server.catalog.one(id)).stage is :finished
    expect story_for(ann, id).lessons.size == 10
  })
}

test "a copy starts at offer 1 once it's given, and its rehearsal never waits" with test_tabs {
  play(() => {
    School { mia, ann, id, tuesday } = new_school(10)
    copy_id = mia.send(Server.studio.duplicate(id))
    change_status(mia, copy_id, :open)
    expect is_hidden_from(ann, copy_id)
    mia.send(Server.giving.give(copy_id, tuesday))
    ann.send(Server.careers.begin(copy_id))
    make_moves(ann, copy_id, [:accept])
    expect ann.send(Server.catalog.one(copy_id)).stage is :waiting(2)

    tab = mia.open_tab("/studio/{copy_id}/rehearsal")
    for _ in 0..10 { decline(tab) }
    expect tab.is_visible("You signed 0 of 10 offers, and earned $0.")
  })
}
