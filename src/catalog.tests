import calls { Seen }
import tasks
import test_tabs { BrowserTab, css, open_tab }
import server/scenarios { anonymous }
import ./careers
import ./classroom
import ./helpers {
  change_status, invited, joined, make_moves, mixed_career, new_mentor, new_trainee, open_sample,
  seen_script, sign_in_by_form, signed_in, story_for,
}
import ./main { play }
import ./people
import ./roles { Role }
import ./studio { Script }

test "a newcomer is told that nothing is open, and a sign-out clears every tab"
    with scenarios, test_tabs {
  play(() => {
    (_, tab) = (joined("ann"), open_tab("/"))
    sign_in_by_form(tab, "ann", "a-password")
    expect tab.is_visible("No series is open yet. One will appear here when a mentor opens it.")
    open_tab("/").click("Sign out")
    expect tab.is_visible("Sign in")
    expect anonymous().send(Server.catalog.list()) fails e and e.kind is :signed_out
  })
}

test "each series shows where its reader stands, and one that's being played comes first"
    with scenarios, test_tabs {
  play(() => {
    mia = new_mentor()
    (playing, finished, _) = (open_sample(mia), open_sample(mia), open_sample(mia))
    ann = new_trainee("ann", playing)
    make_moves(ann, playing, [:decline, :accept])
    ann.send(Server.careers.begin(finished))
    make_moves(ann, finished, mixed_career())
    tab = ann.open_tab("/")
    expect tab.texts(css(".tile footer > *"))
      == ["Continue", "On offer 3, with $600", "Begin", "Look back", "Finished with $11,408"]
    tab.click("Continue Your first ten years")
    expect tab.address() == "/careers/{playing}"
    expect mia.open_tab("/").texts(css(".tile footer > *"))
      == List.filled(3, Text("Open it in your studio"))
  })
}

test "a mentor who is made a trainee isn't sent to the studio" with scenarios, test_tabs {
  play(() => {
    (mia, mia_id) = invited("mia", :mentor)
    _ = open_sample(mia)
    signed_in("admin").send(Server.people.set_role(mia_id, :trainee))
    expect mia.open_tab("/").texts(css(".tile footer > *"))
      == ["You wrote this, so you can't play it."]
  })
}

test "whatever a series' card offers works, in any role" with scenarios, test_tabs {
  (role, is_author, is_closed) = (each(Role.all), each(false, true), each(false, true))
  play(() => {
    (reader, reader_id) = invited("bo", :mentor)
    author = if is_author { copy reader } else { new_mentor() }
    id = open_sample(author)
    if is_closed {
      if not is_author { reader.send(Server.careers.begin(id)) }
      change_status(author, id, :closed)
    }

    signed_in("admin").send(Server.people.set_role(reader_id, role))
    (tab, button) = (reader.open_tab("/"), css(".tile footer :is(a, button):first-child"))
    may_close = role is :admin and not is_closed
    expect tab.count(css(".tile footer :is(a, button):not(:first-child)")) == Int(may_close)
    if is_author and (is_closed or role is :trainee) and tab.count(button) == 0 { return }
    tab.click(button)
    expect tab.texts(css("h1")) == ["Your first ten years"]
    if may_close {
      close_by_card(reader.open_tab("/"))
      expect seen_script(author, id).value.status is :closed
    }
  })
}

// ## Closing

fn close_by_card(tab: BrowserTab) {
  tab.click("Close Your first ten years to new trainees")
  tab.click("Close it")
}

test "an admin closes a departed mentor's series, and can do nothing more to it"
    with scenarios, test_tabs {
  play(() => {
    ((max, max_id), (mia, _), bo) = (invited("max", :mentor), invited("mia", :admin), joined("bo"))
    id = open_sample(max)
    ann = new_trainee("ann", id)
    make_moves(ann, id, [:accept])
    (script, so_far) = (seen_script(max, id).value, story_for(ann, id))
    mia.send(Server.people.set_disabled(max_id, true))

    tab = mia.open_tab("/")
    tab.click("Close Your first ten years to new trainees")
    expect tab.is_visible("Close “Your first ten years” to new trainees?")
    tab.click("Cancel")
    expect bo.send(Server.catalog.list()).size == 1
    close_by_card(tab)
    expect tab.count(css(".tile")) == 0 and bo.send(Server.catalog.list()).is_empty()
    expect bo.send(Server.careers.begin(id)) fails e
      and e.message == "This series has been closed to new trainees."
    expect story_for(ann, id) == so_far
    make_moves(ann, id, mixed_career()[1..])
    expect ann.send(Server.catalog.one(id)).stage is :finished

    closed = Seen.of(Script { ..script, status: :closed })
    replies = [
      mia.post_call(Server.studio.script(id)),
      mia.post_call(Server.classroom.trainees(id)),
      mia.post_call(Server.studio.set_status(closed, :open)),
      mia.post_call(Server.studio.set_status(closed, :draft)),
      mia.post_call(Server.studio.delete(closed)),
    ]
    expect replies.all(reply => reply.status() == 404)

    // Closing it again changes nothing.
    mia.send(Server.catalog.close(id))
    mia.send(Server.people.set_disabled(max_id, false))
    max_again = signed_in("max")
    expect seen_script(max_again, id).value == closed.value
    change_status(max_again, id, :open)
    bo.send(Server.careers.begin(id))
  })
}

test "only an admin can close another's series, and a draft is as if it didn't exist"
    with scenarios, test_tabs {
  play(() => {
    (max, admin) = (new_mentor("max"), signed_in("admin"))
    (id, draft_id) = (open_sample(max), max.send(Server.studio.add_sample()))
    for other in [joined("ann"), new_mentor()] {
      expect other.open_tab("/").texts(css(".tile footer > *")) == ["Begin"]
      for tried in [copy id, copy draft_id, "missing"] {
        expect other.send(Server.catalog.close(tried)) fails e and e.kind is :forbidden
      }
    }

    replies = [draft_id, "missing"].map(tried => admin.post_call(Server.catalog.close(tried)))
    expect replies.all(reply => reply.status() == 404) and replies[0].body == replies[1].body
    expect max.send(Server.studio.list()).map(it => it.status) == [:draft, :open]
  })
}

test "a series that's closed as its mentor takes it back ends up a draft or closed, as they're told"
    with scenarios {
  play(() => {
    (max, admin) = (new_mentor("max"), signed_in("admin"))
    id = open_sample(max)
    racers = [
      (admin, Server.catalog.close(id)),
      (copy max, Server.studio.set_status(seen_script(max, id), :draft)),
    ]
    simulate(only: [], () => {
      replies = tasks.map_index(2, i => racers[i].0.post_call(racers[i].1))
      expect replies.count(reply => reply.status() == 200) == 1
      expect replies.all(reply => reply.status() < 500)
      expect (seen_script(max, id).value.status is :closed) == (replies[0].status() == 200)
    })
  })
}
