import test_tabs { css, open_tab }
import server/scenarios { anonymous }
import ./account { joined, sign_in_by_form, signed_in }
import ./careers { make_moves, mixed_career, new_trainee }
import ./main { play }
import ./people { invited }
import ./roles { Role }
import ./studio { change_status, new_mentor, open_sample }

test "a newcomer is told that nothing is open, and a sign-out clears every tab"
    with scenarios, test_tabs {
  play(() => {
    (_, tab) = (joined("ann"), open_tab("/"))
    sign_in_by_form(tab, "ann", "a-password")
    expect tab.is_visible("No series is open yet. One will appear here when a mentor opens it.")
    open_tab("/").click("Sign out")
    expect tab.is_visible("Sign in")
    expect anonymous().send(Server.catalog.list()) fails e and e.kind is :signed_out
  })
}

test "each series shows where its reader stands, and one that's being played comes first"
    with scenarios, test_tabs {
  play(() => {
    mia = new_mentor()
    (playing, finished, _) = (open_sample(mia), open_sample(mia), open_sample(mia))
    ann = new_trainee("ann", playing)
    make_moves(ann, playing, [:decline, :accept])
    ann.send(Server.careers.begin(finished))
    make_moves(ann, finished, mixed_career())
    tab = ann.open_tab("/")
    expect tab.texts(css(".tile footer > *"))
      == ["Continue", "On offer 3, with $600", "Begin", "Look back", "Finished with $11,408"]
    tab.click("Continue Your first ten years")
    expect tab.address() == "/careers/{playing}"
    expect mia.open_tab("/").texts(css(".tile footer > *"))
      == List.filled(3, Text("Open it in your studio"))
  })
}

test "a mentor who is made a trainee isn't sent to the studio" with scenarios, test_tabs {
  play(() => {
    (mia, mia_id) = invited("mia", :mentor)
    _ = open_sample(mia)
    signed_in("admin").send(Server.people.set_role(mia_id, :trainee))
    expect mia.open_tab("/").texts(css(".tile footer > *"))
      == ["You wrote this, so you can't play it."]
  })
}

test "whatever a series' card offers works, in any role" with scenarios, test_tabs {
  (role, is_author, is_closed) = (each(Role.all), each(false, true), each(false, true))
  play(() => {
    (reader, reader_id) = invited("bo", :mentor)
    author = if is_author { copy reader } else { new_mentor() }
    id = open_sample(author)
    if is_closed {
      if not is_author { reader.send(Server.careers.begin(id)) }
      change_status(author, id, :closed)
    }

    signed_in("admin").send(Server.people.set_role(reader_id, role))
    (tab, button) = (reader.open_tab("/"), css(".tile footer :is(a, button)"))
    if is_author and (is_closed or role is :trainee) and tab.count(button) == 0 { return }
    tab.click(button)
    expect tab.texts(css("h1")) == ["Your first ten years"]
  })
}
