import test_tabs { css }
import server/scenarios { TestClient }
import ./account { joined, signed_in }
import ./main { play }
import ./people { invited }

with scenarios

pub fn new_mentor(name: Str = "mia") -> TestClient { invited(name, :mentor).0 }

pub fn empty_draft(mentor: TestClient, title: state.Title = "First year") -> Text {
  mentor.send(Server.studio.create(Heading { title, blurb: "" }))
}

pub fn seen_script(mentor: TestClient, id: Str) -> Seen<Script> {
  Seen.of(mentor.send(Server.studio.script(id)))
}

test "a mentor creates, renames and deletes a series" with test_tabs {
  play(() => {
    tab = new_mentor().open_tab("/studio")
    tab.click("New series")
    tab.type("Title", " ")
    tab.click("Create")
    expect tab.is_visible("Enter a title of up to 80 characters.")
    tab.type("Title", "First year")
    tab.click("Create")

    tab.click("More actions")
    tab.click("Edit the title")
    tab.type("Title", "Second year")
    tab.click("Save")
    expect tab.texts(css("h1")) == ["Second year"]

    tab.click("More actions")
    tab.click("Delete the series")
    tab.click("Delete it")
    expect tab.address() == "/studio" and tab.count(css(".tile")) == 0
  })
}

test "a trainee has no studio" with test_tabs {
  play(() => {
    ann = joined("ann")
    expect not ann.open_tab("/").is_visible("Studio")
    expect empty_draft(ann) fails e and e.kind is :forbidden
  })
}

test "another mentor, or an admin, can't see or change a series" {
  play(() => {
    mia = new_mentor()
    seen = seen_script(mia, empty_draft(mia))
    Script { id, heading, .. } = seen.value
    for other in [new_mentor("max"), signed_in("admin")] {
      expect other.send(Server.studio.list()).is_empty()
      expect other.send(Server.studio.script(id)) fails e and e.kind is :not_found
      expect other.send(Server.studio.rename(id, Edit.of(heading, heading))) fails e
        and e.kind is :not_found
      expect other.send(Server.studio.delete(seen)) fails e and e.kind is :not_found
    }
  })
}
