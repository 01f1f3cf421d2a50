import test_tabs { css }
import server/scenarios
import ./catalog
import ./classes
import ./helpers {
  change_status, class_of, empty_draft, joined, new_mentor, new_trainee, open_sample, seen_script,
  signed_in,
}
import ./main { play }
import ./portfolio
import ./scripting

with scenarios

test "a mentor creates, renames and deletes a series" with test_tabs {
  play(() => {
    tab = new_mentor().open_tab("/studio")
    tab.click("New series")
    tab.type("Title", " ")
    tab.click("Create")
    expect tab.is_visible("Enter a title of up to 80 characters.")
    tab.type("Title", "First year")
    tab.click("Create")

    tab.click("More actions")
    tab.click("Edit the title")
    tab.type("Title", "Second year")
    tab.click("Save")
    expect tab.texts(css("h1")) == ["Second year"]

    tab.click("More actions")
    tab.click("Delete the series")
    tab.click("Delete it")
    expect tab.address() == "/studio" and tab.count(css(".tile")) == 0
  })
}

test "a trainee has no studio" with test_tabs {
  play(() => {
    ann = joined("ann")
    expect not ann.open_tab("/").is_visible("Studio")
    expect ann.send(Server.studio.add_sample()) fails e and e.kind is :forbidden
    expect empty_draft(ann) fails e and e.kind is :forbidden
  })
}

test "another mentor, or an admin, can't see or change a series" {
  play(() => {
    mia = new_mentor()
    seen = seen_script(mia, empty_draft(mia))
    Script { id, heading, .. } = seen.value
    for other in [new_mentor("max"), signed_in("admin")] {
      expect other.send(Server.studio.list()).is_empty()
      expect other.send(Server.studio.script(id)) fails e and e.kind is :not_found
      expect other.send(Server.studio.rename(id, Edit.of(heading, heading))) fails e
        and e.kind is :not_found
      expect other.send(Server.studio.duplicate(id)) fails e and e.kind is :not_found
      expect other.send(Server.studio.set_status(seen, :open)) fails e and e.kind is :not_found
      expect other.send(Server.studio.delete(seen)) fails e and e.kind is :not_found
    }
  })
}

test "trainees see a series only while it's open" with test_tabs {
  play(() => {
    (tab, ann) = (new_mentor().open_tab("/studio"), joined("ann"))
    tab.click("Start from the sample")
    expect ann.send(Server.catalog.list()).is_empty()
    tab.click("Open to trainees")
    expect ann.send(Server.catalog.list()).size == 1
    expect not tab.is_visible("Write an offer") and not tab.is_visible("Add a picture")
    tab.click("Close to new trainees")
    expect ann.send(Server.catalog.list()).is_empty()
  })
}

test "a series' badge follows its status, and only its copy is a draft once it's begun"
    with test_tabs {
  play(() => {
    mia = new_mentor()
    id = open_sample(mia)
    tab = mia.open_tab("/studio/{id}/offers/new")
    expect tab.is_visible("This series has been opened, so its offers can't be changed.")
    tab.click("Your first ten years")
    badge = css("main > header .badge")
    expect tab.texts(badge) == ["Open"]
    tab.click("More actions")
    tab.click("Make it a draft again")
    expect tab.texts(badge) == ["Draft"]
    tab.click("Open to trainees")
    _ = new_trainee("ann", id)
    tab.click("Close to new trainees")
    expect tab.texts(badge) == ["Closed"]

    tab.click("More actions")
    expect tab.texts(css("[role=menuitem]")) == ["Edit a copy"]
    tab.click("Edit a copy")
    expect tab.texts(css("h1")) == ["Your first ten years (copy)"] and tab.texts(badge) == ["Draft"]
    tab.click("All your series")
    expect tab.texts(css(".tile .badge")) == ["Draft", "Closed"]
  })
}

test "a series needs an offer to open" {
  play(() => {
    mia = new_mentor()
    expect change_status(mia, empty_draft(mia), :open) fails e
      and e.message == "Write at least one offer first."
  })
}

test "nothing in an open series can be changed, but its copy can" {
  play(() => {
    mia = new_mentor()
    seen = seen_script(mia, open_sample(mia))
    Script { id, heading, pictures, entries, .. } = seen.value
    (picture, entry) = (pictures[0], entries[0])
    replies = [
      mia.post_call(Server.studio.rename(id, Edit.of(heading, heading))),
      mia.post_call(Server.studio.delete(seen)),
      mia.post_call(Server.portfolio.add(id, picture.art)),
      mia.post_call(Server.portfolio.update(id, picture.id, Edit.of(picture.art, picture.art))),
      mia.post_call(Server.portfolio.remove(id, Seen.of(picture))),
      mia.post_call(Server.scripting.add(id, entry.scripted)),
      mia.post_call(Server.scripting.update(id, entry.id, Edit.of(entry.scripted, entry.scripted))),
      mia.post_call(Server.scripting.move(id, entry.id, none)),
      mia.post_call(Server.scripting.remove(id, Seen.of(entry))),
    ]
    expect replies.all(reply => reply.contains("only a draft can be changed"))

    copied = seen_script(mia, mia.send(Server.studio.duplicate(id))).value
    expect copied.heading.title == "Your first ten years (copy)"
    expect copied.entries.map(it => it.scripted) == entries.map(it => it.scripted)
    mia.send(Server.scripting.remove(copied.id, Seen.of(copied.entries[0])))
    expect seen_script(mia, id).value == seen.value
  })
}

test "a copy's title says that it's one, if there's room" {
  play(() => {
    mia = new_mentor()
    for (length, ending) in [(73, " (copy)"), (74, "")] {
      title = "é".repeat(length)
      copy_id = mia.send(Server.studio.duplicate(empty_draft(mia, title)))
      expect seen_script(mia, copy_id).value.heading.title == "{title}{ending}"
    }
  })
}

test "Cancel closes a dialog, and saves nothing that was typed in it" with test_tabs {
  play(() => {
    mia = new_mentor()
    tuesday = class_of(mia, "Tuesday", [])
    tab = mia.open_tab("/studio")
    for (button, field) in [("New series", "Title"), ("New class", "Name"), ("Rename", "Name")] {
      if button == "Rename" { tab.click("Tuesday") }
      tab.click(button)
      tab.type(field, "Dropped")
      tab.click("Cancel")
      expect tab.count(css("dialog")) == 0
    }

    expect tab.address() == "/studio/classes/{tuesday}" and tab.texts(css("h1")) == ["Tuesday"]
    expect mia.send(Server.studio.list()).is_empty()
    expect mia.send(Server.classes.list()).map(class => Text(class.name)) == ["Tuesday"]
  })
}
