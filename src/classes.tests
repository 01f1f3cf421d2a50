import test_tabs { css }
import server/scenarios
import ./helpers { deleting, joined, new_mentor, signed_in }
import ./main { play }

with scenarios

test "a mentor makes, renames and deletes a class" with test_tabs {
  play(() => {
    tab = new_mentor().open_tab("/studio")
    tab.click("New class")
    for refused in [Text(" "), "é".repeat(61)] {
      tab.type("Name", refused)
      tab.click("Create")
      expect tab.is_visible("Enter a name of up to 60 characters.")
    }

    tab.type("Name", "é".repeat(60))
    tab.click("Create")
    tab.click("Rename")
    tab.type("Name", "Tuesday")
    tab.click("Save")
    tab.click("Back to the studio")
    expect tab.texts(css(".list :is(a, small)")) == ["Tuesday", "0 members"]

    tab.click("Tuesday")
    tab.click("Delete the class")
    expect tab.is_visible("Delete “Tuesday”?")
    tab.click("Delete it")
    expect tab.address() == "/studio" and tab.count(css(".list li")) == 0
  })
}

test "nobody else sees or changes a class, not even an admin" {
  play(() => {
    (mia, ann) = (new_mentor(), joined("ann"))
    id = mia.send(Server.classes.create("Tuesday"))
    expect ann.send(Server.classes.create("Mine")) fails e and e.kind is :forbidden
    for (other, status) in [(new_mentor("max"), 404), (signed_in("admin"), 404), (ann, 403)] {
      expect not other.post_call(Server.classes.list()).contains("Tuesday")
      replies = [
        other.post_call(Server.classes.one(id)),
        other.post_call(Server.classes.rename(id, Edit<ClassName>.of("Tuesday", "Mine"))),
        other.post_call(deleting(mia, id)),
      ]
      expect replies.all(reply => reply.status() == status)
    }

    expect mia.send(Server.classes.list()).map(it => Text(it.name)) == ["Tuesday"]
  })
}
