import test_tabs { css }
import server/scenarios { TestClient }
import ./main { play }
import ./studio { empty_draft, new_mentor, seen_script }

with scenarios

pub fn add_picture(mentor: TestClient, series_id: Str, title: pictures.PictureTitle) -> Text {
  mentor.send(Server.portfolio.add(series_id, Artwork { title }))
}

test "a mentor adds, edits and removes a picture" with test_tabs {
  play(() => {
    mia = new_mentor()
    id = empty_draft(mia)
    _ = add_picture(mia, id, "Fox")
    tab = mia.open_tab("/studio/{id}")
    tab.click("Add a picture")
    tab.type("Title", "Big Blue")
    tab.click("Whale")
    tab.click("Save the picture")
    tab.click("Edit Big Blue")
    tab.click("Sea")
    tab.click("Save the picture")
    expect seen_script(mia, id).value.pictures[1].art
      == Artwork { title: "Big Blue", motif: :whale, colors: :sea }

    tab.click("Remove Fox")
    expect tab.texts(css("figcaption")) == ["Big Blue"] and tab.count(css("figure .sea")) == 1
  })
}

test "a series has up to eight pictures, each with its own title" {
  play(() => {
    mia = new_mentor()
    id = empty_draft(mia)
    for number in 1..=7 { _ = add_picture(mia, id, "Fox {number}") }
    expect add_picture(mia, id, "FOX 1") fails e
      and e.message == "Another picture in this series has that title."
    _ = add_picture(mia, id, "Fox 8")
    expect add_picture(mia, id, "Fox 9") fails e
      and e.message == "A series can't have more than 8 pictures."
  })
}

test "a second space doesn't make a title different" {
  play(() => {
    mia = new_mentor()
    id = empty_draft(mia)
    _ = add_picture(mia, id, "Night Fox")
    expect add_picture(mia, id, "Night  Fox") fails e
      and e.message == "Another picture in this series has that title."
  })
}

test "a series isn't deleted from a screen that hasn't shown its newest picture" {
  play(() => {
    mia = new_mentor()
    seen = seen_script(mia, empty_draft(mia))
    _ = add_picture(mia, seen.value.id, "Fox")
    expect mia.send(Server.studio.delete(seen)) fails e and e.code == "changed_elsewhere"
  })
}
