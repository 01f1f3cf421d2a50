import test_tabs { css }
import server/scenarios
import ./helpers { add_picture, empty_draft, new_mentor, seen_script }
import ./main { play }
import ./state { Heading }
import ./studio

with scenarios

test "a mentor adds, edits and removes a picture" with test_tabs {
  play(() => {
    mia = new_mentor()
    id = empty_draft(mia)
    _ = add_picture(mia, id, "Fox")
    tab = mia.open_tab("/studio/{id}")
    tab.click("Add a picture")
    tab.type("Title", "Big Blue")
    tab.click("Whale")
    tab.click("Save the picture")
    tab.click("Edit Big Blue")
    tab.click("Sea")
    tab.click("Save the picture")
    expect seen_script(mia, id).value.pictures[1].art
      == Artwork { title: "Big Blue", motif: :whale, colors: :sea }

    tab.click("Remove Fox")
    expect tab.texts(css("figcaption")) == ["Big Blue"] and tab.count(css("figure .sea")) == 1
  })
}

test "a series has up to eight pictures, each with its own title" {
  play(() => {
    mia = new_mentor()
    id = empty_draft(mia)
    for number in 1..=7 { _ = add_picture(mia, id, "Fox {number}") }
    expect add_picture(mia, id, "FOX 1") fails e
      and e.message == "Another picture in this series has that title."
    _ = add_picture(mia, id, "Fox 8")
    expect add_picture(mia, id, "Fox 9") fails e
      and e.message == "A series can't have more than 8 pictures."
  })
}

test "a second space doesn't make a title different" {
  play(() => {
    mia = new_mentor()
    id = empty_draft(mia)
    _ = add_picture(mia, id, "Night Fox")
    expect add_picture(mia, id, "Night  Fox") fails e
      and e.message == "Another picture in this series has that title."
  })
}

// A word, and the ways to type it and the space after it that a reader can't tell apart.
type Word = a | fox | afox
type Disguise = plain | capitals | zero_width | soft_hyphen
type Gap = space | spaces | tab | newline | no_break | hidden_between
data Typed { word: Word, disguise: Disguise, gap: Gap }

fn title_of(words: [Typed]) -> pictures.PictureTitle {
  var title = ""
  for Typed { word, disguise, gap } in words {
    title.add(match disguise {
      :plain => Text(word.name)
      :capitals => word.name.upper_ascii()
      :zero_width => "\u{200b}{word.name}"
      :soft_hyphen => word.name.replace("o", "o\u{ad}")
    })

    title.add(match gap {
      :space => " "
      :spaces => "  "
      :tab => "\t"
      :newline => "\n"
      :no_break => "\u{a0}"
      :hidden_between => " \u{2060} "
    })
  }

  title
}

type Words = List<Typed> where 1 <= it.size <= 3

test "a title is refused just when it reads the same as another" (first: Words, second: Words) {
  fox = Picture { id: "fox", art: Artwork { title: title_of(first) } }
  series = Series { mentor_id: "mia", heading: Heading { title: "T", blurb: "" }, pictures: [fox] }
  other = Picture { id: "other", art: Artwork { title: title_of(second) } }
  if first.map(it => it.word) == second.map(it => it.word) {
    expect check_title(series, other) fails _
  } else {
    check_title(series, other)
  }
}

test "a series isn't deleted from a screen that hasn't shown its newest picture" {
  play(() => {
    mia = new_mentor()
    seen = seen_script(mia, empty_draft(mia))
    _ = add_picture(mia, seen.value.id, "Fox")
    expect mia.send(Server.studio.delete(seen)) fails e and e.code == "changed_elsewhere"
  })
}
