// Whether what people type fits on the screen. These need a layout, so they run in Chromium.
import calls { Edit, Seen }
import test_tabs { BrowserTab, css }
import server/scenarios { TestClient, anonymous, as_user, checkpoint, set_peer, wait }
import ../share/career { Move }
import ../share/offers { max_offers }
import ../share/rights { Region, Use }
import ./account
import ./careers
import ./classroom
import ./enrolling
import ./giving
import ./helpers {
  add_picture, book_deal, change_audience, change_name, change_status, class_of, draft_with_picture,
  follow_link, joined, make_moves, mixed_career, new_mentor, new_trainee, open_sample, sample_for,
  signed_in,
}
import ./mailing
import ./main { play }
import ./scripting
import ./state { Heading, Note }
import ./studio

with scenarios

test "a refusal can be read on a phone, even if its client's name is one long word" with test_tabs {
  play(() => {
    mia = new_mentor()
    (id, fox) = draft_with_picture(mia)
    for client in ["Donaudampfschifffahrtsgesellschaftskapitänsverlag", "Birch"] {
      _ = mia.send(Server.scripting.add(id, book_deal(fox, client)))
    }

    change_status(mia, id, :open)
    ann = new_trainee("ann", id)
    make_moves(ann, id, [:accept])
    tab = ann.open_tab("/careers/{id}")
    tab.resize(360, 800)
    expect not tab.overflows_horizontally(css(".blockers"))
  })
}

test "the standings show all three columns on a phone" with test_tabs {
  play(() => {
    id = open_sample(new_mentor())
    ann = new_trainee("ann", id)
    make_moves(ann, id, mixed_career())
    tab = ann.open_tab("/careers/{id}")
    tab.resize(390, 800)
    expect tab.texts(css("td")) == ["ann (you)", "$11,408", "79%"]
    expect not tab.overflows_horizontally(css(":has(> table)"))
  })
}

test "the counters that are left are above the button, and both are on a laptop's screen"
    with test_tabs {
  play(() => {
    id = open_sample(new_mentor())
    tab = new_trainee("ann", id).open_tab("/careers/{id}")
    tab.click("Counter")
    tab.click("Asia")
    note = tab.bounding_box(css(".patience", showing: "You have 2 counters left."))
    button = tab.bounding_box("Counter for $2,200")
    expect note.y + note.height <= button.y and button.y + button.height <= 800.0
  })
}

// Whether the whole compact map is between the page's bars, with this control clear below it.
fn shows_map_above(tab: BrowserTab, control: Str, height: Int) -> Bool {
  (map, field) = (tab.bounding_box(css(".pinned")), tab.bounding_box(control))
  (top_bar, nav) = (tab.bounding_box(css(".shell > header")), tab.bounding_box(css("nav")))
  foot = if nav.y > top_bar.height { nav.y } else { F64(height) }
  top_bar.height <= map.y and map.y + map.height <= field.y and field.y + field.height <= foot
}

test "a phone shows the map change, beside each control that cuts an offer down" with test_tabs {
  play(() => {
    id = open_sample(new_mentor())
    tab = new_trainee("ann", id).open_tab("/careers/{id}")
    tab.resize(390, 800)
    tab.click("Counter")
    asked = css(".compact-map .asked")
    expect tab.count(asked) == 6 * 3 * 10
    controls: [Str] = ["North America", "Asia", "Digital", "Last year"]
    expect controls.all(control => shows_map_above(tab, control, 800))

    tab.click("Asia")
    expect tab.count(asked) == 5 * 3 * 10 and shows_map_above(tab, "Asia", 800)
    tab.click("Digital")
    expect tab.count(asked) == 5 * 2 * 10 and shows_map_above(tab, "Digital", 800)
    tab.type("Last year", "3")
    expect tab.count(asked) == 5 * 2 * 3 and shows_map_above(tab, "Last year", 800)

    tab.resize(1_280, 800)
    expect not tab.is_visible(css(".compact-map"))
  })
}

test "every control can be used with the map in view, on any narrow screen" with test_tabs {
  set_time_limit(2m)
  (width, height) = each((390, 800), (360, 560), (844, 390))
  play(() => {
    id = open_sample(new_mentor())
    ann = new_trainee("ann", id)

    // Stockpile asks for every region and use, and can share some with Tidewater.
    make_moves(ann, id, [:accept, :accept, :accept, :decline])
    tab = ann.open_tab("/careers/{id}")
    tab.resize(width, height)
    tab.click("Counter")
    expect tab.count(css(".compact-map .shared")) == 2 * 3 * 2
    controls: List<Text> = Region.all.map(it => Text(it.label))
      + Use.all.map(it => Text(it.label))
      + ["First year", "Last year"]
    for control in controls {
      for _ in 0..10 {
        if shows_map_above(tab, control, height) { break }
        tab.scroll_by(css(".pinned"), 0.0, 40.0)
      }

      expect shows_map_above(tab, control, height)
    }

    // Going back up by the keyboard doesn't leave the focus under the map.
    tab.focus("Last year")
    for control in controls.reversed()[1..] {
      tab.press("shift+tab")
      expect tab.is_focused(control) and shows_map_above(tab, control, height)
    }
  })
}

test "the compact map has each use's whole name over its column, clear of the others"
    with test_tabs {
  set_time_limit(2m)
  play(() => {
    id = open_sample(new_mentor())
    tab = new_trainee("ann", id).open_tab("/careers/{id}")
    tab.click("Counter")
    for width in [320, 360, 390, 479, 480, 844] {
      tab.resize(width, 800)
      expect tab.texts(css(".compact-use")) == Use.all.map(it => Text(it.label))
      for part in [".compact-map span", ".card"] {
        expect not tab.overflows_horizontally(css(part))
      }

      (names, columns) =
        (tab.bounding_boxes(css(".compact-use")), tab.bounding_boxes(css(".strip")))
      for i, name in names {
        expect (name.x + name.width / 2.0 - columns[i].x - columns[i].width / 2.0).abs() < 1.0
        expect names[..i].all(left => {
          left.x + left.width < name.x or (left.y - name.y).abs() > name.height - 1.0
        })
      }
    }
  })
}

// The widest text of this length, with nowhere to break it.
fn word(length: Int) -> Text { "W".repeat(length) }

// Returns an open series in which every text is as long, and every fee as high, as is allowed.
fn widest_series(mentor: TestClient) -> Text {
  id = mentor.send(Server.studio.create(Heading { title: word(80), blurb: word(400) }))
  var deal = book_deal(add_picture(mentor, id, word(40)), word(60))
  deal.offer.pitch = word(600)
  deal.offer.fee = 1_000_000
  deal.lesson = word(600)
  for _ in 0..2 { _ = mentor.send(Server.scripting.add(id, deal)) }
  change_status(mentor, id, :open)
  id
}

fn check_fits(tab: BrowserTab) {
  for width in [360, 800, 1_280] {
    tab.resize(width, 800)
    for part in [
      "html", ".card", ".blockers", ".note", ".episode", ".offer-row", ".list", ".not-begun",
      "dialog",
    ] {
      expect tab.count(css(part)) == 0 or not tab.overflows_horizontally(css(part))
    }

    // Between a phone's width and a laptop's, the mentor's table of six columns may scroll.
    if width != 800 and tab.count(css("table")) > 0 {
      expect not tab.overflows_horizontally(css(":has(> table)"))
    }

    // An amount that's broken over two lines would be taller than the others.
    if tab.count(css(".totals")) == 0 { continue }
    heights = tab.bounding_boxes(css(".totals dd")).map(box => box.height)
    expect heights.all(height => height == heights[0])
  }
}

test "nothing spills out of any screen, however long its names and texts are" with test_tabs {
  set_time_limit(5m)
  play(() => {
    mia = new_mentor()
    id = widest_series(mia)
    ann = new_trainee("ann", id)
    for person in [copy mia, copy ann] { change_name(person, word(100)) }
    ann_id = mia.send(Server.classroom.trainees(id))[0].id
    _ = mia.send(Server.classroom.write_note(id, ann_id, Edit<Note>.of("", word(2_000))))

    make_moves(ann, id, [:accept])
    check_fits(ann.open_tab("/careers/{id}"))
    make_moves(ann, id, [:decline])
    for address in ["/", "/careers/{id}"] { check_fits(ann.open_tab(address)) }
    bo = new_trainee("bo", id)
    make_moves(bo, id, [:decline, :decline])
    check_fits(bo.open_tab("/careers/{id}"))
    for address in [
      "/people",
      "/studio",
      "/studio/{id}",
      "/studio/{id}?part=trainees",
      "/studio/{id}/trainees/{ann_id}",
      "/studio/{id}/rehearsal",
    ] {
      check_fits(mia.open_tab(address))
    }

    for (address, button) in [
      ("/", "Close {word(80)} to new trainees"),
      ("/people", "Make mia@example.com admin"),
    ] {
      tab = signed_in("admin").open_tab(address)
      tab.click(button)
      check_fits(tab)
    }
  })
}

test "nothing spills out of a class's screens either" with test_tabs {
  set_time_limit(5m)
  play(() => {
    (mia, ann) = (new_mentor(), joined("ann"))
    id = widest_series(mia)
    change_audience(mia, id, :classes)
    classes = List.filled_by(3, i => class_of(mia, "{i}{word(59)}", ["ann"]))
    mia.send(Server.enrolling.paste(classes[0], "{word(100)}, {word(64)}@{word(63)}.example"))
    for class_id in classes[..2] { mia.send(Server.giving.give(id, class_id)) }
    ann.send(Server.careers.begin(id))
    make_moves(ann, id, [:accept])
    for address in ["/", "/careers/{id}"] { check_fits(ann.open_tab(address)) }
    check_fits(mia.open_tab("/studio"))
    for address in ["/studio/classes/{classes[0]}", "/studio/{id}?part=audience"] {
      listed = mia.open_tab(address)
      check_fits(listed)
      listed.resize(360, 800)
      expect not listed.overflows_horizontally(css(".list small"))
    }

    tab = mia.open_tab("/studio/{id}?part=trainees&class_id={classes[0]}")
    tab.click("Release all")
    check_fits(tab)
    tab.click("Yes, release")
    make_moves(ann, id, [:decline])
    check_fits(ann.open_tab("/careers/{id}"))
  })
}

test "the longest address can be read whole, in the table, on a career and as not emailed"
    with test_tabs {
  set_time_limit(2m)
  play(() => {
    mia = new_mentor()
    address = "{word(64)}@{word(63)}.{word(63)}.{word(57)}.com"
    (class_id, since) = (class_of(mia, "Tuesday", []), checkpoint())
    mia.send(Server.enrolling.paste(class_id, "{word(100)}, {address}"))
    follow_link(since)
    signing_in = Server.account.sign_in(address, "a-password")
    id = sample_for(mia, [copy class_id])
    as_user("ann").with_login(anonymous().post_call(signing_in)).send(Server.careers.begin(id))
    set_peer("smtp", :status(550))
    _ = mia.send(Server.mailing.release(id, class_id, Seen.of(1), 2))
    wait(5s)

    tab = mia.open_tab("/studio/{id}?part=trainees&class_id={class_id}")
    for is_career in [false, true] {
      if is_career { tab.click(css(".row-link")) }
      check_fits(tab)
      for width in [360, 1_280] {
        tab.resize(width, 800)
        expect tab.texts(css(".email")) == [copy address]
        parts: List<Text> = if is_career { [".email"] } else { [".email", "td", ".lost-mail ul"] }
        for part in parts { expect not tab.overflows_horizontally(css(part)) }
      }
    }
  })
}

// Returns an open series in which a trainee who accepts everything earns the most that's possible.
fn richest_series(mentor: TestClient) -> Text {
  (id, fox) = draft_with_picture(mentor)
  var deal = book_deal(fox)
  deal.offer.fee = 1_000_000
  deal.offer.license.is_exclusive = false
  for _ in 0..max_offers { _ = mentor.send(Server.scripting.add(id, deal)) }
  change_status(mentor, id, :open)
  id
}

test "the standings fit at any width, and cut short nothing but a classmate's name" with test_tabs {
  set_time_limit(5m)
  play(() => {
    id = richest_series(new_mentor())
    (ann, bo) = (new_trainee("ann", id), new_trainee("bo", id))
    make_moves(ann, id, List.filled(max_offers, Move.decline))
    make_moves(bo, id, List.filled(max_offers, Move.accept))
    change_name(bo, word(100))
    tab = ann.open_tab("/careers/{id}")
    for name in [Text("Ann"), "Annabelle Featherstonehaugh-Cholmondeley", word(100)] {
      change_name(ann, name)
      tab.reload()
      for width in [360, 390, 600, 800, 1_000, 1_280] {
        tab.resize(width, 800)
        expect tab.texts(css("td"))
          == [word(100), "$30,000,000", "100%", "{name} (you)", "$0", "100%"]
        for part in ["html", ":has(> table)", "th *", "td:has(strong)", "td + td"] {
          expect not tab.overflows_horizontally(css(part))
        }
      }
    }
  })
}
