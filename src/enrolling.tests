import tasks
import test_tabs { css }
import server/scenarios { TestClient, checkpoint, wait }
import ./account
import ./classes
import ./helpers {
  change_name, class_of, enroll, follow_link, invited, joined, mail_since, new_mentor, paste_into,
  signed_in,
}
import ./main { play }
import ./people

with scenarios

fn emails(mentor: TestClient, class_id: Str) -> List<Text> {
  mentor.send(Server.classes.members(class_id)).map(member => member.email)
}

fn numbered(from: Int, to: Int) -> Text {
  List.filled_by(to - from + 1, i => "P{from + i}, p{from + i}@example.com").join("\n")
}

test "a line is split at its last comma or tab" {
  ann = Entry { name: "Lee, Ann", address: addresses.parse("ann@example.com") else panic("valid") }
  expect parse("Lee, Ann, ann@example.com") == ann
  expect parse("Lee, Ann\tann@example.com") == ann
  expect parse(" Lee, Ann\u{a0},\u{a0}ann@example.com \t") == ann
  expect parse("Ann\tLee,ann@example.com").name == "Ann\tLee"
  expect parse("{"é".repeat(100)}, ann@example.com") == Entry { ..ann, name: "é".repeat(100) }
  for bad in [
    Text("ann@example.com"),
    "Ann ann@example.com",
    ", ann@example.com",
    "\tann@example.com",
    "ann@example.com, Ann",
    "Ann, ann@example.com,",
    "Ann, <ann@example.com>",
    "Ann, ann@example.com bo@example.com",
    "{"é".repeat(101)}, ann@example.com",
  ] {
    expect parse(bad) fails BadLine { .. }
  }
}

test "an account is added as it is, a new address is invited, and a repeat is skipped"
    with test_tabs {
  play(() => {
    (mia, ann) = (new_mentor(), joined("ann"))
    change_name(ann, "Ann")
    (id, since) = (class_of(mia, "Tuesday", []), checkpoint())
    tab = mia.open_tab("/studio/classes/{id}")
    for _ in 0..2 {
      paste_into(tab, "Lee, Ann, ann@example.com\nBo\tbo@example.com\n\nAnnie, ANN@example.com")
      expect tab.texts(css(".list .name")) == ["Ann", "Bo"] and tab.is_visible("2 members")
      expect tab.texts(css(".list small")) == ["ann@example.com", "bo@example.com, invited"]
      expect tab.value("Names and addresses") == ""
      expect mail_since(since).count() == 1 and mail_since(since, to: "bo").count() == 1
    }

    expect ann.send(Server.account.my_name()) == "Ann"
    follow_link(since, to: "bo")
    expect not signed_in("bo").send(Server.account.is_mentor())
    wait(5s)
    expect tab.texts(css(".list small"))[1] == "bo@example.com"
    tab.click("Remove bo@example.com")
    expect tab.texts(css(".list .name")) == ["Ann"]
    expect signed_in("bo").send(Server.account.my_name()) == "Bo"
  })
}

test "staff, a disabled account and an invitee are added unchanged, with no mail" {
  play(() => {
    (mia, _, admin) = (new_mentor(), new_mentor("max"), signed_in("admin"))
    admin.send(Server.people.set_disabled(invited("di").1, true))
    admin.send(Server.people.invite("Eve", "eve@example.com", :admin))
    wait(30s)
    (everyone, since) = (admin.send(Server.people.list()), checkpoint())
    id = class_of(mia, "Tuesday", ["ADMIN", "MAX", "DI", "EVE"])
    expect emails(mia, id).size == 4
    expect admin.send(Server.people.list()) == everyone and mail_since(since).count() == 0
  })
}

test "a new address that's repeated is invited once, however it's written" {
  play(() => {
    mia = new_mentor()
    (id, since) = (class_of(mia, "Tuesday", []), checkpoint())
    lines: [Str] = [
      "Bo, bo@example.com",
      "Bob, BO@EXAMPLE.COM",
      "Jo, jo@müller.de",
      "Joe, JO@MÜLLER.DE",
      "Joey, jo@xn--mller-kva.de",
    ]
    mia.send(Server.enrolling.paste(id, lines.join("\r\n")))
    expect mia.send(Server.classes.members(id)).map(it => it.name) == ["Bo", "Jo"]
    expect emails(mia, id) == ["bo@example.com", "jo@xn--mller-kva.de"]
      and mail_since(since).count() == 2
  })
}

test "a bad line refuses the whole paste, and the text stays" with test_tabs {
  play(() => {
    mia = new_mentor()
    (id, since) = (class_of(mia, "Tuesday", []), checkpoint())
    (tab, lines) =
      (mia.open_tab("/studio/classes/{id}"), "Cy, cy@example.com\n\nDi, di.example.com")
    paste_into(tab, lines)
    expect tab.is_visible("Line 3 doesn't end in an email address. Nobody was added.")
    expect tab.value("Names and addresses") == lines

    paste_into(tab, "Cy, cy@example.com\nMe, MIA@example.com\nDi")
    expect tab.is_visible("Line 2 has your own address. Nobody was added.")
    expect emails(mia, id).is_empty() and mail_since(since).count() == 0
    expect mia.send(Server.people.list()).size == 2
  })
}

test "a line with two people is bad, and a name may still have a comma" with test_tabs {
  play(() => {
    mia = new_mentor()
    (id, since) = (class_of(mia, "Tuesday", []), checkpoint())
    tab = mia.open_tab("/studio/classes/{id}")
    lines = "Cy, cy@example.com\nAnn Lee, ann@example.com, Bo Li, bo@example.com"
    paste_into(tab, lines)
    expect tab.is_visible("Line 2 has more than one @. Nobody was added.")
    expect tab.value("Names and addresses") == lines
    expect mia.send(Server.people.list()).size == 2 and mail_since(since).count() == 0

    paste_into(tab, "O'Neil, Pat, o'neil+art@example.com")
    expect tab.texts(css(".list .name")) == ["O'Neil, Pat"]
    expect mail_since(since, to: "o'neil+art").count() == 1
  })
}

test "a name that's entered elsewhere may have an @, and a paste leaves it so" {
  play(() => {
    mia = new_mentor()
    change_name(joined("ann"), "Ann @ Studio")
    mia.send(Server.people.invite("@bo", "bo@example.com", :trainee))
    id = class_of(mia, "Tuesday", ["ann", "bo"])
    expect mia.send(Server.classes.members(id)).map(it => it.name) == ["Ann @ Studio", "@bo"]
  })
}

test "a class takes 100 members and no more, and loses an invitation that's withdrawn"
    with test_tabs {
  set_time_limit(2m)
  play(() => {
    mia = new_mentor()
    (id, since) = (class_of(mia, "Tuesday", []), checkpoint())
    expect mia.send(Server.enrolling.paste(id, numbered(1, 101) + "\nbad")) fails e
      and e.message == "Line 101 would give the class more than 100 members. Nobody was added."
    expect emails(mia, id).is_empty() and mail_since(since).count() == 0

    mia.send(Server.enrolling.paste(id, numbered(1, 100)))
    expect emails(mia, id).size == 100 and mail_since(since).count() == 100

    // Those who are already in a full class are still skipped.
    expect mia.send(Server.enrolling.paste(id, numbered(99, 101))) fails e
      and e.message.starts_with("Line 3 would give")

    mia.open_tab("/people").click("Delete p7@example.com")
    expect emails(mia, id).size == 99 and not emails(mia, id).has("p7@example.com")
  })
}

test "an invitation that anyone withdraws leaves every mentor's classes" {
  play(() => {
    (mia, max) = (new_mentor(), new_mentor("max"))
    ids = [class_of(mia, "Tuesday", ["bo", "cy"]), class_of(mia, "Friday", ["cy", "bo"])]
    other_id = class_of(max, "Monday", ["bo"])
    max.send(Server.people.withdraw(max.send(Server.classes.members(other_id))[0].id))
    expect ids.all(id => emails(mia, id) == ["cy@example.com"]) and emails(max, other_id).is_empty()
  })
}

test "nobody else reads or changes a class's list, or invites anyone through it" {
  play(() => {
    (mia, ann) = (new_mentor(), joined("ann"))
    id = class_of(mia, "Tuesday", ["ann"])
    ann_id = mia.send(Server.classes.members(id))[0].id
    for (other, status) in [(new_mentor("max"), 404), (signed_in("admin"), 404), (ann, 403)] {
      since = checkpoint()
      replies = [
        other.post_call(Server.classes.members(id)),
        other.post_call(Server.enrolling.paste(id, "Bo, bo@example.com")),
        other.post_call(Server.enrolling.remove(id, ann_id)),
      ]
      expect replies.all(reply => reply.status() == status) and mail_since(since).count() == 0
    }

    expect emails(mia, id) == ["ann@example.com"]
  })
}

test "of two pastes at once that don't both fit, just one counts" {
  set_time_limit(2m)
  play(() => {
    mia = new_mentor()
    id = class_of(mia, "Tuesday", [])
    mia.send(Server.enrolling.paste(id, numbered(1, 98)))
    wait(30s)
    since = checkpoint()
    pastes = [numbered(99, 100), numbered(100, 101)].map(it => Server.enrolling.paste(id, it))
    simulate(only: [], () => {
      replies = tasks.map_index(2, i => mia.post_call(pastes[i]))
      expect replies.count(reply => reply.status() == 200) == 1
      expect replies.count(reply => reply.contains("more than 100 members")) == 1
    })

    expect emails(mia, id).size == 100 and mail_since(since).count() == 2
  })
}

test "a server that can't send mail adds only those who have accounts" {
  play(() => {
    (admin, _) = (signed_in("admin"), joined("ann"))
    scenarios.kill()
    scenarios.start(["MAIL_FROM="])
    id = class_of(admin, "Tuesday", ["ann"])
    expect enroll(admin, id, ["ann", "bo"]) fails e
      and e.message.starts_with("Line 2 has a new address, and this site can't send email yet.")
  })
}
