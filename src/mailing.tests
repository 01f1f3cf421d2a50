// The mail that a class gets when its mentor releases offers.
import tasks
import test_tabs { BrowserTab, open_tab }
import server/scenarios { becomes_true, checkpoint, kill, set_peer, start, wait }
import ./classroom
import ./helpers {
  add_class, begin_as, change_name, joined, mail_since, make_moves, new_mentor, new_school, release,
  released, sample_for, School, sign_in_by_form, signed_in, story_for, unenroll,
}
import ./main { play }
import ./people

with scenarios

const pixel_burrow = "Pixel Burrow offers $1,800 for “Night Fox”."

// Ann and Bo in Tuesday, and Cy in Friday, are waiting for offer 4. Di is in Tuesday, and hasn't
// begun.
fn waiting_school() -> School {
  school = new_school(3, classmates: ["bo", "di"])
  (id, _) = (school.id, joined("cy"))
  release(school.mia, id, add_class(school.mia, id, "Friday", ["cy"]), 3)
  for trainee in [copy school.ann, begin_as("bo", id), begin_as("cy", id)] {
    make_moves(trainee, id, [:accept, :accept, :accept])
  }

  school
}

fn School.released(self) -> Int { released(@mia, @id, @tuesday) }

fn School.set_disabled(self, name: Str, is_disabled: Bool) {
  trainees = @mia.send(Server.classroom.trainees(@id))
  trainee = trainees.first_where(it => it.name == name) else panic("not listed")
  @mia.send(Server.people.set_disabled(trainee.id, is_disabled))
}

test "each trainee with a career in the class gets a mail of their own, which links to it"
    with test_tabs {
  play(() => {
    school = waiting_school()

    // Di has a career in this class, but in another series.
    _ = begin_as("di", sample_for(school.mia, [copy school.tuesday]))
    since = checkpoint()
    expect school.mia.send(school.mailed(3, 4)) == 2
    expect mail_since(since).recipients() == ["ann", "bo"]
    for name in ["ann", "bo"] {
      expect mail_since(since, to: name).only_text() == """
        mia has released offer 4 of “Your first ten years” to Tuesday.

        You're on offer 4. Pixel Burrow offers $1,800 for “Night Fox”.

        To answer it, open your career:
        https://app.example/careers/{school.id}

        """
    }

    expect not mail_since(since, to: "ann").mails[0].contains("bo@")
    link = copy mail_since(since, to: "ann").only_text().lines()[5]
    tab = open_tab(link.replace("https://app.example", ""))
    sign_in_by_form(tab, "ann", "a-password")
    expect tab.is_visible("Offer 4 of 10, for “Night Fox”") and tab.is_visible("Pixel Burrow")
  })
}

test "a mail tells of no offer but the one that its trainee is on, however many are released" {
  play(() => {
    school = waiting_school()
    make_moves(begin_as("di", school.id), school.id, [:accept])
    since = checkpoint()
    expect school.mia.send(school.mailed(3, 10)) == 3
    expect mail_since(since).recipients() == ["ann", "bo", "di"]
    for (name, on_offer) in [
      ("ann", "You're on offer 4. {pixel_burrow}"),
      ("di", "You're on offer 2. Tidewater Magazine offers $600 for “The Long Swim”."),
    ] {
      expect mail_since(since, to: name).only_text().lines() == [
        "mia has released offers 4–10 of “Your first ten years” to Tuesday.",
        "",
        on_offer,
        "",
        "To answer it, open your career:",
        "https://app.example/careers/{school.id}",
      ]
    }
  })
}

test "someone who was removed from the class is emailed, but a disabled account isn't" {
  play(() => {
    school = waiting_school()
    unenroll(school.mia, school.tuesday, "ann")
    school.set_disabled("bo", true)
    since = checkpoint()
    expect school.mia.send(school.mailed(3, 4)) == 1
    school.set_disabled("bo", false)
    expect mail_since(since).recipients() == ["ann"]
  })
}

test "a release that's refused sends nothing, and of two at once only one sends" {
  play(() => {
    (school, max, admin) = (waiting_school(), new_mentor("max"), signed_in("admin"))
    since = checkpoint()
    for other in [max, admin] {
      expect other.send(school.mailed(3, 4)) fails e and e.kind is :not_found
    }

    expect school.ann.send(school.mailed(3, 4)) fails e and e.kind is :forbidden
    for up_to in [2, 11, Int.max_value()] {
      expect school.mia.send(school.mailed(3, up_to)) fails e and e.kind is :invalid
    }

    expect mail_since(since).count() == 0 and school.released() == 3
    (mia, call) = (copy school.mia, school.mailed(3, 4))
    simulate(only: [], () => {
      replies = tasks.map_index(2, _ => mia.post_call(call))
      expect replies.count(reply => reply.status() == 200) == 1
      expect replies.count(reply => reply.contains("this has changed since you saw it")) == 1
      expect mail_since(since).recipients() == ["ann", "bo"]
    })
  })
}

test "asking for mail sends none with a lowering, nothing new or no mail settings" {
  play(() => {
    school = waiting_school()
    since = checkpoint()
    release(school.mia, school.id, school.tuesday, 8)
    expect school.mia.send(school.mailed(8, 5)) == 0 and school.released() == 5
    expect school.mia.send(school.mailed(5, 5)) == 0
    kill()
    start(["MAIL_FROM="])
    expect school.mia.send(school.mailed(5, 6)) == 0 and school.released() == 6
    kill()
    start(["MAIL_FROM=app@example.com"])
    expect school.mia.send(school.mailed(6, 7)) == 2
    expect mail_since(since).recipients() == ["ann", "bo"]
  })
}

// ## When the relay is in trouble

test "a release doesn't wait for the relay, and its mail follows after a restart" with test_tabs {
  play(() => {
    (school, bo) = (waiting_school(), signed_in("bo"))
    (tab, since) = (school.ann.open_tab("/careers/{school.id}"), checkpoint())
    set_peer("smtp", :down)
    expect school.mia.with_timeout(1s).send(school.mailed(3, 4)) == 2
    expect becomes_true(5s, () => tab.is_visible("Pixel Burrow"))
    make_moves(bo, school.id, [:decline])
    stories = [story_for(school.ann, school.id), story_for(bo, school.id)]
    expect mail_since(since).count() == 0

    kill()
    start([])
    set_peer("smtp", :ok)
    wait(15m)
    expect mail_since(since).recipients() == ["ann", "bo"]
    for name in ["ann", "bo"] {
      expect mail_since(since, to: name).only_text().contains(pixel_burrow)
    }

    expect stories == [story_for(school.ann, school.id), story_for(bo, school.id)]
    expect school.released() == 4
  })
}

test "a relay that never confirms holds nothing up, and is sent the same mail again" {
  play(() => {
    school = waiting_school()
    since = checkpoint()
    set_peer("smtp", :stall)
    expect school.mia.with_timeout(1s).send(school.mailed(3, 4)) == 2
    expect mail_since(since).recipients() == ["ann", "bo"]
    make_moves(school.ann.with_timeout(1s), school.id, [:decline])
    release(school.mia.with_timeout(1s), school.id, school.tuesday, 5)

    kill()
    set_peer("smtp", :ok)
    start([])
    [first, second] = mail_since(since, to: "ann", after: 15m).mails else panic("not two tries")
    expect first.body == second.body and first.header("message-id") == second.header("message-id")
  })
}

test "mail outlasts a long outage, but doesn't go to someone who was disabled meanwhile" {
  play(() => {
    school = waiting_school()
    since = checkpoint()
    set_peer("smtp", :down)
    expect school.mia.send(school.mailed(3, 4)) == 2
    school.set_disabled("bo", true)
    wait(100h)
    set_peer("smtp", :ok)
    wait(15m)
    expect mail_since(since).recipients() == ["ann"]
  })
}

test "a mail that the relay refuses for good isn't tried again" {
  play(() => {
    school = waiting_school()
    set_peer("smtp", :status(550))
    expect school.mia.send(school.mailed(3, 4)) == 2
    wait(1m)
    since = checkpoint()
    set_peer("smtp", :ok)
    wait(1h)
    expect school.mia.send(school.mailed(4, 5)) == 2
    expect mail_since(since).recipients() == ["ann", "bo"]
    expect mail_since(since, to: "ann").only_text().contains("released offer 5")
  })
}

test "whatever fails, the class is emailed just if the release was saved" {
  play(() => {
    school = waiting_school()
    since = checkpoint()
    simulate(() => {
      _ = school.mia.post_call(school.mailed(3, 4))
      wait(5s)
    })

    // A mail whose confirmation was lost is sent again, with an id that lets a mailbox hide it.
    tries = mail_since(since, after: 30m).mails
    mails = Set.of(tries.map(it => (it.header("to"), it.header("message-id"))))
    expect mails.size == if school.released() == 4 { 2 } else { 0 }
    expect Set.of(mail_since(since).recipients()).size == mails.size
  })
}

test "no name can keep a mail from being sent, or add to its headers" {
  play(() => {
    school = waiting_school()
    change_name(school.mia, "Mía\r\nBcc: eve@example.com\r\n.\r\n\u{0}\r🦊")
    since = checkpoint()
    expect school.mia.send(school.mailed(3, 4)) == 2
    expect mail_since(since).recipients() == ["ann", "bo"]
    expect mail_since(since, to: "ann").only_text().contains(pixel_burrow)
  })
}

// ## The question before a release

fn ask_and_tick(tab: BrowserTab, button: Str) {
  tab.click(button)
  expect not tab.is_checked("Email the class") and tab.is_focused("Not yet")
  tab.click("Email the class")
}

test "a mentor ticks the box for one release, and it's unticked for the next" with test_tabs {
  play(() => {
    school = waiting_school()
    (tab, since) = (school.open_pace(), checkpoint())
    ask_and_tick(tab, "Release offer 4")
    tab.click("Yes, release")
    expect tab.is_visible("2 trainees are being emailed.")
    expect mail_since(since).recipients() == ["ann", "bo"]
      and mail_since(since, to: "ann").only_text().contains(pixel_burrow)

    trainees = [copy school.ann, signed_in("bo")]
    for trainee in trainees { make_moves(trainee, school.id, [:decline]) }
    pages = trainees.map(trainee => trainee.open_tab("/careers/{school.id}"))
    tab.click("Release offer 5")
    expect not tab.is_checked("Email the class")
    tab.click("Yes, release")
    expect not tab.screen().contains("emailed")
    expect becomes_true(5s, () => pages.all(page => page.is_visible("Stockpile Images")))
    expect mail_since(since).recipients() == ["ann", "bo"]

    school.set_disabled("bo", true)
    ask_and_tick(tab, "Release all")
    tab.click("Yes, release")
    expect tab.is_visible("1 trainee is being emailed.")
  })
}

test "a tick does nothing and is forgotten, if the question is declined or left" with test_tabs {
  play(() => {
    school = waiting_school()
    (tab, since) = (school.open_pace(), checkpoint())
    ask_and_tick(tab, "Release offer 4")
    tab.click("Not yet")
    ask_and_tick(tab, "Release offer 4")
    tab.press("escape")
    ask_and_tick(tab, "Release offer 4")
    wait(5s)
    tab.reload()
    ask_and_tick(tab, "Release offer 4")
    expect mail_since(since).count() == 0 and school.released() == 3

    // The page sends it again, which mustn't mail twice or change the count.
    tab.set_network(:lost_reply(1))
    tab.click("Yes, release")
    expect becomes_true(30s, () => tab.is_visible("2 trainees are being emailed."))
    expect mail_since(since).recipients() == ["ann", "bo"]
  })
}

test "a question that another tab has overtaken releases and mails nothing" with test_tabs {
  play(() => {
    school = waiting_school()
    (tab, since, up_to) = (school.open_pace(), checkpoint(), each(4, 10))
    ask_and_tick(tab, "Release offer 4")
    expect school.mia.send(school.mailed(3, up_to)) == 2
    wait(each(0s, 5s))
    tab.click("Yes, release")
    expect tab.screen().contains("changed") and not tab.screen().contains("emailed")
    expect mail_since(since).recipients() == ["ann", "bo"] and school.released() == up_to
  })
}

test "a mentor is told when nobody is emailed, and a lowering has no box" with test_tabs {
  play(() => {
    school = waiting_school()
    _ = add_class(school.mia, school.id, "Monday", ["ann", "di"])
    (tab, since) = (school.open_pace(), checkpoint())
    tab.type("Class", "Monday")
    ask_and_tick(tab, "Release all")
    tab.click("Yes, release")
    expect tab.is_visible("Released up to offer 10 of 10")
    expect tab.is_visible("Nobody is being emailed.")

    tab.type("Up to offer", "2")
    tab.click("Lower")
    expect tab.is_visible("Lower Monday to offer 2?") and not tab.is_visible("Email the class")
    tab.click("Yes, lower it")
    expect tab.is_visible("Released up to offer 2 of 10") and mail_since(since).count() == 0
  })
}

// With no settings at all, a scene's server would print its mail, as under `stet run`.
test "a site that can't send mail has no box, and releases as before" with test_tabs {
  play(() => {
    school = waiting_school()
    kill()
    start(["MAIL_FROM="])
    tab = school.open_pace()
    tab.click("Release offer 4")
    expect tab.is_visible("Release offer 4 to Tuesday?") and not tab.is_visible("Email the class")
    tab.click("Yes, release")
    expect tab.is_visible("Released up to offer 4 of 10")
  })
}
