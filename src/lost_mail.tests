// What a mentor is told of the mail that the relay wouldn't take.
import test_tabs { BrowserTab, css }
import server/scenarios { kill, start, wait }
import ./careers
import ./classes
import ./helpers {
  add_class, begin_as, joined, make_moves, new_school, release, sample_for, School, signed_in,
  story_for, unenroll,
}
import ./main { usual_settings }
import ./people
import ./picky_relay { Answers, ok, Relay, relay_setting }

with scenarios, Relay = Answers()

// Ann and these classmates have careers in Tuesday, and Eve has one in Friday.
fn play_school(classmates: [Str], up_to: Int = 3, scene: fn(School)) {
  settings = usual_settings()
  scenarios.run(main.main, settings: settings.map(it => it[..]), beside: picky_relay.serve, () => {
    (school, _) = (new_school(up_to, classmates: classmates), joined("eve"))
    _ = add_class(school.mia, school.id, "Friday", ["eve"])
    for name in classmates + ["eve"] { _ = begin_as(name, school.id) }
    kill()
    start([relay_setting])
    scene(school)
  })
}

fn School.release_with_mail(self, up_to: Int) {
  _ = @mia.send(@mailed(up_to - 1, up_to))
  wait(10s)
}

fn listed(tab: BrowserTab) -> List<Text> {
  entries = tab.texts(css(".lost-mail li"))
  expect tab.is_visible("Couldn't be emailed:") == not entries.is_empty()
  entries
}

const mailbox_full = "552 5.2.2 mailbox full"
const try_later = "451 4.3.0 try later"
const only_ann: List<Text> = ["ann (ann@example.com)"]

test "a mentor sees whose mail was refused, until the relay takes a later one" with test_tabs {
  play_school(["bo", "cy", "di"], school => {
    tab = school.open_pace()
    Relay.answer("ann@", mailbox_full)
    Relay.answer("bo@", "550 Sending limit exceeded, try again tomorrow")
    Relay.answer("cy@", try_later)
    school.release_with_mail(4)
    expect ["ann", "bo", "cy", "di"].map(it => Relay.taken(it)) == [0, 0, 0, 1]
    both = only_ann + ["bo (bo@example.com)"]
    expect listed(tab) == both

    kill()
    start([])
    tab.reload()
    expect listed(tab) == both and tab.is_visible("Released up to offer 4 of 10")
    for class in ["Friday", "All classes"] {
      tab.type("Class", class)
      expect listed(tab).is_empty()
    }

    for trainee in ["ann", "bo", "cy", "di"].map(name => signed_in(name)) {
      make_moves(trainee, school.id, [:decline, :decline, :decline])
      expect story_for(trainee, school.id).on_the_table()?.client == "Pixel Burrow"
    }

    tab.type("Class", "Tuesday")
    for words in ["bo@", "cy@"] { Relay.answer(words, ok) }
    wait(15m)
    expect Relay.taken("bo") == 0 and Relay.taken("cy") == 1
    release(school.mia, school.id, school.tuesday, 5)
    wait(10s)
    expect listed(tab) == both

    school.release_with_mail(6)
    expect listed(tab) == only_ann
  })
}

test "releasing the same offers again takes a trainee off the list only if its mail is taken"
    with test_tabs {
  play_school([], up_to: 1, school => {
    School { mia, id, tuesday, .. } = school
    Relay.answer("ann@", "550 relay not permitted")
    expect mia.send(school.mailed(1, 4)) == 1
    wait(10s)
    expect listed(school.open_pace()) == only_ann

    Relay.answer("ann@", ok)
    for up_to in [1, 4] { release(mia, id, tuesday, up_to) }
    wait(10s)
    expect Relay.taken("ann") == 0 and listed(school.open_pace()) == only_ann

    release(mia, id, tuesday, 1)
    expect mia.send(school.mailed(1, 4)) == 1
    wait(10s)
    expect Relay.taken("ann") == 1 and listed(school.open_pace()).is_empty()
  })
}

test "mail about another series neither lists a trainee nor takes them off" with test_tabs {
  play_school([], school => {
    other = School { ..school, id: sample_for(school.mia, [copy school.tuesday]) }
    school.ann.send(Server.careers.begin(other.id))
    Relay.answer("ann@", "550 relay not permitted")
    school.release_with_mail(4)
    expect listed(other.open_pace()).is_empty()

    Relay.answer("ann@", ok)
    other.release_with_mail(2)
    unenroll(school.mia, school.tuesday, "ann")
    expect Relay.taken("ann") == 1 and listed(school.open_pace()) == only_ann
  })
}

test "mail for a disabled account lists nobody, and takes nobody off" with test_tabs {
  play_school(["bo", "cy"], school => {
    ids = school.mia.send(Server.classes.members(school.tuesday)).map(it => copy it.id)
    Relay.answer("ann@", mailbox_full)
    school.release_with_mail(4)

    // Cy is disabled before the release, and the others while their mail waits.
    school.mia.send(Server.people.set_disabled(ids[2], true))
    for words in ["ann@", "bo@", "cy@"] { Relay.answer(words, try_later) }
    school.release_with_mail(5)
    for id in ids[..2] { school.mia.send(Server.people.set_disabled(id, true)) }
    for words in ["ann@", "bo@", "cy@"] { Relay.answer(words, mailbox_full) }
    wait(15m)
    for id in ids { school.mia.send(Server.people.set_disabled(id, false)) }
    expect listed(school.open_pace()) == only_ann
  })
}

test "a refusal that the queue goes on trying lists nobody, and its mail comes" with test_tabs {
  (words, reply): (Str, Str) =
    each(("ann@", "554 5.7.1 relay access denied"), ("released offer", mailbox_full))
  play_school([], school => {
    Relay.answer(words, reply)
    school.release_with_mail(4)
    expect listed(school.open_pace()).is_empty()
    Relay.answer(words, ok)
    wait(11m, jumps: 10)
    expect Relay.taken("ann") == 1
  })
}

// ## Any answers, in any order

type Round = Int where 0 <= it <= 2

// The relay defers a mail until its round, and then takes it or refuses it.
data Fate { round: Round, is_taken: Bool }

test "a trainee is listed just while a mail to them is lost, and no later one has been taken" (
  fates: [Fate; 3],
) with test_tabs {
  set_time_limit(2m)
  play_school([], school => {
    tab = school.open_pace()
    for round in 0..=2 {
      for i, fate in fates {
        reply = if round < fate.round {
          try_later
        } else if fate.is_taken {
          ok
        } else {
          "552 5.3.4 message too big"
        }

        Relay.answer("released offer {4 + i}", reply)
        if round == 0 { school.release_with_mail(4 + i) }
      }

      if round > 0 { wait(11m, jumps: 10) }
      settled = fates.filter(fate => fate.round <= round)
      expect Relay.taken("ann") == settled.count(fate => fate.is_taken)
      expect listed(tab) == if settled.last()?.is_taken == false { only_ann } else { [] }
    }
  })
}
