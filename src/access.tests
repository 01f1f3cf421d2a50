import calls { Edit, Seen }
import server/access_test { Customer }
import server/scenarios { PeerResponse, Reply, TestClient, anonymous, set_peer, wait }
import server/two_worlds
import ../share/offers { Needs, offer_of }
import ../share/rights { non_exclusive, Period, Region, scope, Use }
import ./careers
import ./classes
import ./classroom
import ./enrolling
import ./giving
import ./helpers {
  answer_call, book_deal, change_status, class_of, draft_with_picture, invited, joined, make_moves,
  new_mentor, new_trainee, open_to_classes, release, seen_script, signed_in,
}
import ./mailing
import ./main { play }
import ./people
import ./scripting
import ./studio

// This fails if a user can see or change what's another's, or use what's only for staff. It finds
// each export by itself, and the list has those that are meant to be shared.
test "each route keeps users apart" with scenarios {
  set_time_limit(5m)
  access_test.run(play, set_up_users, [
    :untested("/_calls/account/join"),  // It refuses everyone, as account.tests shows.
    :shared("/_calls/reset/*"),
    :shared("/_calls/catalog/list /_calls/catalog/one"),
    :shared_input("/_calls/careers/*", "series_id"),  // Anyone may play an open series.
    :shared("/_calls/standings/list"),  // The last test below shows that it waits for the finish.
  ])
}

// The test above lets a `:shared` route send anything. Each of the rest plays a scene twice,
// changing only a secret, and fails if any route then sends an outsider something different.
test "only mentors can tell what a trainee's email address is" with scenarios {
  set_time_limit(5m)
  two_worlds.run(play, worlds => {
    (admin, (bo, _)) = (signed_in("admin"), invited("bo"))
    id = short_draft(admin)
    change_status(admin, id, :open)
    _ = worlds.secretly_either(
      owner: admin,
      outsiders: [bo, anonymous()],
      () => admin.post_call(Server.people.invite("Ann", "ann@example.com", :trainee)),
      () => admin.post_call(Server.people.invite("Ann", "amy@example.com", :trainee)),
    )

    seen = seen_script(admin, id)
    try_editing(bo, seen, seen.value.entries[0])
    bo.send(Server.careers.begin(id))
    make_moves(bo, id, [:accept])
  })
}

// Two offers, of which the first blocks the second. These tests try every word that they've seen in
// every input, so the sample would be far too long.
fn short_draft(mentor: TestClient) -> Text {
  (id, fox) = draft_with_picture(mentor)
  for client in ["Ash", "Birch"] {
    _ = mentor.send(Server.scripting.add(id, ScriptedOffer {
      ..book_deal(fox, client),
      lesson: "Beware",
    }))
  }

  id
}

// Sends the edits that two_worlds can't make up. One that began from a right guess mustn't be
// refused differently from a wrong one.
fn try_editing(outsider: TestClient, seen: Seen<studio.Script>, entry: studio.Entry) {
  (id, keeping) = (seen.value.id, Edit.of(entry.scripted, entry.scripted))
  _ = outsider.post_call(Server.scripting.update(id, entry.id, keeping))
  _ = outsider.post_call(Server.studio.delete(seen))
  _ = outsider.post_call(Server.giving.set_audience(seen, :classes))
  _ = outsider.post_call(Server.scripting.remove(id, Seen.of(entry)))
  _ = outsider.post_call(Server.scripting.add(id, entry.scripted))
  _ = outsider.post_call(Server.scripting.move(id, entry.id, none))
}

fn try_renaming(outsider: TestClient, class_id: Str) {
  _ = outsider.post_call(
    Server.classes.rename(class_id, Edit<state.ClassName>.of("Tuesday", "Mine"))
  )
}

// Mia edits one of her offers in just one world. Ann and another mentor then make `moves`, and
// neither may be able to tell which world they're in. In a class, only offer 1 is released to them.
fn check_edit_is_hidden(
  position: Int,
  moves: [Move],
  is_in_class: Bool = false,
  rewrite: concurrent fn(edit ScriptedOffer),
) {
  two_worlds.run(play, worlds => {
    (mia, max, ann) = (new_mentor(), new_mentor("max"), joined("ann"))
    id = short_draft(mia)
    seen = seen_script(mia, id)
    entry = copy seen.value.entries[position]
    var rewritten = copy entry.scripted
    rewrite(edit rewritten)
    keeping = Server.scripting.update(id, entry.id, Edit.of(entry.scripted, entry.scripted))
    changing = Server.scripting.update(id, entry.id, Edit.of(entry.scripted, rewritten))
    _ = worlds.secretly_either(
      owner: mia,
      outsiders: [ann, max],
      () => mia.post_call(keeping),
      () => mia.post_call(changing),
    )

    for outsider in [copy ann, copy max] { try_editing(outsider, seen, entry) }
    if is_in_class {
      class_id = class_of(mia, "Tuesday", ["ann", "max"])
      open_to_classes(mia, id, [copy class_id])
      for outsider in [copy ann, copy max] { try_renaming(outsider, class_id) }
    } else {
      change_status(mia, id, :open)
    }

    for outsider in [ann, max] {
      outsider.send(Server.careers.begin(id))
      for move in moves { _ = outsider.post_call(answer_call(outsider, id, move)) }
    }
  })
}

test "a trainee can't tell what the next offer is" with scenarios {
  set_time_limit(5m)
  check_edit_is_hidden(1, [:counter(scope([:asia], [:books], 1, 1))], scripted => {
    scripted = book_deal(scripted.offer.license.picture_id, "Cedar")
    scripted.offer.fee = 99
  })
}

// The second offer is blocked by then. The counter would meet its needs in only one world.
test "a trainee can't tell what a client needs, from their offer or from a blocked counter"
    with scenarios {
  set_time_limit(5m)
  moves: [Move] = [:accept, :counter(scope([:asia], [:books], 1, 2))]
  check_edit_is_hidden(1, moves, scripted => { scripted.needs.regions = [:asia] })
}

// Ann has settled the offer that the lesson is about, and is on the last.
test "a trainee can't tell what a lesson says until their career is over" with scenarios {
  set_time_limit(5m)
  check_edit_is_hidden(0, [:accept], scripted => { scripted.lesson = "Haggle" })
}

// Ann settles the first offer and waits. Her answers to the second would be blocked in one world.
test "a trainee who is waiting can't tell what the next offer is, even by answering it"
    with scenarios {
  set_time_limit(5m)
  moves: [Move] = [:accept, :accept, :counter(scope([:europe], [:books], 1, 2)), :decline]
  check_edit_is_hidden(1, moves, is_in_class: true, scripted => {
    scripted = book_deal(scripted.offer.license.picture_id, "Cedar")
    scripted.offer.license.scope.period = Period { first: 6, last: 9 }
  })
}

test "only its mentor can tell who is in a class" with scenarios {
  set_time_limit(5m)
  two_worlds.run(play, worlds => {
    (mia, admin, ann, _, _) =
      (new_mentor(), signed_in("admin"), joined("ann"), joined("bo"), joined("cy"))
    (id, class_id) = (short_draft(mia), class_of(mia, "Tuesday", ["ann"]))
    open_to_classes(mia, id, [copy class_id])
    _ = worlds.secretly_either(
      owner: mia,
      outsiders: [ann, admin],
      () => mia.post_call(Server.enrolling.paste(class_id, "Bo, bo@example.com")),
      () => mia.post_call(Server.enrolling.paste(class_id, "Cy, cy@example.com")),
    )

    seen = seen_script(mia, id)
    for outsider in [copy ann, admin] {
      try_editing(outsider, seen, seen.value.entries[0])
      _ = outsider.post_call(Server.enrolling.paste(class_id, "Bo, bo@example.com"))
      try_renaming(outsider, class_id)
    }

    ann.send(Server.careers.begin(id))
    make_moves(ann, id, [:accept])
  })
}

test "only its mentor can tell whose mail was lost" with scenarios {
  set_time_limit(5m)
  two_worlds.run(play, worlds => {
    (mia, admin, ann, bo) = (new_mentor(), signed_in("admin"), joined("ann"), joined("bo"))
    (id, class_id) = (short_draft(mia), class_of(mia, "Tuesday", ["ann", "bo"]))
    open_to_classes(mia, id, [copy class_id])
    for trainee in [copy ann, copy bo] { trainee.send(Server.careers.begin(id)) }
    _ = worlds.secretly_either(
      owner: mia,
      outsiders: [ann, bo, admin],
      () => mail_release(mia, id, class_id, :ok),
      () => mail_release(mia, id, class_id, :status(550)),
    )

    seen = seen_script(mia, id)
    for outsider in [copy ann, bo, admin] {
      try_editing(outsider, seen, seen.value.entries[0])
      try_renaming(outsider, class_id)
    }

    make_moves(ann, id, [:accept, :decline])
  })
}

// Returns the mentor's list of trainees, once the relay has answered.
fn mail_release(mentor: TestClient, id: Str, class_id: Str, answer: PeerResponse) -> Reply {
  set_peer("smtp", answer)
  _ = mentor.send(Server.mailing.release(id, class_id, Seen.of(1), 2))
  wait(5s)
  set_peer("smtp", :ok)
  trainees = Server.classroom.trainees(id)
  expect mentor.send(trainees).all(it => it.has_lost_mail == (answer is not :ok))
  mentor.post_call(trainees)
}

test "only its trainee can tell what a mentor's note says" with scenarios {
  set_time_limit(5m)
  two_worlds.run(play, worlds => {
    (mia, admin) = (new_mentor(), signed_in("admin"))
    id = short_draft(mia)
    change_status(mia, id, :open)
    _ = new_trainee("ann", id)
    ann_id = mia.send(Server.classroom.trainees(id))[0].id
    bo = new_trainee("bo", id)
    _ = worlds.secretly_either(
      owner: mia,
      outsiders: [bo, admin],
      () => mia.post_call(Server.classroom.write_note(id, ann_id, Edit<Note>.of("", "Bold"))),
      () => mia.post_call(Server.classroom.write_note(id, ann_id, Edit<Note>.of("", "Timid"))),
    )

    // An edit that began from a right guess mustn't be refused differently from a wrong one.
    guessing = Server.classroom.write_note(id, ann_id, Edit<Note>.of("Bold", ""))
    seen = seen_script(mia, id)
    for outsider in [copy bo, admin] {
      _ = outsider.post_call(guessing)
      try_editing(outsider, seen, seen.value.entries[0])
    }

    make_moves(bo, id, [:accept, :decline])
  })
}

test "a trainee can't tell what another has signed" with scenarios {
  set_time_limit(5m)
  two_worlds.run(play, worlds => {
    mia = new_mentor()
    id = short_draft(mia)
    change_status(mia, id, :open)
    (ann, bo, admin) = (new_trainee("ann", id), new_trainee("bo", id), signed_in("admin"))
    _ = worlds.secretly_either(
      owner: ann,
      outsiders: [bo, admin],
      () => ann.post_call(answer_call(ann, id, :accept)),
      () => ann.post_call(answer_call(ann, id, :decline)),
    )
    seen = seen_script(mia, id)
    for outsider in [copy bo, admin] { try_editing(outsider, seen, seen.value.entries[0]) }
    make_moves(bo, id, [:accept])
  })
}

// What a mentor may use comes after `except`, so that a route that's added later has to refuse
// them.
const only_for_admins = """
  /_calls/catalog/close /_calls/people/* except /_calls/people/list /_calls/people/invite
  /_calls/people/withdraw /_calls/people/set_disabled
  """

// This is called for each of two users, on one server. If the test can't make an export work, it
// prints a line to add here, and a release waits for that.
fn set_up_users(name: Str) -> Customer {
  (user, signed_out, admin) = (joined(name), joined("old-{name}"), signed_in("admin"))
  expect signed_out.post("/_calls/sign_out", "").status() == 204
  ((clerk, _), (leaver, leaver_id)) =
    (invited("clerk-{name}", :mentor), invited("left-{name}", :mentor))
  write_and_play(admin, user)
  teach(admin, name)
  Customer {
    people: [user],
    staff: [copy admin, copy clerk],  // They may see every user's data.
    staff_only: [
      "/_calls/people/*", "/_calls/classroom/*", "/_calls/portfolio/*", "/_calls/scripting/*",
      "/_calls/studio/*", "/_calls/catalog/close", "/_calls/classes/*", "/_calls/enrolling/*",
      "/_calls/giving/*", "/_calls/mailing/*",
    ],
    refused: [(signed_out, "/_calls/account/my_name"), (clerk, only_for_admins)],
    leavers: [(leaver, admin.new_call(Server.people.set_disabled(leaver_id, true)))],
  }
}

// Sends the calls that the test can't make up by itself.
fn write_and_play(mentor: TestClient, trainee: TestClient) {
  id = short_draft(mentor)
  change_status(mentor, id, :open)
  trainee.send(Server.careers.begin(id))
  make_moves(trainee, id, [:counter(scope([:europe], [:books], 1, 2))])

  draft = seen_script(mentor, short_draft(mentor)).value
  (first, second) = (draft.entries[0], draft.entries[1])
  _ = mentor.send(
    Server.scripting.update(draft.id, first.id, Edit.of(first.scripted, second.scripted))
  )
  mentor.send(Server.scripting.move(draft.id, second.id, first.id))

  // The test can't swap a region or a use by itself, since the needs have to agree with them.
  for i, region in Region.all {
    license = non_exclusive(scope([region], [Use.all[i]], 1, 4), draft.pictures[0].id)
    deal = ScriptedOffer { offer: offer_of(license), needs: Needs {}, lesson: "" }
    added = mentor.send(Server.scripting.add(draft.id, deal))
    _ = mentor.send(Server.scripting.update(draft.id, added, Edit.of(deal, deal)))
  }
}

fn teach(mentor: TestClient, name: Str) {
  (id, class_id) = (short_draft(mentor), class_of(mentor, "Tuesday", [name]))
  open_to_classes(mentor, id, [copy class_id])
  release(mentor, id, class_id, 2)
}
