// The helpers that scenes share, apart from those that start the server, which `stet eval` looks
// for in main.tests. A helper that only one file needs stays in that file.
//
// `Server.FILE.NAME(…)` makes the call that the page would. A client's `send` sends it and returns
// the result, or fails as it would on the page. `post_call` returns the whole reply.
import calls { ExportCall, Edit, Seen }
import test_tabs { BrowserTab }
import server/scenarios {
  Checkpoint, OutgoingCall, TestClient, anonymous, as_user, checkpoint, wait,
}
import ../share/career { Move }
import ../share/offers { ClientName, Needs, offer_of, ScriptedOffer }
import ../share/pictures { Artwork, PictureTitle }
import ../share/rights { exclusive, scope }
import ../share/story { Story }
import ./account
import ./careers
import ./catalog
import ./classes
import ./enrolling
import ./giving
import ./mailing
import ./people
import ./portfolio
import ./reset
import ./roles { Role }
import ./standings
import ./state { Audience, ClassName, Heading, Status, Title, UserName }
import ./studio { Script }

// ## People

// The settings in `play` add an admin, who is `signed_in("admin")`.
pub fn signed_in(name: Str) -> TestClient {
  signing_in = Server.account.sign_in("{name}@example.com", "a-password")
  as_user(name).with_login(anonymous().post_call(signing_in))
}

// Returns someone whom the admin has invited, and their account's id.
pub fn invited(name: Str, role: Role = :trainee) -> (TestClient, Text) {
  (admin, since) = (signed_in("admin"), checkpoint())
  admin.send(Server.people.invite(name, "{name}@example.com", role))
  follow_link(since, to: name)
  (signed_in(name), id_of(admin, name))
}

pub fn id_of(staff: TestClient, name: Str) -> Text {
  everyone = staff.send(Server.people.list())
  copy (everyone.first_where(it => it.email == "{name}@example.com") else panic("not listed")).id
}

pub fn joined(name: Str) -> TestClient { invited(name).0 }

pub fn new_mentor(name: Str = "mia") -> TestClient { invited(name, :mentor).0 }

pub fn change_name(person: TestClient, name: UserName) {
  _ = person.send(Server.account.rename(Edit.of(person.send(Server.account.my_name()), name)))
}

pub fn sign_in_by_form(tab: BrowserTab, name: Str, password: Str) {
  tab.type("Email", "{name}@example.com")
  tab.type("Password", password)
  tab.click("Sign in")
}

pub fn invite_by_form(office: BrowserTab, name: Str, address: Str) {
  office.type("Their name", name)
  office.type("Their email", address)
  office.click("Invite")
}

// ## Mail

pub data Outbox { mails: List<OutgoingCall> }

// Waits for the queues, and returns what the relay has been sent since then. `to` picks one
// person's, by the name in their address.
pub fn mail_since(since: Checkpoint, to: Str? = none, after: Duration = 30s) -> Outbox {
  wait(after)
  prefix: Text = if to is some(name) { "MAIL {name}@example.com" } else { "MAIL" }
  Outbox { mails: since.outgoing_calls(prefix) }
}

pub fn Outbox.count(self) -> Int { @mails.size }

// Returns each mail's To header, without any @example.com.
pub fn Outbox.recipients(self) -> List<Text> {
  @mails.map(mail => mail.header("to").replace("@example.com", "")).sorted()
}

pub fn Outbox.only_text(self) -> Text {
  [mail] = @mails else panic("not just one mail")
  mail.body.replace("\r\n", "\n")
}

// An invitation or a reset starts with a link, which ends in its code.
pub fn Outbox.only_code(self) -> Text {
  Text(@only_text().lines()[0].cut('#').1 else panic("the mail has no link"))
}

// Chooses a password by the link in the one mail since then.
pub fn follow_link(since: Checkpoint, password: Str = "a-password", to: Str? = none) {
  code = mail_since(since, to: to, after: 2s).only_code()
  anonymous().send(Server.reset.set_password(code, password))
}

// ## Series

pub fn empty_draft(mentor: TestClient, title: Title = "First year") -> Text {
  mentor.send(Server.studio.create(Heading { title, blurb: "" }))
}

pub fn add_picture(mentor: TestClient, series_id: Str, title: PictureTitle) -> Text {
  mentor.send(Server.portfolio.add(series_id, Artwork { title }))
}

// Returns the ids of a new draft, and of its one picture.
pub fn draft_with_picture(mentor: TestClient) -> (Text, Text) {
  id = empty_draft(mentor)
  (id, add_picture(mentor, id, "Fox"))
}

pub fn book_deal(picture_id: Str, client: ClientName = "Acorn Books") -> ScriptedOffer {
  license = exclusive(scope([:europe, :asia], [:books, :packaging], 1, 4), picture_id)
  ScriptedOffer {
    offer: offer_of(license, fee: 1_600, client: client),
    needs: Needs { regions: [:europe], uses: [:books], min_years: 2 },
    lesson: "A publisher has no use for packaging.",
  }
}

pub fn seen_script(mentor: TestClient, id: Str) -> Seen<Script> {
  Seen.of(mentor.send(Server.studio.script(id)))
}

pub fn change_status(mentor: TestClient, id: Str, status: Status) {
  mentor.send(Server.studio.set_status(seen_script(mentor, id), status))
}

pub fn open_sample(mentor: TestClient) -> Text {
  id = mentor.send(Server.studio.add_sample())
  change_status(mentor, id, :open)
  id
}

// ## Careers

pub fn new_trainee(name: Str, series_id: Str) -> TestClient {
  trainee = joined(name)
  trainee.send(Server.careers.begin(series_id))
  trainee
}

// The same, for someone who already has an account.
pub fn begin_as(name: Str, series_id: Str) -> TestClient {
  trainee = signed_in(name)
  trainee.send(Server.careers.begin(series_id))
  trainee
}

pub fn story_for(trainee: TestClient, series_id: Str) -> Story {
  trainee.send(Server.careers.mine(series_id))
}

// The call that the trainee's page would make now.
pub fn answer_call(trainee: TestClient, series_id: Str, move: Move) -> ExportCall<()> {
  Server.careers.answer(series_id, Seen.of(story_for(trainee, series_id).career.place()), move)
}

pub fn make_moves(trainee: TestClient, series_id: Str, moves: [Move]) {
  for move in moves { trainee.send(answer_call(trainee, series_id, move)) }
}

// A whole career that earns $11,408, loses four offers to its contracts, and saves one by a
// counter.
pub fn mixed_career() -> List<Move> {
  saving_the_sixth: List<Move> = [
    :counter(scope([:asia], [:packaging], 9, 9)),
    :counter(scope([:asia], [:packaging], 8, 9)),
  ]
  first_five: List<Move> = [:accept, :accept, :accept, :decline, :accept]
  first_five + saving_the_sixth + [:decline, :decline, :accept, :decline]
}

pub fn accept(tab: BrowserTab) {
  tab.click("Accept")
  tab.click("Sign the deal")
}

pub fn decline(tab: BrowserTab) {
  tab.click("Decline")
  tab.click("Turn it down")
}

pub fn send_counter(tab: BrowserTab, fee: Str) {
  tab.click("Counter for {fee}")
  expect tab.is_visible("Counter for {fee}?")
  tab.click("Send the counter")
}

// ## Classes

// Returns a new class of these people, each at their address from `joined`.
pub fn class_of(mentor: TestClient, name: ClassName, people: [Str]) -> Text {
  id = mentor.send(Server.classes.create(name))
  enroll(mentor, id, people)
  id
}

pub fn enroll(mentor: TestClient, class_id: Str, people: [Str]) {
  lines = people.map(it => "{it}, {it}@example.com").join("\n")
  mentor.send(Server.enrolling.paste(class_id, lines))
}

pub fn unenroll(mentor: TestClient, class_id: Str, person: Str) {
  members = mentor.send(Server.classes.members(class_id))
  member = members.first_where(it => it.email == "{person}@example.com") else panic("not listed")
  mentor.send(Server.enrolling.remove(class_id, member.id))
}

pub fn paste_into(tab: BrowserTab, lines: Str) {
  tab.type("Names and addresses", lines)
  tab.click("Add them")
}

pub fn deleting(mentor: TestClient, id: Str) -> calls.ExportCall<()> {
  Server.classes.delete(Seen.of(mentor.send(Server.classes.one(id))))
}

pub fn change_audience(mentor: TestClient, id: Str, audience: Audience) {
  mentor.send(Server.giving.set_audience(seen_script(mentor, id), audience))
}

// Gives a draft to these classes in this order, and then opens it.
pub fn open_to_classes(mentor: TestClient, id: Str, class_ids: [Text]) {
  change_audience(mentor, id, :classes)
  for class_id in class_ids { mentor.send(Server.giving.give(id, class_id)) }
  change_status(mentor, id, :open)
}

pub fn sample_for(mentor: TestClient, class_ids: [Text]) -> Text {
  id = mentor.send(Server.studio.add_sample())
  open_to_classes(mentor, id, class_ids)
  id
}

// Returns a new class of these people, which has been given the series.
pub fn add_class(mentor: TestClient, id: Str, name: ClassName, people: [Str]) -> Text {
  class_id = class_of(mentor, name, people)
  mentor.send(Server.giving.give(id, class_id))
  class_id
}

// Whether each request that a trainee can make gets the answer for a series that doesn't exist.
pub fn is_hidden_from(outsider: TestClient, id: Str) -> Bool {
  answers = [id, "missing"].map(
    tried => [
      outsider.post_call(Server.careers.begin(tried)),
      outsider.post_call(Server.careers.mine(tried)),
      outsider.post_call(Server.careers.mentors_note(tried)),
      outsider.post_call(Server.catalog.one(tried)),
      outsider.post_call(Server.standings.list(tried)),
    ].map(reply => (reply.status(), reply.body))
  )

  answers[0] == answers[1] and outsider.send(Server.catalog.list()).all(it => it.id != id)
}

pub fn released(mentor: TestClient, id: Str, class_id: Str) -> Int {
  given = mentor.send(Server.giving.list(id))
  given.first_where(class => class.id == class_id)?.up_to else panic("not given")
}

// The call that the mentor's page would make now.
pub fn release_call(mentor: TestClient, id: Str, class_id: Str, up_to: Int) -> ExportCall<()> {
  Server.giving.release(id, class_id, Seen.of(released(mentor, id, class_id)), up_to)
}

pub fn release(mentor: TestClient, id: Str, class_id: Str, up_to: Int) {
  mentor.send(release_call(mentor, id, class_id, up_to))
}

// ## A lesson that's under way

// Mia has given the series `id` to her class Tuesday, in which Ann has begun it.
pub data School { mia: TestClient, ann: TestClient, id: Text, tuesday: Text }

// The series is the sample, released up to this offer. Ann's classmates haven't begun it.
pub fn new_school(up_to: Int, classmates: [Str] = ["bo"]) -> School {
  (mia, ann) = (new_mentor(), joined("ann"))
  for name in classmates { _ = joined(name) }
  tuesday = class_of(mia, "Tuesday", ["ann"] + classmates)
  id = sample_for(mia, [copy tuesday])
  release(mia, id, tuesday, up_to)
  ann.send(Server.careers.begin(id))
  School { mia, ann, id, tuesday }
}

// A release to Tuesday with the box ticked, from a screen that shows it released up to `seen`.
pub fn School.mailed(self, seen: Int, up_to: Int) -> ExportCall<Int> {
  Server.mailing.release(@id, @tuesday, Seen.of(seen), up_to)
}

pub fn School.open_pace(self) -> BrowserTab {
  @mia.open_tab("/studio/{@id}?part=trainees&class_id={@tuesday}")
}
