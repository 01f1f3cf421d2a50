// Scenes get their users from `joined` and `signed_in`, and from people.tests.
import test_tabs { BrowserTab, css, open_tab }
import server/scenarios {
  Checkpoint, Reply, TestClient, anonymous, as_user, becomes_true, checkpoint, consistently,
  last_as_reply, served_routes, wait,
}
import ./classes
import ./main { play }
import ./people { invited }
import ./roles { Role }
import ./reset

// `Server.FILE.NAME(…)` makes the call that the page would. A client's `send` sends it and returns
// the result, or fails as it would on the page. `post_call` returns the whole reply.
pub fn joined(name: Str) -> TestClient { invited(name).0 }

// Returns the code in the newest mail to them, which starts with a link that ends in it.
pub fn mailed_code(name: Str, since: Checkpoint) -> Text {
  to_them: Text = "MAIL {name.lower_ascii()}@example.com"
  expect becomes_true(20s, () => not since.outgoing_calls(to_them).is_empty())
  line = copy last_as_reply(since.outgoing_calls(to_them)).body.lines()[0]
  Text(line.cut('#').1 else panic("the mail has no link"))
}

// Returns where the one mail since then went, and the code in its link.
pub fn only_link(since: Checkpoint) -> (Text, Text) {
  wait(2s)
  [sent] = since.outgoing_calls("MAIL") else panic("not just one mail")
  (sent.header("to"), Text(sent.body.lines()[0].cut('#').1 else panic("the mail has no link")))
}

pub fn follow_link(since: Checkpoint, password: Str = "a-password") {
  anonymous().send(Server.reset.set_password(only_link(since).1, password))
}

// The settings in `play` add an admin, who is `signed_in("admin")`.
pub fn signed_in(name: Str) -> TestClient {
  signing_in = Server.account.sign_in("{name}@example.com", "a-password")
  as_user(name).with_login(anonymous().post_call(signing_in))
}

pub fn change_name(person: TestClient, name: UserName) {
  _ = person.send(Server.account.rename(Edit.of(person.send(Server.account.my_name()), name)))
}

pub fn sign_in_by_form(tab: BrowserTab, name: Str, password: Str) {
  tab.type("Email", "{name}@example.com")
  tab.type("Password", password)
  tab.click("Sign in")
}

test "signing in takes the right password, which its owner can change" with scenarios, test_tabs {
  play(() => {
    (_, tab) = (joined("ann"), open_tab("/"))
    sign_in_by_form(tab, "ann", "a-wrong-one")
    expect tab.is_visible("Those details don't match an account.")
    sign_in_by_form(tab, "ann", "a-password")
    tab.visit("/account")
    tab.type("Current password", "a-password")
    tab.type("New password", "another-password")
    tab.click("Change password")
    expect tab.is_visible("Your password has been changed.")
  })
}

test "a trainee can't join again under another address" with scenarios {
  code: Text? = each(none, some("k7qm-2x9d-ht4b"))
  play(() => {
    (_, since) = (joined("ann"), checkpoint())
    joining = Server.account.join("Ann", "ann+2@example.com", "a-password", code)
    expect anonymous().send(joining) fails e and e.message == "You need an invitation to join."
    expect consistently(30s, () => since.outgoing_calls("MAIL").is_empty())
    expect signed_in("admin").send(Server.people.list()).map(person => person.email)
      == ["admin@example.com", "ann@example.com"]
    expect anonymous().send(Server.account.sign_in("ann+2@example.com", "a-password")) fails _
  })
}

// Sends a newcomer's details to every route, and returns whether they got a mail or an account.
fn lets_someone_in(caller: TestClient) -> Bool {
  class_id = signed_in("admin").send(Server.classes.create("Tuesday"))
  details: List<Text> = [
    "\{\"class_id\": \"{class_id}\", \"lines\": \"Bo, bo@example.com\"}",
    `{"email": "bo@example.com"}`,
    `{"email": "bo@example.com", "password": "a-password"}`,
    `{"email": "bo@example.com", "password": "a-password", "name": "Bo"}`,
    `{"email": "bo@example.com", "role": "trainee", "name": "Bo"}`,
  ]
  since = checkpoint()
  for (method, path) in served_routes() {
    if method != "POST" or path == "/_calls/sign_out" { continue }
    for body in details { _ = caller.post(path, body) }
  }

  becomes_true(30s, () => not since.outgoing_calls("MAIL bo@example.com").is_empty())
    or signed_in("admin").send(Server.people.list()).any(person => person.email == "bo@example.com")
}

test "only a mentor or an admin can let someone in, by any route" with scenarios {
  role: Role? = each(none, some(:trainee), some(:mentor), some(:admin))
  play(() => {
    caller = if role is some(given) { invited("ann", given).0 } else { anonymous() }
    expect lets_someone_in(caller) == (role is some(:mentor | :admin))
  })
}

test "the sign-in screen says to ask a mentor, and offers no way to join"
    with scenarios, test_tabs {
  play(() => {
    tab = open_tab("/")
    expect tab.texts(css(":is(a, button)")) == ["Sign in", "Forgot your password?"]
    expect tab.is_visible("No account yet? Ask a mentor to invite you.")
  })
}

test "the first admin can take their own name" with scenarios, test_tabs {
  play(() => {
    admin = signed_in("admin")
    tab = admin.open_tab("/account")
    tab.type("Your name", "Ines")
    tab.click("Change name")
    expect admin.send(Server.account.my_name()) == "Ines"
  })
}
