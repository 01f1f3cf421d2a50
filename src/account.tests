import test_tabs { css, open_tab }
import server/scenarios { TestClient, anonymous, checkpoint, served_routes }
import ./classes
import ./helpers { invited, joined, mail_since, sign_in_by_form, signed_in }
import ./main { play }
import ./people
import ./roles { Role }

test "signing in takes the right password, which its owner can change" with scenarios, test_tabs {
  play(() => {
    (_, tab) = (joined("ann"), open_tab("/"))
    sign_in_by_form(tab, "ann", "a-wrong-one")
    expect tab.is_visible("Those details don't match an account.")
    sign_in_by_form(tab, "ann", "a-password")
    tab.visit("/account")
    tab.type("Current password", "a-password")
    tab.type("New password", "another-password")
    tab.click("Change password")
    expect tab.is_visible("Your password has been changed.")
  })
}

test "a trainee can't join again under another address" with scenarios {
  code: Text? = each(none, some("k7qm-2x9d-ht4b"))
  play(() => {
    (_, since) = (joined("ann"), checkpoint())
    joining = Server.account.join("Ann", "ann+2@example.com", "a-password", code)
    expect anonymous().send(joining) fails e and e.message == "You need an invitation to join."
    expect mail_since(since).count() == 0
    expect signed_in("admin").send(Server.people.list()).map(person => person.email)
      == ["admin@example.com", "ann@example.com"]
    expect anonymous().send(Server.account.sign_in("ann+2@example.com", "a-password")) fails _
  })
}

// Sends a newcomer's details to every route, and returns whether they got a mail or an account.
fn lets_someone_in(caller: TestClient) -> Bool {
  class_id = signed_in("admin").send(Server.classes.create("Tuesday"))
  details: List<Text> = [
    "\{\"class_id\": \"{class_id}\", \"lines\": \"Bo, bo@example.com\"}",
    `{"email": "bo@example.com"}`,
    `{"email": "bo@example.com", "password": "a-password"}`,
    `{"email": "bo@example.com", "password": "a-password", "name": "Bo"}`,
    `{"email": "bo@example.com", "role": "trainee", "name": "Bo"}`,
  ]
  since = checkpoint()
  for (method, path) in served_routes() {
    if method != "POST" or path == "/_calls/sign_out" { continue }
    for body in details { _ = caller.post(path, body) }
  }

  mail_since(since, to: "bo").count() > 0
    or signed_in("admin").send(Server.people.list()).any(person => person.email == "bo@example.com")
}

test "only a mentor or an admin can let someone in, by any route" with scenarios {
  role: Role? = each(none, some(:trainee), some(:mentor), some(:admin))
  play(() => {
    caller = if role is some(given) { invited("ann", given).0 } else { anonymous() }
    expect lets_someone_in(caller) == (role is some(:mentor | :admin))
  })
}

test "the sign-in screen says to ask a mentor, and offers no way to join"
    with scenarios, test_tabs {
  play(() => {
    tab = open_tab("/")
    expect tab.texts(css(":is(a, button)")) == ["Sign in", "Forgot your password?"]
    expect tab.is_visible("No account yet? Ask a mentor to invite you.")
  })
}

test "the first admin can take their own name" with scenarios, test_tabs {
  play(() => {
    admin = signed_in("admin")
    tab = admin.open_tab("/account")
    tab.type("Your name", "Ines")
    tab.click("Change name")
    expect admin.send(Server.account.my_name()) == "Ines"
  })
}
