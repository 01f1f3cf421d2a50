// Whoever is invited can get in by typing their address, however it's spelled.
import test_tabs { css, open_tab }
import server/scenarios { TestClient, anonymous, as_user, checkpoint, wait }
import /test/support/earlier_release
import ./account { UserName }
import ./classes
import ./enrolling
import ./helpers {
  class_of, follow_link, invite_by_form, mail_since, new_mentor, paste_into, signed_in,
}
import ./main { play, play_on_old_data, usual_settings }
import ./people

with scenarios

// Returns the name of the account that the sign-in form lets them into.
fn name_after_typing(address: Str, password: Str = "a-password") -> Text? {
  tab = open_tab("/account", browser: address)
  tab.type("Email", address)
  tab.type("Password", password)
  tab.click("Sign in")
  if not tab.is_visible("Sign out") { return none }
  name = tab.value("Your name")
  tab.click("Sign out")
  name
}

fn check_gets_in(address: Str, name: Str) {
  expect name_after_typing(address) == name
  wait(11m)
  (tab, since) = (open_tab("/forgot-password"), checkpoint())
  tab.type("Email", address)
  tab.click("Send a link")
  follow_link(since, "another-password")
  expect name_after_typing(address, "another-password") == name
}

// Each is an address as it's typed, and as an earlier release saved it. That was as a browser sent
// it, if it was typed under People.
const spellings: List<(Text, UserName)> = [
  ("josé@example.com", "josé@example.com"),
  ("jo@straße.de", "jo@xn--strae-oqa.de"),
  ("g@ελλάς.gr", "g@xn--hxarsa0b.gr"),
  ("mo@müller.de", "mo@xn--mller-kva.de"),
  ("zoë@müller.de", "zoë@müller.de"),
  ("al@i❤.ws", "al@xn--i-7iq.ws"),
]

test "someone who was pasted signs in and resets their password by typing that address"
    with test_tabs {
  (address, _) = each(spellings)
  play(() => {
    mia = new_mentor()
    (id, since) = (class_of(mia, "Tuesday", []), checkpoint())
    mia.send(Server.enrolling.paste(id, "José Ruiz, {address}"))
    follow_link(since)
    check_gets_in(address, "José Ruiz")
  })
}

// Some browsers sent a domain as it was typed, so one address could get both of these accounts.
const twins: List<UserName> = ["li@bücher.de", "li@xn--bcher-kva.de"]

fn play_on_old_accounts(scene: fn()) {
  saved = spellings.map(it => copy it.1) + twins
  play_on_old_data(
    folder => earlier_release.save_accounts(folder, saved),
    settings: usual_settings(),
    scene,
  )
}

test "so does someone whom an earlier release invited" with test_tabs {
  (address, saved) = each(spellings)
  play_on_old_accounts(() => check_gets_in(address, saved))
}

test "an emoji in a domain may be typed as a phone's keyboard has it" with test_tabs {
  play_on_old_accounts(() => check_gets_in("al@I❤\u{fe0f}.ws", "al@xn--i-7iq.ws"))
}

test "an earlier release's account isn't made again under another spelling" {
  play_on_old_accounts(() => {
    admin = signed_in("admin")
    (id, everyone) = (class_of(admin, "Tuesday", []), admin.send(Server.people.list()))
    for address in spellings.map(it => copy it.0) + ["ZOË@xn--mller-kva.de"] {
      admin.send(Server.enrolling.paste(id, "Jo, {address}"))
      expect admin.send(Server.people.invite("Jo", address, :trainee)) fails e
        and e.kind is :invalid
    }

    expect admin.send(Server.classes.members(id)).map(it => it.email)
      == spellings.map(it => Text(it.1))
    expect admin.send(Server.people.list()) == everyone
  })
}

test "two old accounts at one address each keep their spelling, until one is disabled"
    with test_tabs {
  play_on_old_accounts(() => {
    for twin in twins { expect name_after_typing(twin) == twin }
    admin = signed_in("admin")
    everyone = admin.send(Server.people.list())
    spare = everyone.first_where(it => it.email == twins[0]) else panic("not listed")
    admin.send(Server.people.set_disabled(spare.id, true))
    expect name_after_typing(twins[0]) == twins[1]
  })
}

test "inviting someone again under People makes no account at another domain" with test_tabs {
  play(() => {
    mia = new_mentor()
    mia.send(Server.enrolling.paste(class_of(mia, "Tuesday", []), "Jo, jo@straße.de"))
    wait(30s)
    (office, again) = (mia.open_tab("/people"), checkpoint())
    invite_by_form(office, "Jo", "jo@straße.de")
    expect mail_since(again, after: 2s).recipients() == ["jo@xn--strae-oqa.de"]
    expect mia.send(Server.people.list()).size == 3
    follow_link(again, "jo's-password")

    other = checkpoint()
    invite_by_form(office, "Joe", "jo@strasse.de")
    expect mail_since(other, after: 2s).recipients() == ["jo@strasse.de"]
    expect mia.send(Server.people.list()).size == 4
    follow_link(other, "joe's-password")
    expect name_after_typing("jo@straße.de", "jo's-password") == "Jo"
    expect name_after_typing("jo@strasse.de", "joe's-password") == "Joe"
    expect name_after_typing("jo@straße.de", "joe's-password") is none
    expect name_after_typing("jo@strasse.de", "jo's-password") is none
  })
}

test "an address that could never be mailed is refused, pasted or under People" with test_tabs {
  address: Str = each("u@-x.com", "p%q@example.com", "u.example.com")
  play(() => {
    mia = new_mentor()
    (id, since) = (class_of(mia, "Tuesday", []), checkpoint())
    (tab, lines) = (mia.open_tab("/studio/classes/{id}"), "Cy, cy@example.com\nU, {address}")
    paste_into(tab, lines)
    expect tab.is_visible("Line 2 doesn't end in an email address. Nobody was added.")
    expect tab.value("Names and addresses") == lines

    office = mia.open_tab("/people")
    invite_by_form(office, "U", address)
    expect office.texts(css(".field-error")) == ["That isn't an email address."]
    expect office.value("Their email") == address
    expect mail_since(since).count() == 0 and mia.send(Server.people.list()).size == 2
  })
}

// ## Any address

// The spellings in a row are one name or one domain, and no two rows are.
const local_parts: List<List<Text>> = [["jose", "JOSE"], ["josé", "JOSÉ", "jose\u{301}"]]

const domains: List<List<Text>> = [
  ["strasse.de", "Strasse.DE", "ｓtrasse.de"],
  ["straße.de", "STRAßE.DE", "xn--strae-oqa.de"],
  ["ελλάς.gr", "ελλα\u{301}ς.gr", "xn--hxarsa0b.gr"],
  ["ελλάσ.gr", "ΕΛΛΆΣ.GR", "XN--HXARSA5B.GR"],
]

data Spelling { local_part: u8, domain: u8, is_padded: Bool }

fn Spelling.of_mailbox(self, local_part: [Text], domain: [Text]) -> Text {
  address = "{local_part[@local_part % local_part.size]}@{domain[@domain % domain.size]}"
  if @is_padded { " {address} " } else { address }
}

test "each mailbox is one account, which any spelling of it signs in to and no other does" (
  tries: [(Spelling, Bool); 3],
  typed: Spelling,
  is_reversed: Bool,
) {
  set_time_limit(2m)
  play(() => {
    mia = new_mentor()
    class_id = class_of(mia, "Tuesday", [])
    var mailboxes = local_parts.flat_map(local_part => domains.map(it => (local_part, it)))
    if is_reversed { mailboxes.reverse() }
    for i, (local_part, domain) in mailboxes {
      for n, (spelling, is_pasted) in tries {
        (address, since) = (spelling.of_mailbox(local_part, domain), checkpoint())
        _ = mia.post_call(
          if is_pasted {
            Server.enrolling.paste(class_id, "P{i}, {address}")
          } else {
            Server.people.invite("P{i}", address, :trainee)
          }
        )

        if n == 0 { follow_link(since) }
        expect mia.send(Server.people.list()).size == 3 + i
      }
    }

    // They all have the same password, so only the address tells them apart.
    for i, (local_part, domain) in mailboxes {
      signing_in = Server.account.sign_in(typed.of_mailbox(local_part, domain), "a-password")
      person = as_user("p{i}").with_login(anonymous().post_call(signing_in))
      expect person.send(Server.account.my_name()) == "P{i}"
    }
  })
}

// Pastes the address, or types it under People.
fn invite(mia: TestClient, class_id: Str, address: Str, is_pasted: Bool) {
  if is_pasted {
    _ = mia.post_call(Server.enrolling.paste(class_id, "Jo, {address}"))
  } else {
    office = mia.open_tab("/people")
    invite_by_form(office, "Jo", address)
    office.close()
  }
}

// Each character is a piece by itself.
const odd_characters = "éßςİ用ש❤\u{301}ｅ．﹫\u{2024}\u{200b}-._'+%!/\"[ A1"

const odd_pieces: List<Text> =
  odd_characters.chars.list().map(it => "{it}") + ["xn--", "=?", "é".repeat(30)]

test "any address is either refused in both places, or mailed and able to get in" (
  piece: u8,
  other_piece: u8,
  place: u8,
  is_pasted_first: Bool,
) with test_tabs {
  set_time_limit(2m)
  (odd, other) = (odd_pieces[piece % odd_pieces.size], odd_pieces[other_piece % odd_pieces.size])
  shapes: List<Text> = [
    "j{odd}o@x.de",
    "{odd}@x.de",
    "jo@{odd}x.de",
    "jo@x{odd}.de",
    "jo@x.d{odd}e",
    "{other}j@x{odd}y.de",
  ]
  address = shapes[place % shapes.size]
  play(() => {
    mia = new_mentor()
    (class_id, since) = (class_of(mia, "Tuesday", []), checkpoint())
    invite(mia, class_id, address, is_pasted_first)
    everyone = mia.send(Server.people.list())
    if everyone.size == 3 {
      follow_link(since)
      check_gets_in(address, "Jo")
    }

    invite(mia, class_id, address, not is_pasted_first)
    expect mia.send(Server.people.list()).size == everyone.size
  })
}
