import test_tabs { open_tab }
import server/scenarios { TestClient, checkpoint }
import ./account
import ./helpers {
  follow_link, id_of, invite_by_form, invited, mail_since, new_mentor, open_sample, send_counter,
  sign_in_by_form, signed_in,
}
import ./main { play }
import ./people

test "an admin invites someone as a mentor, demotes them, and disables them"
    with scenarios, test_tabs {
  play(() => {
    (office, since) = (signed_in("admin").open_tab("/account"), checkpoint())
    office.click("People")
    office.type("Their role", "mentor")
    invite_by_form(office, "ann", "ann@example.com")
    follow_link(since, to: "ann")

    ann = signed_in("ann")
    expect ann.send(Server.people.list()).size == 2
    office.click("Make ann@example.com trainee")
    expect ann.send(Server.people.list()) fails e and e.kind is :forbidden
    office.click("Disable ann@example.com")
    expect ann.send(Server.people.list()) fails e and e.kind is :signed_out
  })
}

test "a mentor invites a trainee, who follows the link and signs a deal" with scenarios, test_tabs {
  play(() => {
    mia = new_mentor()
    _ = open_sample(mia)
    (office, since) = (mia.open_tab("/people"), checkpoint())
    invite_by_form(office, "Bo", "bo@example.com")

    tab = open_tab("/reset#{mail_since(since, to: "bo", after: 2s).only_code()}")
    tab.type("Password", "a-password")
    tab.click("Set password")
    tab.click("Sign in with it")
    sign_in_by_form(tab, "bo", "a-password")
    tab.click("Begin Your first ten years")
    tab.click("Counter")
    for box in ["North America", "Latin America", "Africa", "Asia", "Oceania"] { tab.click(box) }
    for box in ["Products", "Digital"] { tab.click(box) }
    tab.type("Last year", "3")
    send_counter(tab, "$1,220")
    expect tab.is_visible("You signed with Hollow Oak Press for $1,220.")
  })
}

test "making someone an admin asks first" with scenarios, test_tabs {
  play(() => {
    ((mia, _), (max, _)) = (invited("mia", :admin), invited("max", :mentor))
    tab = mia.open_tab("/people")
    tab.click("Make max@example.com admin")
    expect tab.is_visible("Make max an admin?")
    expect tab.is_visible("max@example.com could then demote you, or disable your account.")
    tab.click("Cancel")
    expect max.send(Server.account.is_mentor()) and not max.send(Server.account.is_admin())

    tab.click("Make max@example.com admin")
    tab.click("Make them an admin")
    expect signed_in("max").send(Server.account.is_admin())
  })
}

test "mentors can't give a role, or change their equals or an admin" with scenarios {
  play(() => {
    ((ann, _), _) = (invited("ann", :mentor), invited("bo", :mentor))
    inviting = Server.people.invite("cy", "cy@example.com", :mentor)
    expect ann.send(inviting) fails e and e.kind is :forbidden
    for person in ann.send(Server.people.list()) {
      expect ann.send(Server.people.set_disabled(person.id, true)) fails e and e.kind is :forbidden
    }
  })
}

// Returns the role of each account at this address, all of which have to be still only invited.
fn invited_roles(staff: TestClient, email: Str) -> List<Role> {
  accounts = staff.send(Server.people.list()).filter(person => person.email == email)
  expect accounts.all(person => person.is_invited)
  accounts.map(person => person.role)
}

test "only an admin can invite an invited mentor again as a trainee" with scenarios {
  play(() => {
    ((mia, _), max) = (invited("mia", :admin), new_mentor("max"))
    mia.send(Server.people.invite("Pat", "pat@example.com", :mentor))
    as_trainee = Server.people.invite("Pat", "pat@example.com", :trainee)
    expect max.send(as_trainee) fails e and e.kind is :forbidden
    expect invited_roles(mia, "pat@example.com") == [:mentor]
    mia.send(as_trainee)
    expect invited_roles(mia, "pat@example.com") == [:trainee]
  })
}

test "an admin can disable another, even the first, but not themselves" with scenarios {
  play(() => {
    ((ann, ann_id), first) = (invited("ann", :admin), signed_in("admin"))
    ann.send(Server.people.set_disabled(id_of(ann, "admin"), true))
    expect first.send(Server.people.list()) fails e and e.kind is :signed_out
    expect ann.send(Server.people.set_disabled(ann_id, true)) fails e and e.kind is :forbidden
  })
}
