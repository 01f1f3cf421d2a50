// README.md's example, step by step.
import test_tabs { css, open_tab }
import server/scenarios { checkpoint }
import ./helpers { accept, decline, invite_by_form, mail_since, sign_in_by_form }
import ./main { play }

test "README.md's example ends at a blocked offer" with scenarios, test_tabs {
  play(() => {
    office = open_tab("/")
    sign_in_by_form(office, "admin", "a-password")
    for control in ["Studio", "Start from the sample", "Open to trainees", "People"] {
      office.click(control)
    }

    since = checkpoint()
    invite_by_form(office, "Ann", "ann@example.com")
    tab = open_tab("/reset#{mail_since(since).only_code()}", browser: "private")
    tab.type("Password", "ann's-password")
    for button in ["Set password", "Sign in with it"] { tab.click(button) }
    sign_in_by_form(tab, "ann", "ann's-password")
    tab.click("Begin Your first ten years")
    accept(tab)
    for _ in 0..2 { decline(tab) }

    expect tab.is_visible("Pixel Burrow") and tab.is_disabled("Accept")
    expect tab.texts(css(".desk .blockers li")) == [
      "Contract 1 with Hollow Oak Press already has exclusive rights to “Night Fox” for digital in North America and Asia, years 2–4.",
    ]
  })
}
