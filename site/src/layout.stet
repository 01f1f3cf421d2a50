// What the screens share.
import avatar { Avatar }
import icons { Icon }
import router
import widgets/dialog
import widgets/toasts
import widgets/tooltips
import ../../src/account
import ./sign_in { SignInAgain }

// Goes around every screen.
pub view Layout(children: view()) {
  <title>"Keep Your Rights"</title>
  if Server.session_ended { <SignInAgain/> }

  // An invisible screen keeps its typing and its scroll position.
  <div class.signed-out={Server.session_ended}>children()</div>

  // The last title wins, and the screen's may be private.
  if Server.session_ended { <title>"Sign in again"</title> }
}

// Goes around the forms that a visitor can use.
pub view Narrow(children: view()) in Layout {
  <main class="flow narrow">children()</main>
}

// Goes around the screens that need an account.
pub view Shell(children: view()) in Layout {
  live name = await Server.account.my_name()
  live is_mentor = await Server.account.is_mentor()
  live section = router.segments().first() else "careers"

  task live { await Server.follow_changes() }

  <div class="shell">
    <header>
      <a class="brand" href="/"><Icon name={icons.copyright}/>"Keep Your Rights"</a>
      <nav>
        <a href="/" aria-current={if @section == "careers" { "page" }}>
          <Icon name={icons.signature}/>"Careers"
        </a>
        if @is_mentor {
          <a href="/studio" aria-current={if @section == "studio" { "page" }}>
            <Icon name={icons.notebook_pen}/>"Studio"
          </a>
          <a href="/people" aria-current={if @section == "people" { "page" }}>
            <Icon name={icons.users}/>"People"
          </a>
        }
      </nav>
      <div class="row">
        <a class="account-link" href="/account" aria-label="Your account">
          <Avatar name={@name}/><span class="wide-only">{@name}</span>
        </a>
        <button class="ghost small" on.click={Server.sign_out("/")}>"Sign out"</button>
      </div>
    </header>
    children()
  </div>
  <dialog.ConfirmDialog/>
  <toasts.ToastList/>
  <tooltips.Tooltips/>
}

// An input and its label. If what's typed is refused, Stet puts the reason after the label, inside
// the div.
pub view Field(label: Str, ...input) {<div><label>{label} <input .../></label></div>}

// This isn't `type="email"`, with which a browser refuses josé@ and sends straße.de as strasse.de.
pub view EmailField(label: Str, ...input) {
  <Field
    label={label}
    name="email"
    inputmode="email"
    autocapitalize="off"
    autocorrect="off"
    spellcheck="false"
    required
    ...
  />
}

pub view BackLink(children: view(), ...a) {
  <a class="back" ...><Icon name={icons.arrow_left}/>children()</a>
}
