// How far one class may go in a series, beside who is waiting, who hasn't begun and whose mail
// was lost.
import calls
import widgets/dialog { AlertDialog }
import widgets/toasts
import /share/wording
import /src/classes { Member }
import /src/classroom { Trainee }
import /src/giving { GivenClass }
import /src/mailing
import /src/studio { Script }

// `trainees` has every class's, since a member who began in another class has begun.
pub view Pace(script: Script, given: GivenClass, trainees: [Trainee]) {
  live members = Server.classes.members(given.id)
  live waiting = trainees.count(it => it.class_id == given.id and it.is_waiting)
  live with_lost_mail = trainees.filter(it => it.class_id == given.id and it.has_lost_mail)

  <div class="card columns pace">
    <div class="stack">
      <h2>"Released up to offer {given.up_to} of {script.entries.size}"</h2>
      if script.status is :draft {
        <p class="muted">"You can release more once this series is open."</p>
      } else {
        <ReleaseControl series_id={script.id} given={given} offer_count={script.entries.size}/>
      }
    </div>
    <div class="stack">
      <h2 role="status">"{@waiting.with_noun("trainee is", "trainees are")} waiting"</h2>
      if @members is some(members) {
        <NotBegun members={members} trainees={trainees}/>
      }
    </div>
  </div>
  if not @with_lost_mail.is_empty() {
    <div class="alert warning lost-mail" role="status">
      <strong>"Couldn't be emailed:"</strong>
      <ul>
        for trainee in @with_lost_mail { <li>"{trainee.name} ({trainee.email})"</li> }
      </ul>
    </div>
  }
}

view ReleaseControl(series_id: Str, given: GivenClass, offer_count: Int) {
  live decision = calls.deciding_on(given.up_to)

  live can_mail = Server.mailing.is_available()
  var asked: Question? = none

  fn ask(up_to: Int) {
    if up_to != given.up_to and not release.running { @asked = question(given, up_to) }
  }

  action release(up_to: Int, with_mail: Bool) {
    skip if running

    @asked = none
    if with_mail {
      count = await Server.mailing.release(series_id, given.id, @decision.seen, up_to)
      who = if count == 0 { "Nobody is" } else { count.with_noun("trainee is", "trainees are") }
      toasts.show("{who} being emailed.")
    } else {
      await Server.giving.release(series_id, given.id, @decision.seen, up_to)
    }
  }

  if given.up_to < offer_count {
    <div class="row">
      <button class="primary" on.click={ask(given.up_to + 1)}>
        "Release offer {given.up_to + 1}"
      </button>
      <button on.click={ask(offer_count)}>"Release all"</button>
    </div>
  }
  <OfferChoice
    key={given.up_to}
    up_to={given.up_to}
    offer_count={offer_count}
    on.choose={ask(value)}
  />
  if @asked is some(asked) {
    <QuestionDialog
      asked={asked}
      offers_mail={@can_mail == true and not asked.is_lowering}
      on.accept={release(asked.up_to, value)}
      on.close={@asked = none}
    />
  }
}

// `on.accept` is told whether to email the class.
view QuestionDialog(asked: Question, offers_mail: Bool, on.accept: Bool, on.close) {
  var with_mail = false

  <AlertDialog
    class="confirm"
    aria-label={asked.title}
    aria-describedby="release-detail"
    on.close={on.close()}
  >
    <h2>{asked.title}</h2>
    <p id="release-detail">{asked.detail}</p>
    if offers_mail {
      // Otherwise the page could put a tick back after a reload.
      <label>
        <input type="checkbox" data-never-store="" checked={edit @with_mail}/>"Email the class"
      </label>
    }
    <footer>
      <button autofocus on.click={on.close()}>"Not yet"</button>
      <button class="primary" on.click={on.accept(@with_mail)}>{asked.button}</button>
    </footer>
  </AlertDialog>
}

view OfferChoice(up_to: Int, offer_count: Int, on.choose: Int) {
  var chosen = up_to

  <div class="row choice">
    <label>
      "Up to offer"
      <select value={edit @chosen}>
        for number in 1..=offer_count { <option value={number}>"{number}"</option> }
      </select>
    </label>
    <button disabled={@chosen == up_to} on.click={on.choose(@chosen)}>
      if @chosen < up_to { "Lower" } else { "Release" }
    </button>
  </div>
}

data Question { up_to: Int, is_lowering: Bool, title: Text, detail: Text, button: Text }

fn question(given: GivenClass, up_to: Int) -> Question {
  if up_to < given.up_to {
    return Question {
      up_to,
      is_lowering: true,
      title: "Lower {given.name} to offer {up_to}?",
      detail: "They'll wait for you once they've settled it.",
      button: "Yes, lower it",
    }
  }

  offers = wording.offer_numbers(given.up_to + 1, up_to)
  Question {
    up_to,
    is_lowering: false,
    title: "Release {offers} to {given.name}?",
    detail: "Once a trainee has reached an offer, it can't be taken back.",
    button: "Yes, release",
  }
}

view NotBegun(members: [Member], trainees: [Trainee]) {
  if members.is_empty() {
    <p class="muted">"This class has no members."</p>
    return
  }

  not_begun = members.filter(member => not trainees.any(it => it.id == member.id))

  if not_begun.is_empty() {
    <p class="muted">"Every member has begun."</p>
    return
  }

  <p class="muted">"{not_begun.size.with_noun("member hasn't", "members haven't")} begun:"</p>
  <ul class="not-begun">
    for member in not_begun {
      <li>
        {member.name}
        if member.is_invited { <span class="muted">" (invited)"</span> }
      </li>
    }
  </ul>
}
