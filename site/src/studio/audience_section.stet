// Whether a series is for everyone or for classes, and which classes have it.
import calls
import widgets/dialog
import /src/classes { ClassSummary }
import /src/classroom { Trainee }
import /src/giving { GivenClass }
import /src/studio { Script }

pub view WhoMayPlay(
  script: Script,
  own_classes: [ClassSummary],
  given: [GivenClass],
  trainees: [Trainee],
) {
  <AudienceChoice script={script} is_begun={not trainees.is_empty()}/>
  if script.audience is :everyone { return }

  <section>
    <h2>"Classes that have it"</h2>
    if given.is_empty() {
      <p class="empty">"No trainee sees this series until you give it to a class."</p>
    } else {
      <ul class="list given">
        for class in given {
          <GivenRow
            series_id={script.id}
            given={class}
            career_count={trainees.count(trainee => trainee.class_id == class.id)}
          />
        }
      </ul>
    }
    if given.size > 1 {
      <p class="muted">"Someone who is in several of these begins in the first of theirs."</p>
    }
  </section>
  <OtherClasses
    series_id={script.id}
    others={own_classes.filter(class => not given.any(it => it.id == class.id))}
  />
}

view AudienceChoice(script: Script, is_begun: Bool) {
  live decision = calls.deciding_on(script)

  action offer_to_everyone() {
    skip if running

    if script.audience is :everyone { return }
    question = "Make “{script.heading.title}” a series for everyone?"
    detail = "It's taken back from its classes. While it's open, anyone can play all of it."
    if await dialog.confirm(question, detail, accept: "Make it for everyone") {
      await Server.giving.set_audience(@decision.seen, :everyone)
    }
  }

  <section>
    <div class="row">
      <div class="segmented" role="group" aria-label="Who may play">
        <button
          aria-pressed={script.audience is :everyone}
          disabled={is_begun}
          on.click={offer_to_everyone()}
        >
          "Everyone"
        </button>
        <button
          aria-pressed={script.audience is :classes}
          disabled={is_begun}
          on.click={await Server.giving.set_audience(@decision.seen, :classes)}
        >
          "Classes"
        </button>
      </div>
    </div>
    <p class="muted">
      match script.audience {
        :everyone => "Anyone with an account can play this series while it's open, at their own pace."
        :classes => "Only the classes that you give this series to can play it, as you release its offers."
      }
      if is_begun { " That can't change, now that someone has begun it." }
    </p>
  </section>
}

view GivenRow(series_id: Str, given: GivenClass, career_count: Int) {
  <li tabindex="-1">
    <div>
      <a href="/studio/classes/{given.id}">{given.name}</a>
      <small>"{career_count.with_noun("career", "careers")}, up to offer {given.up_to}"</small>
    </div>
    <a
      class="button"
      aria-label="Set the pace for {given.name}"
      href="/studio/{series_id}?part=trainees&class_id={given.id}"
    >
      "Set the pace"
    </a>
    if career_count == 0 {
      <button
        aria-label="Take it back from {given.name}"
        on.click={await Server.giving.take_back(series_id, given.id)}
      >
        "Take it back"
      </button>
    }
  </li>
}

view OtherClasses(series_id: Str, others: [ClassSummary]) {
  <section>
    <h2>"Give it to a class"</h2>
    if others.is_empty() {
      <p class="muted">
        "You have no class left to give it to. " <a href="/studio">"Make one in the studio."</a>
      </p>
    } else {
      <ul class="list others">
        for class in others {
          <li tabindex="-1">
            <div>
              <a href="/studio/classes/{class.id}">{class.name}</a>
              <small>{class.member_count.with_noun("member", "members")}</small>
            </div>
            <button
              aria-label="Give it to {class.name}"
              on.click={await Server.giving.give(series_id, class.id)}
            >
              "Give it"
            </button>
          </li>
        }
      </ul>
    }
  </section>
}
