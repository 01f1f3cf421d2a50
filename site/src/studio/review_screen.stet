// One trainee's career, as their mentor sees it.
import editing { Draft }
import widgets/toasts
import /share/ledger
import /share/story { Story }
import /src/classroom { Review }
import ../career/letter { Blockers }
import ../career/records { Records }
import ../career/scoreboard { Scoreboard }
import ../layout { BackLink, Shell }

// `class_id` is the class that the mentor had chosen, if any, which the back link returns to.
view ReviewScreen(
  series_id: Text,
  trainee_id: Text,
  class_id: Text = "",
) at "/studio/{series_id}/trainees/{trainee_id}" in Shell {
  live review = await Server.classroom.review(series_id, trainee_id)

  <title>"{@review.name}'s career"</title>
  <main class="flow">
    <Scoreboard story={@review.story}>
      <p>
        <BackLink href="/studio/{series_id}?part=trainees&class_id={class_id}">
          {@review.series_title}
        </BackLink>
      </p>
      <h1>"{@review.name}'s career"</h1>
      <p class="email">{@review.email}</p>
    </Scoreboard>
    <Considering story={@review.story}/>
    <NoteForm series_id={series_id} trainee_id={trainee_id} review={@review}/>
    <Records story={@review.story}/>
  </main>
}

view Considering(story: Story) {
  progress = story.progress()

  if progress.is_waiting() {
    <p class="muted">"They're waiting for you to release offer {progress.next_offer()}."</p>
  }

  offer = story.on_the_table() else return

  <p class="muted">"They're on offer {progress.next_offer()}, from {offer.client}."</p>
  <Blockers story={story} blockers={ledger.blockers_of(story, progress.settled)}/>
}

view NoteForm(series_id: Str, trainee_id: Str, review: Review) {
  var draft = Draft.of(review.note)

  <form
    edits={edit @draft}
    key={trainee_id}
    on.submit={
      await Server.classroom.write_note(series_id, trainee_id, form)
      toasts.show("Your note has been saved.", kind: :success)
    }
  >
    <div>
      <label>
        "Your note to {review.name}"
        <textarea
          rows="2"
          placeholder="They'll see this at the top of their career."
          value={edit @draft}
        ></textarea>
      </label>
    </div>
    <button>"Save the note"</button>
  </form>
}
