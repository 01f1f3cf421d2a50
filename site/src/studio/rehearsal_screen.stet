// A mentor plays their own series, by the same rules as the server's. Nothing is saved.
import calls
import icons { Icon }
import /share/career { Career, Move }
import /share/story { Story }
import /src/studio { Script }
import ../career/debrief { Summary }
import ../career/desk { Desk }
import ../career/records { Records }
import ../career/scoreboard { Scoreboard }
import ../layout { BackLink, Shell }

view RehearsalScreen(id: Text) at "/studio/{id}/rehearsal" in Shell {
  live script = await Server.studio.script(id)

  <title>"Rehearsal"</title>
  <main class="flow"><Rehearsal latest={@script}/></main>
}

view Rehearsal(latest: Script) {
  // A career only makes sense with the offers that it began with, so edits wait for a fresh start.
  var script = latest
  var played = Career {}
  var attempt = 1  // Each gets a new desk, since a half-made counter may not fit its first offer.
  live offers = @script.entries.map(entry => entry.scripted)
  live story = Story(@script.pictures, @offers, @played, @offers.size)

  fn answer(move: Move) {
    scripted = @script.entries[@played.turns.size].scripted
    @played = @played.after(move, scripted.offer, scripted.needs) catch refusal {
      fail calls.invalid(@story.explain(refusal))
    }
  }

  <Scoreboard story={@story}>
    <p><BackLink href="/studio/{latest.id}">{latest.heading.title}</BackLink></p>
    <h1>"Rehearsal"</h1>
  </Scoreboard>
  <div class="row">
    <p class="muted">"This is what a trainee sees, but nothing here is saved."</p>
    <button
      class="small end"
      on.click={
        @played = Career {}
        @script = latest
        @attempt += 1
      }
    >
      <Icon name={icons.rotate_ccw}/>"Start over"
    </button>
  </div>
  <Desk key={@attempt} story={@story} on.answer={answer(value)}/>
  if @story.progress().is_over() { <Summary story={@story}/> }
  <Records story={@story}/>
}
