// Where a trainee plays.
import avatar { Avatar }
import calls
import /src/careers
import /src/catalog
import /src/standings
import ../layout { BackLink, Shell }
import ./debrief { Standings, Summary }
import ./desk { Desk }
import ./records { Records }
import ./scoreboard { Scoreboard }

view CareerScreen(id: Text) at "/careers/{id}" in Shell {
  live listing = await Server.catalog.one(id)
  live story = await Server.careers.mine(id)
  live note = await Server.careers.mentors_note(id)
  live finishers = await Server.standings.list(id)
  live decision = calls.deciding_on(@story.career.place())

  <title>{@listing.heading.title}</title>
  <main class="flow">
    <Scoreboard story={@story}>
      <p><BackLink href="/">"All careers"</BackLink></p>
      <h1>{@listing.heading.title}</h1>
      if @listing.class_name is some(name) { <p>"Your class: {name}"</p> }
    </Scoreboard>
    if not @note.is_blank() { <MentorsNote mentor={@listing.mentor} note={@note}/> }
    <Desk story={@story} on.answer={await Server.careers.answer(id, @decision.seen, value)}/>
    if @story.progress().is_over() {
      <div class="columns">
        <Summary story={@story}/>
        <Standings standings={@finishers} class_name={@listing.class_name}/>
      </div>
    }
    <Records story={@story}/>
  </main>
}

view MentorsNote(mentor: Str, note: Str) {
  <aside class="note">
    <Avatar name={mentor}/>
    <div><strong>"A note from {mentor}"</strong><p>{note}</p></div>
  </aside>
}
