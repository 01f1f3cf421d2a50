// Where a trainee plays.
import calls
import /src/careers
import /src/catalog
import /src/standings
import ../layout { BackLink, Shell }
import ./debrief { Standings, Summary }
import ./desk { Desk }
import ./records { Records }
import ./scoreboard { Scoreboard }

view CareerScreen(id: Text) at "/careers/{id}" in Shell {
  live listing = await Server.catalog.one(id)
  live story = await Server.careers.mine(id)
  live finishers = await Server.standings.list(id)
  live decision = calls.deciding_on(@story.career.place())

  <title>{@listing.heading.title}</title>
  <main class="flow">
    <Scoreboard story={@story}>
      <p><BackLink href="/">"All careers"</BackLink></p>
      <h1>{@listing.heading.title}</h1>
    </Scoreboard>
    <Desk story={@story} on.answer={await Server.careers.answer(id, @decision.seen, value)}/>
    if @story.on_the_table() is none {
      <div class="columns">
        <Summary story={@story}/>
        <Standings standings={@finishers}/>
      </div>
    }
    <Records story={@story}/>
  </main>
}
