// One trainee's career, as their mentor sees it.
import /src/classroom
import ../career/records { Records }
import ../career/scoreboard { Scoreboard }
import ../layout { BackLink, Shell }

view ReviewScreen(
  series_id: Text,
  trainee_id: Text,
) at "/studio/{series_id}/trainees/{trainee_id}" in Shell {
  live review = await Server.classroom.review(series_id, trainee_id)

  <title>"{@review.name}'s career"</title>
  <main class="flow">
    <Scoreboard story={@review.story}>
      <p><BackLink href="/studio/{series_id}?part=trainees">{@review.series_title}</BackLink></p>
      <h1>"{@review.name}'s career"</h1>
    </Scoreboard>
    <Records story={@review.story}/>
  </main>
}
