// A mentor's list of their own series.
import icons { Icon }
import router
import /src/classes
import /src/studio { Summary }
import ../art { Cover }
import ../layout { Shell }
import ./classes_section { ClassList }
import ./heading_forms { NewSeriesDialog }
import ./series_screen { StatusBadge }

view StudioScreen() at "/studio" in Shell {
  live summaries = await Server.studio.list()
  live own_classes = await Server.classes.list()
  var is_adding = false

  <title>"Studio"</title>
  <main class="flow">
    <header>
      <hgroup>
        <h1>"Studio"</h1>
        <p>"Write a series of offers, open it to trainees, and see what they sign."</p>
      </hgroup>
      <button
        on.click={
          id = await Server.studio.add_sample()
          router.push("/studio/{id}")
        }
      >
        "Start from the sample"
      </button>
      <button class="primary" on.click={@is_adding = true}>
        <Icon name={icons.plus}/>"New series"
      </button>
    </header>
    if @summaries.is_empty() {
      <p class="empty">
        "You haven't written a series yet. The sample has ten offers that are ready to play."
      </p>
    }
    <div class="tiles">
      for summary in @summaries { <SummaryCard summary={summary}/> }
    </div>
    <ClassList summaries={@own_classes}/>
    if @is_adding { <NewSeriesDialog on.close={@is_adding = false}/> }
  </main>
}

view SummaryCard(summary: Summary) {
  <div class="card tile">
    <Cover pictures={summary.pictures}/>
    <h2><a href="/studio/{summary.id}">{summary.heading.title}</a></h2>
    <p class="muted">{summary.heading.blurb}</p>
    <footer class="row">
      <StatusBadge status={summary.status}/>
      <small class="muted">
        "{summary.offer_count.with_noun("offer", "offers")}, {summary.trainee_count.with_noun("trainee", "trainees")}"
      </small>
    </footer>
  </div>
}
