// A mentor's list of their own classes.
import icons { Icon }
import router
import widgets/dialog { AlertDialog }
import /src/classes { ClassSummary }
import ../layout { Field }

pub view ClassList(summaries: [ClassSummary]) {
  var is_adding = false

  <section>
    <header>
      <h2>"Classes"</h2>
      <button on.click={@is_adding = true}><Icon name={icons.plus}/>"New class"</button>
    </header>
    if summaries.is_empty() {
      <p class="empty">"You have no classes yet. A class meets a series' offers at your pace."</p>
    } else {
      <ul class="list">
        for summary in summaries {
          <li>
            <div>
              <a href="/studio/classes/{summary.id}">{summary.name}</a>
              <small>{summary.member_count.with_noun("member", "members")}</small>
            </div>
          </li>
        }
      </ul>
    }
    if @is_adding { <NewClassDialog on.close={@is_adding = false}/> }
  </section>
}

view NewClassDialog(on.close) {
  <AlertDialog aria-label="A new class" on.close={on.close()}>
    <form
      on.submit={
        id = await Server.classes.create(form)
        router.push("/studio/classes/{id}")
      }
    >
      <h2>"A new class"</h2>
      <Field label="Name" name="name" required autofocus autocomplete="off"/>
      <footer>
        <button type="button" on.click={on.close()}>"Cancel"</button>
        <button class="primary">"Create"</button>
      </footer>
    </form>
  </AlertDialog>
}
