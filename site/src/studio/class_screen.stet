// One class, as its mentor sees it.
import calls
import editing { Draft }
import router
import widgets/dialog { AlertDialog }
import /src/classes { ClassSummary }
import ../layout { BackLink, Field, Shell }

view ClassScreen(id: Text) at "/studio/classes/{id}" in Shell {
  live summary = await Server.classes.one(id)

  <title>{@summary.name}</title>
  <main class="flow narrow">
    <header>
      <hgroup>
        <p><BackLink href="/studio">"Back to the studio"</BackLink></p>
        <h1>{@summary.name}</h1>
        <p>{@summary.member_count.with_noun("member", "members")}</p>
      </hgroup>
      <ClassActions summary={@summary}/>
    </header>
  </main>
}

view ClassActions(summary: ClassSummary) {
  live decision = calls.deciding_on(summary)
  var is_renaming = false

  action delete() {
    skip if running

    (question, detail) = ("Delete “{summary.name}”?", "Its members keep their accounts.")
    if await dialog.confirm(question, detail, accept: "Delete it", is_destructive: true) {
      await Server.classes.delete(@decision.seen)
      router.replace("/studio")
    }
  }

  <div class="row">
    <button on.click={@is_renaming = true}>"Rename"</button>
    <button class="ghost" on.click={delete()}>"Delete the class"</button>
  </div>
  if @is_renaming { <RenameDialog summary={summary} on.close={@is_renaming = false}/> }
}

view RenameDialog(summary: ClassSummary, on.close) {
  var draft = Draft.of(summary.name)

  <AlertDialog aria-label="Rename the class" on.close={on.close()}>
    <form
      edits={edit @draft}
      key={summary.id}
      on.submit={
        await Server.classes.rename(summary.id, form)
        on.close()
      }
    >
      <h2>"Rename the class"</h2>
      <Field label="Name" value={edit @draft} required autofocus/>
      <footer>
        <button type="button" on.click={on.close()}>"Cancel"</button>
        <button class="primary">"Save"</button>
      </footer>
    </form>
  </AlertDialog>
}
