// The dialogs that give a series its title and its introduction.
import editing { Draft }
import router
import widgets/dialog { AlertDialog }
import /src/state { Heading }
import /src/studio { Script }
import ../layout { Field }

pub view NewSeriesDialog(on.close) {
  var draft = Draft<Heading>.blank()

  <AlertDialog aria-label="A new series" on.close={on.close()}>
    <form
      edits={edit @draft}
      key={1}
      on.submit={
        id = await Server.studio.create(form)
        router.push("/studio/{id}")
      }
    >
      <h2>"A new series"</h2>
      <HeadingFields heading={edit @draft}/>
      <footer>
        <button type="button" on.click={on.close()}>"Cancel"</button>
        <button class="primary">"Create"</button>
      </footer>
    </form>
  </AlertDialog>
}

pub view RenameDialog(script: Script, on.close) {
  var draft = Draft.of(script.heading)

  <AlertDialog aria-label="Title and introduction" on.close={on.close()}>
    <form
      edits={edit @draft}
      key={script.id}
      on.submit={
        await Server.studio.rename(script.id, form)
        on.close()
      }
    >
      <h2>"Title and introduction"</h2>
      <HeadingFields heading={edit @draft}/>
      <footer>
        <button type="button" on.click={on.close()}>"Cancel"</button>
        <button class="primary">"Save"</button>
      </footer>
    </form>
  </AlertDialog>
}

view HeadingFields(edit heading: Draft<Heading>) {
  <Field label="Title" value={edit @heading.title} required autofocus/>
  <div>
    <label>"Introduction" <textarea rows="3" value={edit @heading.blurb}></textarea></label>
  </div>
}
