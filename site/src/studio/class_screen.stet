// One class, as its mentor sees it.
import calls
import editing { Draft }
import router
import widgets/dialog { AlertDialog }
import /src/classes { ClassSummary, Member }
import /src/enrolling
import ../layout { BackLink, Field, Shell }

view ClassScreen(id: Text) at "/studio/classes/{id}" in Shell {
  live summary = await Server.classes.one(id)
  live members = await Server.classes.members(id)

  <title>{@summary.name}</title>
  <main class="flow narrow">
    <header>
      <hgroup>
        <p><BackLink href="/studio">"Back to the studio"</BackLink></p>
        <h1>{@summary.name}</h1>
        <p>{@summary.member_count.with_noun("member", "members")}</p>
      </hgroup>
      <ClassActions summary={@summary}/>
    </header>
    if @members.is_empty() {
      <p class="empty">"This class has no members yet."</p>
    } else {
      <ul class="list">
        for member in @members { <MemberRow class_id={id} member={member}/> }
      </ul>
    }
    <h2>"Add members"</h2>
    <PasteForm class_id={id}/>
  </main>
}

view MemberRow(class_id: Str, member: Member) {
  <li tabindex="-1">
    <div>
      <span class="name">{member.name}</span>
      <small>
        {member.email}
        if member.is_invited { ", invited" }
      </small>
    </div>
    <button
      aria-label="Remove {member.email}"
      on.click={await Server.enrolling.remove(class_id, member.id)}
    >
      "Remove"
    </button>
  </li>
}

view PasteForm(class_id: Str) {
  <form
    class="card"
    on.submit={
      await Server.enrolling.paste(class_id, form)
      form.reset()
    }
  >
    <div>
      <label>
        "Names and addresses"
        <textarea
          name="lines"
          rows="4"
          required
          spellcheck="false"
          autocapitalize="off"
          placeholder="Ann Lee, ann@example.com"
        ></textarea>
      </label>
    </div>
    <p class="muted">
      "Put each person on a line, with a comma or a tab before their address. Anyone who has no account is invited as a trainee."
    </p>
    <button class="primary">"Add them"</button>
  </form>
}

view ClassActions(summary: ClassSummary) {
  live decision = calls.deciding_on(summary)
  var is_renaming = false

  action delete() {
    skip if running

    (question, detail) = ("Delete “{summary.name}”?", "Its members keep their accounts.")
    if await dialog.confirm(question, detail, accept: "Delete it", is_destructive: true) {
      await Server.classes.delete(@decision.seen)
      router.replace("/studio")
    }
  }

  <div class="row">
    <button on.click={@is_renaming = true}>"Rename"</button>
    <button class="ghost" on.click={delete()}>"Delete the class"</button>
  </div>
  if @is_renaming {
    <RenameDialog summary={summary} on.close={@is_renaming = false}/>
  }
}

view RenameDialog(summary: ClassSummary, on.close) {
  var draft = Draft.of(summary.name)

  <AlertDialog aria-label="Rename the class" on.close={on.close()}>
    <form
      edits={edit @draft}
      key={summary.id}
      on.submit={
        await Server.classes.rename(summary.id, form)
        on.close()
      }
    >
      <h2>"Rename the class"</h2>
      <Field label="Name" value={edit @draft} required autofocus/>
      <footer>
        <button type="button" on.click={on.close()}>"Cancel"</button>
        <button class="primary">"Save"</button>
      </footer>
    </form>
  </AlertDialog>
}
