// One series, as its mentor sees it.
import calls
import icons { Icon }
import router
import widgets/dialog
import widgets/menus { Menu, MenuItem }
import widgets/tabs
import /src/classes
import /src/classroom
import /src/giving
import /src/state { Status }
import /src/studio { Script }
import ../layout { BackLink, Shell }
import ./audience_section { WhoMayPlay }
import ./classroom_section { Classroom }
import ./heading_forms { RenameDialog }
import ./offers_section { OfferList }
import ./portfolio_section { Portfolio }

type Part = script | audience | trainees

view SeriesScreen(
  id: Text,
  edit part: Part = :script,
  edit class_id: Text = "",
) at "/studio/{id}" in Shell {
  live script = await Server.studio.script(id)
  live trainees = await Server.classroom.trainees(id)
  live own_classes = await Server.classes.list()
  live given = await Server.giving.list(id)

  <title>{@script.heading.title}</title>
  <main class="flow">
    <header>
      <hgroup>
        <p><BackLink href="/studio">"All your series"</BackLink></p>
        <h1>{@script.heading.title}</h1>
        <p>{@script.heading.blurb}</p>
      </hgroup>
      <SeriesActions script={@script} is_begun={not @trainees.is_empty()}/>
    </header>
    <tabs.Tabs
      id="parts"
      aria-label="Parts of the series"
      items={Part.all}
      selected={@part}
      on.select={@part = value}
    >
      view label(choice) {
        match choice {
          :script => "Script"
          :audience => "Who may play"
          :trainees => "Trainees ({@trainees.size})"
        }
      }
    </tabs.Tabs>
    <tabs.Panel id="parts" class="stack sections">
      match @part {
        :script => {
          <Portfolio script={@script}/>
          <OfferList script={@script}/>
        }
        :audience => <WhoMayPlay
          script={@script}
          own_classes={@own_classes}
          given={@given}
          trainees={@trainees}
        />
        :trainees => <Classroom
          script={@script}
          trainees={@trainees}
          given={@given}
          class_id={edit @class_id}
        />
      }
    </tabs.Panel>
  </main>
}

view SeriesActions(script: Script, is_begun: Bool) {
  live decision = calls.deciding_on(script)
  var is_renaming = false

  action set_status(status: Status) {
    skip if running

    await Server.studio.set_status(@decision.seen, status)
  }

  action duplicate() {
    skip if running

    id = await Server.studio.duplicate(script.id)
    router.push("/studio/{id}")
  }

  action delete() {
    skip if running

    detail = "Its pictures and offers go with it."
    if await dialog.confirm(
      "Delete “{script.heading.title}”?",
      detail,
      accept: "Delete it",
      is_destructive: true,
    ) {
      await Server.studio.delete(@decision.seen)
      router.replace("/studio")
    }
  }

  <div class="row">
    <StatusBadge status={script.status}/>
    if not script.entries.is_empty() {
      <a class="button" href="/studio/{script.id}/rehearsal"><Icon name={icons.play}/>"Rehearse"</a>
    }
    if script.status is :open {
      <button on.click={set_status(:closed)}>"Close to new trainees"</button>
    } else {
      <button class="primary" on.click={set_status(:open)}>"Open to trainees"</button>
    }
    <Menu aria-label="More actions" class="icon">
      view label() { <Icon name={icons.ellipsis}/> }
      <MenuItem on.click={duplicate()}>"Edit a copy"</MenuItem>
      if script.status is :draft {
        <MenuItem on.click={@is_renaming = true}>"Edit the title"</MenuItem>
        <MenuItem on.click={delete()}>"Delete the series"</MenuItem>
      } else if not is_begun {
        <MenuItem on.click={set_status(:draft)}>"Make it a draft again"</MenuItem>
      }
    </Menu>
  </div>
  if @is_renaming {
    <RenameDialog script={script} on.close={@is_renaming = false}/>
  }
}

pub view StatusBadge(status: Status) {
  match status {
    :draft => <span class="badge warning">"Draft"</span>
    :open => <span class="badge success">"Open"</span>
    :closed => <span class="badge">"Closed"</span>
  }
}
