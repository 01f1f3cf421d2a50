// A series' pictures, and the dialog in which its mentor makes one up.
import calls
import editing { Draft }
import icons { Icon }
import widgets/dialog { AlertDialog }
import /share/pictures { Artwork, Colors, max_pictures, Motif, Picture }
import /src/portfolio
import /src/studio { Script }
import ../art { Art }
import ../layout { Field }

pub view Portfolio(script: Script) {
  var is_adding = false

  <section>
    <header>
      <h2>"Pictures"</h2>
      if script.status is :draft and script.pictures.size < max_pictures {
        <button on.click={@is_adding = true}><Icon name={icons.plus}/>"Add a picture"</button>
      }
    </header>
    if script.pictures.is_empty() {
      <p class="empty">"Start with a picture. Every trainee begins with all the rights to it."</p>
    }
    <div class="portfolio">
      for picture in script.pictures { <PictureCard script={script} picture={picture}/> }
    </div>
    if @is_adding {
      <PictureDialog series_id={script.id} picture={none} on.close={@is_adding = false}/>
    }
  </section>
}

view PictureCard(script: Script, picture: Picture) {
  live decision = calls.deciding_on(picture)
  var is_editing = false

  <figure>
    <Art art={picture.art}/>
    <figcaption>
      <span>{picture.art.title}</span>
      if script.status is :draft {
        <button
          class="ghost icon small"
          aria-label="Edit {picture.art.title}"
          on.click={@is_editing = true}
        >
          <Icon name={icons.pencil}/>
        </button>
        <button
          class="ghost icon small"
          aria-label="Remove {picture.art.title}"
          on.click={await Server.portfolio.remove(script.id, @decision.seen)}
        >
          <Icon name={icons.trash}/>
        </button>
      }
    </figcaption>
  </figure>
  if @is_editing {
    <PictureDialog series_id={script.id} picture={picture} on.close={@is_editing = false}/>
  }
}

view PictureDialog(series_id: Str, picture: Picture?, on.close) {
  var draft = Draft.of(picture?.art)
  live motif = @draft.motif.value() else :fox
  live colors = @draft.colors.value() else :dusk

  <AlertDialog aria-label="A picture" on.close={on.close()}>
    <form
      edits={edit @draft}
      key={picture?.id else "new"}
      on.submit={
        if picture is some(saved) {
          await Server.portfolio.update(series_id, saved.id, form)
        } else {
          _ = await Server.portfolio.add(series_id, form)
        }
        on.close()
      }
    >
      <h2>
        if picture is none { "A new picture" } else { "Edit the picture" }
      </h2>
      <Field label="Title" value={edit @draft.title} required autofocus/>
      <fieldset>
        <legend>"Subject"</legend>
        <div class="swatches">
          for choice in Motif.all {
            <label>
              <input type="radio" class="sr-only" value={choice.name} checked={edit @draft.motif}/>
              <Art art={Artwork { title: "Preview", motif: choice, colors: @colors }}/>
              {choice.label}
            </label>
          }
        </div>
      </fieldset>
      <fieldset>
        <legend>"Colors"</legend>
        <div class="swatches five">
          for choice in Colors.all {
            <label>
              <input type="radio" class="sr-only" value={choice.name} checked={edit @draft.colors}/>
              <Art art={Artwork { title: "Preview", motif: @motif, colors: choice }}/>
              {choice.label}
            </label>
          }
        </div>
      </fieldset>
      <footer>
        <button type="button" on.click={on.close()}>"Cancel"</button>
        <button class="primary">"Save the picture"</button>
      </footer>
    </form>
  </AlertDialog>
}
