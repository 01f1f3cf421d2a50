// The form in which a mentor writes an offer, or edits one.
import calls { Edit }
import editing { Draft }
import icons { Icon }
import router
import /share/offers { Needs, Offer, ScriptedOffer }
import /share/pictures { Picture }
import /share/rights { final_year, Region, Scope, Use, Year }
import /src/scripting
import /src/studio { Entry, Script }
import ../layout { BackLink, Field, Shell }
import ../toggles { Toggles }

view OfferScreen(series_id: Text, id: Text) at "/studio/{series_id}/offers/{id}" in Shell {
  live script = await Server.studio.script(series_id)
  live entry = @script.entries.first_where(it => it.id == id)
  live title = if id == "new" { "Write an offer" } else { "Edit an offer" }

  <title>{@title}</title>
  <main class="flow">
    <hgroup>
      <p><BackLink href="/studio/{series_id}">{@script.heading.title}</BackLink></p>
      <h1>{@title}</h1>
    </hgroup>
    if @script.status is not :draft {
      <p class="alert">"This series has been opened, so its offers can't be changed."</p>
    } else if id != "new" and @entry is none {
      <p class="alert">"That offer has been removed."</p>
    } else {
      <OfferForm script={@script} entry={@entry}/>
    }
  </main>
}

view OfferForm(script: Script, entry: Entry?) {
  var draft = Draft.of(copy entry?.scripted).preset((edit new) => if entry is none {
    new.offer.license.picture_id.set(script.pictures.first()?.id else "")
    new.offer.license.scope.period.set(rights.Period { first: 1, last: 3 })
    new.offer.patience.set(2)
  })

  // A need has no box while the offer doesn't ask for it, so it waits here, and isn't saved.
  var regions_aside = List<Region>()
  var uses_aside = List<Use>()

  // This isn't a handler, since a save in another tab changes the draft too.
  task follow_terms {
    restart on @draft

    (needs, asked) = (@draft.needs, @draft.offer.license.scope)
    (had_regions, had_uses) = (needs.regions.value() else [], needs.uses.value() else [])
    regions = split_needs(had_regions, @regions_aside, asked.regions.value() else [])
    uses = split_needs(had_uses, @uses_aside, asked.uses.value() else [])
    (@regions_aside, @uses_aside) = (regions.aside, uses.aside)

    // Setting the draft runs this task again, so it's only set if it differs.
    if regions.shown != had_regions { @draft.needs.regions.set(regions.shown) }
    if uses.shown != had_uses { @draft.needs.uses.set(uses.shown) }
  }

  <form
    edits={edit @draft}
    key={entry?.id else "new"}
    on.submit={
      match entry {
        none => _ = await Server.scripting.add(script.id, form)
        some(saved) if @draft.value() == saved.scripted => await confirm_unedited(script.id, saved)
        some(saved) => await Server.scripting.update(script.id, saved.id, form)
      }
      router.push("/studio/{script.id}")
    }
  >
    <div class="halves">
      <div class="card stack">
        <h2>"What trainees see"</h2>
        <PublicFields offer={edit @draft.offer} pictures={script.pictures}/>
      </div>
      <div class="card stack secret">
        <h2><Icon name={icons.eye_off}/>"The client's hidden needs"</h2>
        <p class="muted">"A counter that leaves out any of these is turned down."</p>
        <NeedsFields needs={edit @draft.needs} asked={@draft.offer.license.scope}/>
        <div>
          <label>
            "Lesson"
            <textarea rows="3" value={edit @draft.lesson}></textarea>
          </label>
          <small class="muted">"Trainees read the lesson once their career is over."</small>
        </div>
      </div>
    </div>
    <footer>
      <button type="button" on.click={router.push("/studio/{script.id}")}>"Cancel"</button>
      <button class="primary">"Save the offer"</button>
    </footer>
  </form>
}

// Saves an offer as it already is. It's still sent so that the server can refuse it, if the offer
// has just been changed or its series opened. The mentor would otherwise leave believing that what
// they see is what's saved. It's sent without `form`, which would stop to point out another tab's
// earlier change, though there's no edit left to weigh against it.
fn confirm_unedited(series_id: Text, saved: Entry) {
  _ = await Server.scripting.update(series_id, saved.id, Edit.of(saved.scripted, saved.scripted))
}

data SplitNeeds<T> { shown: List<T>, aside: List<T> }

// Takes the needs that are in the draft and those that were aside, and splits them afresh by
// whether the offer asks for them.
fn split_needs<T: Equal + Copy + Owned>(drafted: [T], aside: [T], asked: [T]) -> SplitNeeds<T> {
  wanted = drafted + aside.filter(need => not drafted.has(need))
  SplitNeeds {
    shown: wanted.filter(need => asked.has(need)),
    aside: wanted.filter(need => not asked.has(need)),
  }
}

view PublicFields(edit offer: Draft<Offer>, pictures: [Picture]) {
  <div class="pair">
    <Field label="Client" value={edit @offer.client} required autofocus/>
    <Field label="Fee in dollars" inputmode="numeric" value={edit @offer.fee} required/>
  </div>
  <div><label>"Their pitch" <textarea rows="3" value={edit @offer.pitch}></textarea></label></div>
  <div class="pair">
    <label>
      "Picture"
      <select value={edit @offer.license.picture_id}>
        for picture in pictures { <option value={picture.id}>{picture.art.title}</option> }
      </select>
    </label>
    <label>
      "Counters they'll hear"
      <select value={edit @offer.patience}>
        for count in 1..=3 { <option value="{count}">"{count}"</option> }
      </select>
    </label>
  </div>
  <ScopeFields scope={edit @offer.license.scope}/>
  <label>
    <input type="checkbox" role="switch" checked={edit @offer.license.is_exclusive}/>"Exclusive"
  </label>
}

view ScopeFields(edit scope: Draft<Scope>) {
  <Toggles legend="Regions" choices={Region.all}>
    view box(region) {
      <input type="checkbox" value={region.name} checked={edit @scope.regions}/>{region.label}
    }
  </Toggles>
  <Toggles legend="Uses" choices={Use.all}>
    view box(use) {
      <input type="checkbox" value={use.name} checked={edit @scope.uses}/>{use.label}
    }
  </Toggles>
  <div class="pair">
    <YearSelect label="First year" year={edit @scope.period.first}/>
    <YearSelect label="Last year" year={edit @scope.period.last}/>
  </div>
}

view NeedsFields(edit needs: Draft<Needs>, asked: Draft<Scope>) {
  <div class="pair">
    <YearSelect label="Fewest years" year={edit @needs.min_years}/>
    <YearSelect label="Must start by year" year={edit @needs.latest_start}/>
  </div>
  <Toggles
    legend="Regions they must have"
    choices={Region.all.filter(region => asked.regions.any(it => it.value() == region))}
    if_empty="Choose the offer's regions first."
  >
    view box(region) {
      label = "Must have {region.label}"
      <input type="checkbox" aria-label={label} value={region.name} checked={edit @needs.regions}/>
      {region.label}
    }
  </Toggles>
  <Toggles
    legend="Uses they must have"
    choices={Use.all.filter(use => asked.uses.any(it => it.value() == use))}
    if_empty="Choose the offer's uses first."
  >
    view box(use) {
      label = "Must have {use.label}"
      <input type="checkbox" aria-label={label} value={use.name} checked={edit @needs.uses}/>
      {use.label}
    }
  </Toggles>
}

view YearSelect(label: Str, edit year: Draft<Year>) {
  <div>
    <label>
      {label}
      <select value={edit @year}>
        for number in 1..=final_year { <option value="{number}">"{number}"</option> }
      </select>
    </label>
  </div>
}
