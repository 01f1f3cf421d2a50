// A series' offers in order, with their hidden needs, and which of them can block which.
import calls
import icons { Icon }
import extra/sortable { Sortable }
import widgets/dialog
import /share/ordering
import /share/pictures { art_of }
import /share/wording
import /src/scripting
import /src/studio { Entry, Script }
import /share/offers { max_offers }
import ../art { Art }
import ../terms { ExclusivityBadge }

pub view OfferList(script: Script) {
  <section>
    <header>
      <h2>"Offers"</h2>
      if script.status is :draft
          and not script.pictures.is_empty()
          and script.entries.size < max_offers {
        <a class="button" href="/studio/{script.id}/offers/new">
          <Icon name={icons.plus}/>"Write an offer"
        </a>
      }
    </header>
    if script.entries.is_empty() {
      <p class="empty">"No offers yet. A good series tempts early, and pays late."</p>
    } else if script.status is :draft {
      <SortableOffers script={script}/>
    } else {
      <ol class="list">
        for entry in script.entries { <li><OfferRow script={script} entry={entry}/></li> }
      </ol>
    }
  </section>
}

view SortableOffers(script: Script) {
  // A dragged offer stays where it was dropped while the move is being saved.
  live entries = {
    var ids = script.entries.map(entry => entry.id)
    for call in Server.scripting.move.pending {
      ids = ordering.moved(ids, call.args.id, call.args.before) else ids
    }

    script.entries.sorted_by(entry => ids.find(entry.id) else 0)
  }

  <Sortable
    items={@entries}
    id={entry => entry.id}
    name={entry => entry.scripted.offer.client}
    label="Offers"
    by_handle_only
    on.move={Server.scripting.move(script.id, value.id, value.before)}
  >
    view row(entry) { <OfferRow script={script} entry={entry}/> }
  </Sortable>
}

view OfferRow(script: Script, entry: Entry) {
  live offer = entry.scripted.offer
  live art = art_of(script.pictures, @offer.license.picture_id)

  position = script.entries.find_where(it => it.id == entry.id) else return
  rivals = later_rivals(script.entries, position)

  <div class="offer-row">
    <Art art={@art}/>
    <div class="details">
      <div class="row">
        <h3>"{position + 1}. {@offer.client}"</h3>
        <ExclusivityBadge is_exclusive={@offer.license.is_exclusive}/>
      </div>
      <p class="asks">"“{@art.title}” for {wording.scope(@offer.license.scope)}"</p>
      <p class="needs"><Icon name={icons.eye_off}/>"Needs {wording.needs(entry.scripted.needs)}"</p>
      if not rivals.is_empty() {
        <p class="rivals">
          <Icon name={icons.ban}/>"Signed in full, it blocks {wording.listed(rivals)}"
        </p>
      }
    </div>
    <div class="side">
      <span class="fee">{wording.dollars(@offer.fee)}</span>
      if script.status is :draft { <OfferButtons series_id={script.id} entry={entry}/> }
    </div>
  </div>
}

// The later clients whose offers overlap this one.
fn later_rivals(entries: [Entry], position: Size) -> List<Text> {
  license = entries[position].scripted.offer.license
  entries[position + 1..]
    .filter(later => license.overlap(later.scripted.offer.license) is not none)
    .map(later => Text(later.scripted.offer.client))
}

view OfferButtons(series_id: Str, entry: Entry) {
  live client = entry.scripted.offer.client
  live decision = calls.deciding_on(entry)

  <div>
    <a
      class="button ghost icon small"
      href="/studio/{series_id}/offers/{entry.id}"
      aria-label="Edit {@client}"
    >
      <Icon name={icons.pencil}/>
    </a>
    <button
      class="ghost icon small"
      aria-label="Remove {@client}"
      on.click={
        if await dialog.confirm(
          "Remove the offer from {@client}?",
          accept: "Remove it",
          is_destructive: true,
        ) {
          await Server.scripting.remove(series_id, @decision.seen)
        }
      }
    >
      <Icon name={icons.trash}/>
    </button>
  </div>
}
