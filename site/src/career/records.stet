// A career so far: what became of each offer, and the rights that are left.
import icons { Icon }
import widgets/tabs
import /share/ledger
import /share/story { Story }
import /share/wording
import ../art { Art }
import ../terms { ExclusivityBadge }
import ./letter { Blockers }
import ./rights_map { RightsMap }

table Record | label: Str {
  history    | "History"
  blocked    | "Blocked offers"
  rights     | "Rights"
}

pub view Records(story: Story) {
  var shown = Record.history

  <tabs.Tabs
    id="records"
    aria-label="Records"
    items={Record.all}
    selected={@shown}
    on.select={@shown = value}
  >
    view label(record) { {record.label} }
  </tabs.Tabs>
  <tabs.Panel id="records">
    match @shown {
      :history => <History
        story={story}
        turns={ledger.settled_turns(story)}
        empty="No offer has been answered yet."
      />
      :blocked => <History
        story={story}
        turns={ledger.blocked_turns(story)}
        empty="No offer has been lost to an earlier contract."
      />
      :rights => <div class="maps">
        for picture in story.pictures { <RightsMap story={story} picture_id={picture.id}/> }
      </div>
    }
  </tabs.Panel>
}

view History(story: Story, turns: [Size], empty: Str) {
  if turns.is_empty() { <p class="empty">{empty}</p> }
  <ol class="history">
    for turn in turns { <Episode story={story} turn={turn}/> }
  </ol>
}

view Episode(story: Story, turn: Size) {
  offer = story.offers[turn]
  verdict = ledger.verdict(story, turn)

  <li class="episode verdict-{verdict.name}">
    <Art art={story.art_for(offer)}/>
    <div class="row">
      <h3>"{turn + 1}. {offer.client}"</h3>
      <ExclusivityBadge is_exclusive={offer.license.is_exclusive}/>
    </div>
    <div class="result">
      match story.career.turns[turn].contract() {
        some(contract) => <span class="fee">{wording.dollars(contract.fee)}</span>
        none => <s class="fee muted">{wording.dollars(offer.fee)}</s>
      }
      <span class="verdict">{verdict.label}</span>
    </div>
    <div class="account"><Account story={story} turn={turn}/></div>
  </li>
}

view Account(story: Story, turn: Size) {
  (offer, settled) = (story.offers[turn], story.career.turns[turn])

  <p class="muted">
    "Asked for “{story.art_for(offer).title}” for {wording.scope(offer.license.scope)}."
  </p>
  <Blockers story={story} blockers={ledger.blockers_of(story, turn)}/>
  for i, scope in settled.turned_down key i { <p>"Said no to {wording.scope(scope)}."</p> }
  if settled.contract() is some(contract) and contract.license != offer.license {
    <p>"Agreed to {wording.scope(contract.license.scope)}."</p>
  }

  lost = ledger.lost_to(story, turn).map(it => "{it.client} ({wording.dollars(it.fee)})")

  if not lost.is_empty() {
    <p class="danger cost">"This contract went on to block {wording.listed(lost)}."</p>
  }
  if story.lessons.get(turn) is some(lesson) and not lesson.is_blank() {
    <p class="lesson"><Icon name={icons.lightbulb}/>{lesson}</p>
  }
}
