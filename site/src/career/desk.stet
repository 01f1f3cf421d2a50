// The offer that's on the table, and the ways to answer it.
import icons { Icon }
import widgets/dialog
import /share/career { blockers, Move }
import /share/ledger
import /share/offers { Offer }
import /share/rights { Scope }
import /share/story { Story }
import /share/wording
import ./counter { Choice, CounterFields }
import ./letter { Blockers, Letter, Terms }
import ./rights_map { CompactMap, RightsMap }

pub view Desk(story: Story, on.answer: Move) {
  <div id="news" class="news" role="status" tabindex="-1"><LastOutcome story={story}/></div>
  if story.progress().is_waiting() {
    <p class="empty" role="status">{wording.waiting(story.progress().next_offer())}</p>
  }
  if story.on_the_table() is some(offer) {
    <Negotiation
      key={story.career.turns.size}
      story={story}
      offer={offer}
      on.answer={
        await on.answer(value)
        Window.focus("news")
      }
    />
  }
}

view LastOutcome(story: Story) {
  if story.on_the_table() is some(offer) and not story.career.turned_down.is_empty() {
    for i, scope in story.career.turned_down key i {
      <p class="alert warning">
        "{offer.client} said no to {wording.scope(scope)}. Their offer still stands."
      </p>
    }
    return
  }

  last = story.career.turns.last() else return
  turn = story.career.turns.size - 1
  client = story.offers[turn].client

  match last.outcome {
    :signed(contract) => <p class="alert success">
      "You signed with {client} for {wording.dollars(contract.fee)}."
    </p>
    :declined if ledger.verdict(story, turn) is :blocked => <p class="alert">
      "You lost the offer from {client} to an earlier contract."
    </p>
    :declined => <p class="alert">"You turned down {client}."</p>
    :walked_away => <p class="alert warning">"{client} needed more than that, and walked away."</p>
  }
}

view Negotiation(story: Story, offer: Offer, on.answer: Move) {
  var is_countering = false
  var choice = Choice(offer.license.scope)
  live terms = if @is_countering { @choice.scope() } else { some(offer.license.scope) }
  live proposed = @terms.map(scope => offer.contract_for(scope).license)
  live in_the_way = @proposed.map(license => blockers(story.career.turns, license)) else []

  // Every answer is final, so each is confirmed.
  action answer(move: Move) {
    skip if running

    Question { title, detail, button } = question(offer, move)
    if await dialog.confirm(title, detail, accept: button, decline: "Not yet") {
      await on.answer(move)
    }
  }

  <div class="desk">
    <div class="card stack" tabindex="-1">
      <Letter story={story} offer={offer}/>
      if @is_countering {
        <div id="cutting" class="cutting">
          <div class="pinned">
            <CompactMap story={story} picture_id={offer.license.picture_id} proposed={@proposed}/>
          </div>
          <CounterFields asked={offer.license.scope} choice={edit @choice}/>
        </div>
      } else {
        <Terms license={offer.license}/>
      }
      <Blockers story={story} blockers={@in_the_way}/>
      <div class="row answers">
        <small class="muted patience">{patience_note(story, offer)}</small>
        if @is_countering {
          <CounterButton
            offer={offer}
            terms={@terms}
            is_blocked={not @in_the_way.is_empty()}
            on.send={answer(:counter(value))}
          />
          <button class="ghost end" on.click={@is_countering = false}>"Back to their terms"</button>
        } else {
          <button
            class.primary={@in_the_way.is_empty()}
            disabled={not @in_the_way.is_empty()}
            on.click={answer(:accept)}
          >
            <Icon name={icons.signature}/>"Accept"
          </button>
          <button
            class.primary={not @in_the_way.is_empty()}
            on.click={
              @is_countering = true
              Window.scroll_into_view("cutting")
            }
          >
            <Icon name={icons.scissors}/>"Counter"
          </button>
          <button class="ghost end" on.click={answer(:decline)}>"Decline"</button>
        }
      </div>
    </div>
    <RightsMap story={story} picture_id={offer.license.picture_id} proposed={@proposed}/>
  </div>
}

view CounterButton(offer: Offer, terms: Scope?, is_blocked: Bool, on.send: Scope) {
  match terms {
    none => <span class="muted">"Keep at least one region and one use."</span>
    some(scope) if not offer.is_narrowed_by(scope) => <span class="muted">
      "Leave out a region, a use or a year."
    </span>
    some(scope) => <button class="primary" disabled={is_blocked} on.click={on.send(scope)}>
      "Counter for {wording.dollars(offer.fee_for(scope))}"
    </button>
  }
}

fn patience_note(story: Story, offer: Offer) -> Text {
  left = offer.patience - story.career.turned_down.size
  if left == 1 {
    "You have one counter left. If it misses their needs, they walk away."
  } else {
    "You have {left} counters left. One that meets their needs is signed at once."
  }
}

data Question { title: Text, detail: Text, button: Text }

fn question(offer: Offer, move: Move) -> Question {
  match move {
    :accept => Question {
      title: "Sign with {offer.client} for {wording.dollars(offer.fee)}?",
      detail: "They get {wording.scope(offer.license.scope)}. A signed deal can't be undone.",
      button: "Sign the deal",
    }
    :counter(scope) => Question {
      title: "Counter for {wording.dollars(offer.fee_for(scope))}?",
      detail: "You offer {wording.scope(scope)}. If {offer.client} agrees, it's signed, and can't be undone.",
      button: "Send the counter",
    }
    :decline => Question {
      title: "Turn down {offer.client}?",
      detail: "They won't ask again.",
      button: "Turn it down",
    }
  }
}
