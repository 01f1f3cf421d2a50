// The offer that's on the table, and the ways to answer it.
import icons { Icon }
import widgets/dialog
import /share/career { Move, Place }
import /share/ledger
import /share/offers { Offer }
import /share/story { Story }
import /share/wording
import ./letter { Blockers, Letter, Terms }

// A move, and where the career stood on the screen that it was made from.
pub data Answer { place: Place, move: Move }

pub view Desk(story: Story, on.answer: Answer) {
  <div id="news" class="news" role="status" tabindex="-1"><LastOutcome story={story}/></div>
  if story.on_the_table() is some(offer) {
    <Negotiation
      key={story.career.turns.size}
      story={story}
      offer={offer}
      on.answer={
        await on.answer(value)
        Window.focus("news")
      }
    />
  }
}

view LastOutcome(story: Story) {
  last = story.career.turns.last() else return
  client = story.offers[story.career.turns.size - 1].client

  match last.outcome {
    :signed(contract) => <p class="alert success">
      "You signed with {client} for {wording.dollars(contract.fee)}."
    </p>
    :declined => <p class="alert">"You turned down {client}."</p>
    :walked_away => <p class="alert warning">"{client} needed more than that, and walked away."</p>
  }
}

view Negotiation(story: Story, offer: Offer, on.answer: Answer) {
  live blockers = ledger.blockers_of(story, story.career.turns.size)

  // Every answer is final, so each is confirmed.
  action answer(move: Move) {
    skip if running

    place = story.career.place()
    (title, detail, button) = question(offer, move)
    if await dialog.confirm(title, detail, accept: button, decline: "Not yet") {
      await on.answer(Answer { place, move })
    }
  }

  <div class="desk">
    <article class="card stack">
      <Letter story={story} offer={offer}/>
      <Terms license={offer.license}/>
      <Blockers story={story} blockers={@blockers}/>
      <div class="row">
        <button class="primary" disabled={not @blockers.is_empty()} on.click={answer(:accept)}>
          <Icon name={icons.signature}/>"Accept"
        </button>
        <button class="ghost end" on.click={answer(:decline)}>"Decline"</button>
      </div>
    </article>
  </div>
}

// Returns a title, the details, and the label of the button that goes ahead.
fn question(offer: Offer, move: Move) -> (Text, Text, Text) {
  if move is :decline {
    return ("Turn down {offer.client}?", "They won't ask again.", "Turn it down")
  }

  (
    "Sign with {offer.client} for {wording.dollars(offer.fee)}?",
    "They get {wording.scope(offer.license.scope)}. A signed deal can't be undone.",
    "Sign the deal",
  )
}
