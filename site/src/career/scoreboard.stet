// The top of a career: its heading, its totals, and a mark for each offer.
import /share/ledger
import /share/story { Story }
import /share/wording { dollars }

pub view Scoreboard(story: Story, children: view()) {
  live blocked_fees = ledger.blocked_fees(story)

  <div class="scoreboard">
    <hgroup>children()</hgroup>
    <dl class="totals">
      <div><dt>"Income"</dt><dd>{dollars(story.career.income())}</dd></div>
      <div>
        <dt>"Rights still held"</dt><dd>"{ledger.percent_held(story.career, story.pictures)}%"</dd>
      </div>
      <div>
        <dt>"Fees blocked"</dt><dd class.danger={@blocked_fees > 0}>{dollars(@blocked_fees)}</dd>
      </div>
    </dl>
    <Progress story={story}/>
  </div>
}

view Progress(story: Story) {
  live settled = story.career.turns.size

  <div class="marks" role="img" aria-label="{@settled} of {story.offer_count} offers settled">
    for turn in 0..story.offer_count {
      if turn < @settled {
        verdict = ledger.verdict(story, turn)
        <span
          class="verdict-{verdict.name}"
          data-tip="{story.offers[turn].client}: {verdict.label}"
        ></span>
      } else {
        <span class.current={turn == @settled}></span>
      }
    }
  </div>
}
