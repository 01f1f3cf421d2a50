// The top of a career: its heading, its totals, and a mark for each offer.
import /share/ledger
import /share/story { Story }
import /share/wording { dollars }
import ../marks { Marks }

pub view Scoreboard(story: Story, children: view()) {
  live blocked_fees = ledger.blocked_fees(story)

  <div class="scoreboard">
    <hgroup>children()</hgroup>
    <dl class="totals">
      <div><dt>"Income"</dt><dd>{dollars(story.career.income())}</dd></div>
      <div>
        <dt>"Rights still held"</dt><dd>"{ledger.percent_held(story.career, story.pictures)}%"</dd>
      </div>
      <div>
        <dt>"Fees blocked"</dt><dd class.danger={@blocked_fees > 0}>{dollars(@blocked_fees)}</dd>
      </div>
    </dl>
    <Marks verdicts={ledger.verdicts(story)} offer_count={story.offer_count}/>
  </div>
}
