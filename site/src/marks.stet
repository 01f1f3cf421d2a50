// A row with a mark for each offer, in the color of its outcome.
import /share/ledger { Verdict }

pub view Marks(verdicts: [Verdict], offer_count: Int) {
  <div class="marks" role="img" aria-label="{verdicts.size} of {offer_count} offers settled">
    for turn in 0..offer_count {
      if verdicts.get(turn) is some(verdict) {
        <span class="verdict-{verdict.name}" data-tip="Offer {turn + 1}: {verdict.label}"></span>
      } else {
        <span class.current={turn == verdicts.size}></span>
      }
    }
  </div>
}
