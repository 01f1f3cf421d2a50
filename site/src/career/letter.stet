// An offer as its client wrote it, and the contracts that stand in its way.
import icons { Icon }
import /share/career { Blocker }
import /share/offers { Offer }
import /share/rights { License }
import /share/story { Story }
import /share/wording
import ../art { Art }
import ../terms { ExclusivityBadge }

pub view Letter(story: Story, offer: Offer) {
  live art = story.art_for(offer)

  <div class="letterhead">
    <Art art={@art}/>
    <div>
      <small class="muted">
        "Offer {story.progress().next_offer()} of {story.offer_count}, for “{@art.title}”"
      </small>
      <h2>{offer.client}</h2>
      <div class="row">
        <span class="fee">{wording.dollars(offer.fee)}</span>
        <ExclusivityBadge is_exclusive={offer.license.is_exclusive}/>
      </div>
    </div>
  </div>
  if not offer.pitch.is_blank() { <p class="pitch">{offer.pitch}</p> }
}

pub view Terms(license: License) {
  <dl class="terms">
    <dt>"Regions"</dt><dd>{wording.regions(license.scope.regions)}</dd>
    <dt>"Uses"</dt><dd>{wording.uses(license.scope.uses)}</dd>
    <dt>"Period"</dt><dd>{wording.years(license.scope.period)}</dd>
    <dt>"Others"</dt>
    <dd>
      if license.is_exclusive {
        "Nobody else may use the picture that way"
      } else {
        "May share these rights, but can't have them exclusively"
      }
    </dd>
  </dl>
}

pub view Blockers(story: Story, blockers: [Blocker]) {
  if blockers.is_empty() { return }
  <ul class="blockers" aria-label="Contracts in the way">
    for blocker in blockers {
      <li><Icon name={icons.ban}/><span>{story.describe(blocker)}</span></li>
    }
  </ul>
}
