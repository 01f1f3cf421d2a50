// A drawing of every right to one picture. Regions go down, uses go across, and each cell has a bar
// for each year.
import /share/holdings { Licensee }
import /share/ledger
import /share/pictures { art_of }
import /share/rights { final_year, License, Region, rights_per_picture, Use }
import /share/story { Story }
import ../art { Art }

// `proposed` is a license that's being considered, which is drawn over those that are signed.
pub view RightsMap(story: Story, picture_id: Str, proposed: License? = none) {
  live art = art_of(story.pictures, picture_id)

  <figure class="card stack">
    <figcaption>
      <Art art={@art}/>
      <div>
        <h3>"Rights to “{@art.title}”"</h3>
        <small class="muted held">
          "{ledger.rights_held(story.career, picture_id)} of {rights_per_picture} still held"
        </small>
      </div>
    </figcaption>
    <div class="map">
      <span class="corner"></span>
      for use in Use.all { <span class="use" aria-hidden="true">{use.label}</span> }
      for region in Region.all {
        <span class="region" aria-hidden="true">{region.label}</span>
        for use in Use.all {
          <Cell
            story={story}
            picture_id={picture_id}
            region={region}
            use={use}
            proposed={proposed}
          />
        }
      }
    </div>
    <Legend has_proposal={proposed is not none}/>
  </figure>
}

// Just the grid, small enough to share a phone's screen with a counter's fields. A screen reader
// has the full map instead.
pub view CompactMap(story: Story, picture_id: Str, proposed: License?) {
  <div class="compact-map" aria-hidden="true">
    <span></span>
    for use in Use.all { <span class="compact-use">{use.label}</span> }
    for region in Region.all {
      <span>{region.label}</span>
      for use in Use.all {
        <div class="strip">
          <Bars
            holders={holdings.licensees(story, picture_id, region, use)}
            picture_id={picture_id}
            region={region}
            use={use}
            proposed={proposed}
          />
        </div>
      }
    }
  </div>
}

view Cell(story: Story, picture_id: Str, region: Region, use: Use, proposed: License?) {
  live holders = holdings.licensees(story, picture_id, region, use)
  live summary = "{use.label} in {region.label}: {holdings.describe(@holders)}"

  <div class="cell" role="img" aria-label={@summary} data-tip={@summary}>
    <Bars holders={@holders} picture_id={picture_id} region={region} use={use} proposed={proposed}/>
  </div>
}

view Bars(holders: [Licensee], picture_id: Str, region: Region, use: Use, proposed: License?) {
  for year in 1..=final_year {
    holding = holdings.holding(holders, year)
    if proposed is some(license) and license.grants(picture_id, region, use, year) {
      <i class={if holding.allows(license) { "asked" } else { "overlap" }}></i>
    } else {
      <i class={holding.name}></i>
    }
  }
}

view Legend(has_proposal: Bool) {
  <div class="legend muted">
    <span><i class="free"></i>"Yours"</span>
    <span><i class="shared"></i>"Yours, but shared"</span>
    <span><i class="exclusive"></i>"Signed away"</span>
    if has_proposal {
      <span><i class="asked"></i>"This deal"</span>
      <span><i class="overlap"></i>"Overlap"</span>
    }
    <p>"Each bar is one year, from year 1 to year {final_year}."</p>
  </div>
}
