// The fields with which a trainee cuts an offer down.
import widgets/range_slider { Range, Slider }
import /share/rights { Period, Region, Scope, Use }
import /share/wording

// What's ticked so far, which may be too little to make a license.
pub data Choice { regions: List<Region>, uses: List<Use>, years: Range }

pub fn Choice.new(scope: Scope) -> Choice {
  Choice {
    regions: scope.regions,
    uses: scope.uses,
    years: Range { low: scope.period.first, high: scope.period.last },
  }
}

pub fn Choice.scope(self) -> Scope? {
  if @regions.is_empty() or @uses.is_empty() { return none }
  Scope { regions: @regions, uses: @uses, period: Period { first: @years.low, last: @years.high } }
}

pub view CounterFields(asked: Scope, edit choice: Choice) {
  <fieldset>
    <legend>"Regions you'll give"</legend>
    <div class="toggles">
      for region in Region.all if asked.regions.has(region) {
        <label class="toggle">
          <input
            type="checkbox"
            checked={@choice.regions.has(region)}
            on.change={tick(edit @choice.regions, region, checked)}
          />
          {region.label}
        </label>
      }
    </div>
  </fieldset>
  <fieldset>
    <legend>"Uses you'll give"</legend>
    <div class="toggles">
      for use in Use.all if asked.uses.has(use) {
        <label class="toggle">
          <input
            type="checkbox"
            checked={@choice.uses.has(use)}
            on.change={tick(edit @choice.uses, use, checked)}
          />
          {use.label}
        </label>
      }
    </div>
  </fieldset>
  <fieldset>
    <legend>
      "For {wording.years(Period { first: @choice.years.low, last: @choice.years.high })}"
    </legend>
    if asked.period.length() > 1 {
      <Slider
        aria-label="Years you'll give"
        low_label="First year"
        high_label="Last year"
        min={asked.period.first}
        max={asked.period.last}
        value={edit @choice.years}
      />
      <div class="scale muted" aria-hidden="true">
        for year in asked.period.first..=asked.period.last { <span>"{year}"</span> }
      </div>
    }
  </fieldset>
}

fn tick<T: Equal + Copy + Owned>(edit chosen: List<T>, item: T, is_ticked: Bool) {
  chosen.retain(other => other != item)
  if is_ticked { chosen.push(item) }
}
