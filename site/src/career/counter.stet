// The fields with which a trainee cuts an offer down.
import widgets/range_slider { Range, Slider }
import /share/rights { Period, Region, Scope, Use }
import /share/wording
import ../toggles { Toggles }

// What's ticked so far, which may be too little to make a license.
pub data Choice { regions: List<Region>, uses: List<Use>, years: Range }

pub fn Choice.new(scope: Scope) -> Choice {
  Choice {
    regions: scope.regions,
    uses: scope.uses,
    years: Range { low: scope.period.first, high: scope.period.last },
  }
}

pub fn Choice.scope(self) -> Scope? {
  if @regions.is_empty() or @uses.is_empty() { return none }
  Scope { regions: @regions, uses: @uses, period: Period { first: @years.low, last: @years.high } }
}

pub view CounterFields(asked: Scope, edit choice: Choice) {
  <Toggles legend="Regions you'll give" choices={Region.all.filter(it => asked.regions.has(it))}>
    view box(region) {
      <TermBox term={region} label={region.label} chosen={edit @choice.regions}/>
    }
  </Toggles>
  <Toggles legend="Uses you'll give" choices={Use.all.filter(it => asked.uses.has(it))}>
    view box(use) {
      <TermBox term={use} label={use.label} chosen={edit @choice.uses}/>
    }
  </Toggles>
  <fieldset>
    <legend>
      "For {wording.years(Period { first: @choice.years.low, last: @choice.years.high })}"
    </legend>
    if asked.period.length() > 1 {
      <Slider
        aria-label="Years you'll give"
        low_label="First year"
        high_label="Last year"
        min={asked.period.first}
        max={asked.period.last}
        value={edit @choice.years}
      />
      <div class="scale muted" aria-hidden="true">
        for year in asked.period.first..=asked.period.last { <span>"{year}"</span> }
      </div>
    }
  </fieldset>
}

view TermBox<T: Equal + Copy + Owned>(term: T, label: Str, edit chosen: List<T>) {
  <input
    type="checkbox"
    checked={@chosen.has(term)}
    on.change={
      @chosen.retain(other => other != term)
      if checked { @chosen.push(term) }
    }
  />
  {label}
}
