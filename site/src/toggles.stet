// A group of checkboxes that look like pills, for choosing regions or uses.

// `box` draws a choice's checkbox and its name. That's left to the caller, since a checkbox is tied
// to a draft of one known type. `if_empty` is shown when there's nothing to choose.
pub view Toggles<T: Key + Copy + Owned>(
  legend: Str,
  choices: [T],
  box: view(T),
  if_empty: Str? = none,
) {
  <fieldset>
    <legend>{legend}</legend>
    <div class="toggles">
      if choices.is_empty() and if_empty is some(hint) { <small class="muted">{hint}</small> }
      for choice in choices key choice { <label class="toggle">box(choice)</label> }
    </div>
  </fieldset>
}
