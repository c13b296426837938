// Puts a label and a unit around an `<input>`. The input is written by the caller, since it takes
// its limits, and its message for a slip, from the type of its value.
pub view Field(label: Str, unit: Str = "", tip: Str? = none, children: view()) {
  <label class="number-field" data-tip={tip}>
    <span>{label}</span>
    <span class="input">
      children()
      if not unit.is_empty() { <span aria-hidden="true">{unit}</span> }
    </span>
  </label>
}
