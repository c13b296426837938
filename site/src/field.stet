// A labeled number with its unit. An entry that's refused is explained, and the old number returns.
import widgets/toasts
import ./figures
import ./rules/thousands { without_thousands_commas }

// `reason` is a sentence that explains a limit which comes from another field.
pub data Limits { low: F64, high: F64, is_whole: Bool = false, reason: Text = "" }

pub const acceleration_limits = Limits { low: 1.0, high: 1e4 }

pub view NumberField(label: Str, unit: Str, tip: Str, number: F64, limits: Limits, on.enter: F64) {
  fn enter(text: Str) {
    if limits.read(text) is some(entered) { return on.enter(entered) }
    toasts.show("{label}: enter {limits.describe()}. {limits.reason}".trim(), kind: :warning)
  }

  <Labeled label={label} unit={unit} tip={tip}>
    <input
      inputmode="decimal"
      autocomplete="off"
      data-tip={tip}
      value={figures.exact(number)}
      on.change={enter(value)}
    />
  </Labeled>
}

// A number in a form. It stays as it's typed, so that the form can't be sent with an older one.
pub view DraftField(label: Str, unit: Str, edit text: Text) {
  <Labeled label={label} unit={unit}><input autocomplete="off" value={edit @text}/></Labeled>
}

view Labeled(label: Str, unit: Str, tip: Str? = none, children: view()) {
  <label class="number-field" data-tip={tip}>
    <span>{label}</span>
    <span class="input">
      children()
      if not unit.is_empty() { <span aria-hidden="true">{unit}</span> }
    </span>
  </label>
}

pub fn read_number(text: Str) -> F64? {
  without_thousands_commas(text.trim().replace("−", "-")).to_float()
}

pub fn Limits.read(self, text: Str) -> F64? {
  number = try read_number(text)
  if @low <= number <= @high and (not @is_whole or number == number.round()) {
    number
  } else {
    none
  }
}

pub fn Limits.describe(self) -> Text {
  "a {if @is_whole { "whole " } else { "" }}number from {figures.exact(@low)} to {figures.exact(@high)}"
}

test "what a field accepts" {
  limits = Limits { low: 1.0, high: 5000.0, is_whole: true }
  expect ["1", " 5,000 ", "2e3"].map(text => limits.read(text)) == [1.0, 5000.0, 2000.0]
  expect ["0", "5001", "2.5", "1,5", "", "nan", "soon"].all(text => limits.read(text) is none)
}
