// How numbers are written on the page.

// Three digits, or all the whole ones if there are more.
pub fn amount(value: F64) -> Text {
  if value >= 99.95 { return whole(value) }
  if value < 1e-9 { return "0" }
  value.round_to(2 - value.log10().floor().to_int_clamped()).without_exponent()
}

pub fn count(value: F64) -> Int { value.round().to_int_clamped() }

pub fn whole(value: F64) -> Text { count(value).with_commas() }

// Every digit, for a field.
pub fn exact(value: F64) -> Text {
  if value == value.round() { whole(value) } else { value.without_exponent() }
}

// For an axis, where there's little room.
pub fn compact(value: F64) -> Text {
  for (size, letter) in [(1e12, "T"), (1e9, "B"), (1e6, "M"), (1e3, "k")] {
    if value >= size * 0.9999 { return "{amount(value / size)}{letter}" }
  }

  amount(value)
}

// A share that's nearly everything gets more digits, so that a few failures don't vanish.
pub fn percent(share: F64) -> Text {
  if 0.0 < share < 1e-5 { return "<0.001%" }
  if 0.99 < share < 1.0 {
    places = 1 - (100.0 - share * 100.0).log10().floor().to_int_clamped(-7, 0)
    return "{(share * 100.0).round_to(places).without_exponent()}%"
  }

  "{amount(share * 100.0)}%"
}

pub fn hours(age: F64) -> Text { "{amount(age)} h" }

pub fn dollars(sum: Int) -> Text { "${sum.with_commas()}" }

expect [0.0, 0.012345, 2.5, 99.96, 1234.5].map(amount) == ["0", "0.0123", "2.5", "100", "1,235"]
expect [0.5, 999.0, 2500.0, 1e6].map(compact) == ["0.5", "999", "2.5k", "1M"]

expect [0.0, 0.0567, 0.99234, 0.999987, 1.0].map(percent)
  == ["0%", "5.67%", "99.23%", "99.9987%", "100%"]

expect percent(1e-7) == "<0.001%"
