// Rounds a number that the page works out and puts in a field.

// A number that isn't above zero, or isn't finite, stays as it is.
pub fn to_three_digits(value: F64) -> F64 {
  exponent = value.log10().floor().to_int() else return value
  digits = (value / 10.0.powi(exponent - 2)).round().to_int() else return value
  F64.from_decimal(digits, exponent - 2)
}
