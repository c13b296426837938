// Heat ages a part faster than normal use does, by one factor.
import ./burn_in { Acceleration }

// The hours of normal use that some hot hours count as. The two numbers' digits are multiplied, as
// they would be by hand, since a float's product could round a half thousandth the other way.
pub fn hours_of_use(hot_hours: F64, acceleration: Acceleration) -> F64 {
  by_hand(hot_hours, acceleration) else hot_hours * acceleration
}

// This is none if there are too many digits.
fn by_hand(a: F64, b: F64) -> F64? {
  ((a_digits, a_exponent), (b_digits, b_exponent)) =
    (try a.decimal_digits(), try b.decimal_digits())
  F64.from_decimal(try a_digits.checked_mul(b_digits), a_exponent + b_exponent)
}
