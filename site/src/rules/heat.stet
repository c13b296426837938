// Heat ages a part faster than normal use does, by one factor.
import json { Json }
import ./digits { to_three_digits }

const absolute_zero = -273.15

// Boltzmann's constant, in eV per kelvin.
const boltzmann = 0.00008617333

// A hot hour ages a part as much as this many hours of normal use.
pub type Acceleration = F64 where 1.0 <= it <= 10_000.0

// The facts about a part that are the same for the oven and for the test. The energy is in eV.
pub data Aging is Json { use_celsius: F64, activation_energy: F64 }

pub table Refusal | explanation: Str {
  too_cold        | "A temperature has to be above absolute zero, which is −273.15 °C."
  no_energy       | "The activation energy has to be more than 0."
  too_slow        | "That gives a factor under 1. The hot temperature can't be below the one in use."
  too_fast        | "That gives a factor over 10,000, which is more than the field takes."
}

// Arrhenius's law, to three digits.
pub fn Aging.acceleration_at(self, hot_celsius: F64) -> Acceleration {
  claim if succeeds {
    @use_celsius > -273.15 and hot_celsius > -273.15 and @activation_energy > 0.0
  }

  if not (@use_celsius > absolute_zero and hot_celsius > absolute_zero) { fail Refusal.too_cold }
  if not @activation_energy > 0.0 { fail Refusal.no_energy }

  gap = 1.0 / (@use_celsius - absolute_zero) - 1.0 / (hot_celsius - absolute_zero)
  factor = to_three_digits((@activation_energy * gap / boltzmann).exp())
  Acceleration.of(factor) else fail if factor < 1.0 { Refusal.too_slow } else { Refusal.too_fast }
}

// The hours of normal use that some hot hours count as. The two numbers' digits are multiplied, as
// they would be by hand, since a float's product could round a half thousandth the other way.
pub fn hours_of_use(hot_hours: F64, acceleration: Acceleration) -> F64 {
  by_hand(hot_hours, acceleration) else hot_hours * acceleration
}

// This is none if there are too many digits.
fn by_hand(a: F64, b: F64) -> F64? {
  ((a_digits, a_exponent), (b_digits, b_exponent)) =
    (try a.decimal_digits(), try b.decimal_digits())
  F64.from_decimal(try a_digits.checked_mul(b_digits), a_exponent + b_exponent)
}
