// The six numbers that shape a curve, as one list, for code that moves them about.
import ./curve { Cause, Curve }
import ./digits { to_three_digits }

pub table Setting | cause: Cause | low: F64 | high: F64 {
  weak_percent    | :early       | 1e-6     | 90.0
  early_life      | :early       | 0.001    | 1e10
  early_shape     | :early       | 0.2      | 0.95
  random_rate     | :random      | 1e-6     | 1e9
  wear_life       | :wear_out    | 0.001    | 1e10
  wear_shape      | :wear_out    | 1.1      | 30.0
}

pub fn get(curve: Curve, setting: Setting) -> F64 {
  match setting {
    :weak_percent => curve.early.percent
    :early_life => curve.early.life
    :early_shape => curve.early.shape
    :random_rate => curve.random.per_million_hours
    :wear_life => curve.wear_out.life
    :wear_shape => curve.wear_out.shape
  }
}

// A search or a drag may overshoot, so a value that's out of range stops at the nearer limit.
pub fn set(edit curve: Curve, setting: Setting, wanted: F64) {
  claim curve.has_causes_of(old curve)

  if wanted.is_nan() { return }
  value = wanted.clamp(setting.low, setting.high)
  match setting {
    :weak_percent => curve.early.percent = value
    :early_life => curve.early.life = value
    :early_shape => curve.early.shape = value
    :random_rate => curve.random.per_million_hours = value
    :wear_life => curve.wear_out.life = value
    :wear_shape => curve.wear_out.shape = value
  }
}

// Keeps three digits, so that the number in a field is short and is just the one in use.
pub fn set_rounded(edit curve: Curve, setting: Setting, wanted: F64) {
  claim curve.has_causes_of(old curve)

  set(edit curve, setting, to_three_digits(wanted.clamp(setting.low, setting.high)))
}

test "any number leaves a setting in its range, and the others alone" (
  before: Curve,
  setting: Setting,
  wanted: F64,
) {
  var curve = before
  set_rounded(edit curve, setting, wanted)
  expect setting.low <= get(curve, setting) <= setting.high
  expect Setting.all.all(other => other == setting or get(curve, other) == get(before, other))
}

test "rounding keeps three digits" (before: Curve) {
  (wanted, rounded) = each((123_456.0, 123_000.0), (0.012349, 0.0123), (999.7, 1000.0))
  var curve = before
  set_rounded(edit curve, :wear_life, wanted)
  expect curve.wear_out.life == rounded
}
