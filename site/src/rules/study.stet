// A study is all that a person has entered or chosen. Everything else is worked out from it.
import json { Json }
import ./burn_in { Factory }
import ./curve { Curve }
import ./heat { Acceleration, Aging }

// The records are kept as they were pasted, comments and all, so that they can be edited again.
// They're in the test's own hours, each of which counts as `test_acceleration` hours of normal use.
pub data Study is Json {
  title: Text,
  records: Text,
  test_acceleration: Acceleration = 1.0,
  curve: Curve,
  factory: Factory,
  burn_in_hours: Size,

  // What was last used to work out a factor from temperatures.
  aging: Aging? = none,
}
