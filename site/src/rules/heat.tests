import random
import ./reading { read_records }
import ./reading/faults { Fault }
import ./records { Record, in_hours }

// Each number is kept as a whole number of its last digit, so the products here are exact.
fn written(digits: Int, places: Int) -> Text {
  "{digits / 10.pow(places)}.{(digits % 10.pow(places)).zero_pad(places)}"
}

// Factors such as 2.5 often give half a thousandth, and some of the ages end up too short or long.
test "a hot test gives just the records that its hours give if they're multiplied by hand" (
  seed: u32,
) {
  var rng = random.new(seed)
  tenths = [15, 25, 776, 10 + rng.below(99_991)][rng.below(4)]
  for _ in 0..50 {
    places = 1 + rng.below(5)
    (first, gap) = (rng.below(10.pow(rng.below(10))), rng.below(10.pow(rng.below(10))))
    (from, to) = (written(first, places), written(first + gap, places))
    by_hand = (written(first * tenths, places + 1), written((first + gap) * tenths, places + 1))
    for (hot, used) in [
      ("{to} S 3", "{by_hand.1} S 3"),
      ("{from}-{to} F", "{by_hand.0}-{by_hand.1} F"),
    ] {
      expect read_records(hot, acceleration: F64(tenths) / 10.0).records
        == read_records(used).records
    }
  }
}

test "a factor of 1 changes no number" (hours: F64) {
  expect hours.is_nan() or hours_of_use(hours, 1.0) == hours
}

test "an age is rounded after it's multiplied, however many digits it has" {
  for (text, acceleration, age) in [
    ("10.001 F", 77.6, 776.078),
    ("0.0004 F", 25.0, 0.01),
    ("10.0004 F", 25.0, 250.01),
    ("333.3333333333333 F", 3.333333333333333, 1111.111),
  ] {
    expect read_records(text, acceleration: acceleration).records.map(it => in_hours(it.age))
      == [age]
  }
}

test "a line is refused if the factor takes it past 100,000,000 hours" {
  expect read_records("5000000 S", acceleration: 20.0).records
    == [Record { age: 100_000_000, ending: :survived }]
  problems = read_records("5000000 S\n9 F\n0-4000000.001 F", acceleration: 25.0).problems
  expect problems.map(it => (it.line, it.fault))
    == [(1, Fault.heated_too_far), (3, :heated_too_far)]
}

fn factor(use_celsius: F64, hot_celsius: F64, activation_energy: F64) -> F64 {
  Aging { use_celsius, activation_energy }.acceleration_at(hot_celsius)
}

// Unrounded, as worked out in Python, the last three are 1,041.7, 10,003.7 and 0.99992.
test "temperatures give a factor of three digits, which is judged as if it were typed" {
  expect factor(55.0, 105.0, 0.7) == 26.4 and factor(55.0, 125.0, 0.7) == 77.6
  expect factor(55.0, 55.0, 0.7) == 1.0 and factor(55.0, 55.0, 1e308) == 1.0
  expect factor(-40.0, 85.0, 0.4) == 1040.0
  expect factor(55.0, 125.0, 1.48145) == 10_000.0 and factor(55.0, 54.999, 0.7) == 1.0
}

test "temperatures that can't be, or that give a factor outside the limits, are refused" {
  expect factor(55.0, 40.0, 0.7) fails Refusal.too_slow
  expect factor(55.0, -273.0, 0.7) fails Refusal.too_slow
  expect factor(25.0, 200.0, 1.1) fails Refusal.too_fast
  expect factor(-273.0, 200.0, 1.1) fails Refusal.too_fast
  expect factor(55.0, 105.0, 0.0) fails Refusal.no_energy
  expect factor(105.0, 55.0, -0.7) fails Refusal.no_energy
  expect factor(-274.0, 105.0, 0.7) fails Refusal.too_cold
  expect factor(-273.15, -273.15, 0.7) fails Refusal.too_cold
  expect factor(55.0, -1e9, 0.1) fails Refusal.too_cold
}
