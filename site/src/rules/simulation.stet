// Makes up the records of a life test, for parts that follow a known curve.
import random
import ./curve { Curve }
import ./heat { Acceleration }

// Some parts that were put on test together, and taken off after `hours`.
pub data Rack { parts: Size, hours: Int }

// The same seed always gives the same records.
pub fn simulate_test(curve: Curve, racks: [Rack], seed: Int) -> Text {
  var rng = random.new(seed), lines = List<(F64, Text)>()
  for rack in racks {
    end = F64(rack.hours)
    var survivors = 0
    for _ in 0..rack.parts {
      // A part fails when its hazard reaches an amount that's exponentially distributed.
      endurance = -(1.0 - rng.float()).ln()
      if endurance >= curve.hazard(end) {
        survivors += 1
        continue
      }

      age = age_at_hazard(curve, endurance, end)
      lines.push((age, "{age_text(age)} F"))
    }

    if survivors > 0 { lines.push((end, "{rack.hours} S {survivors}")) }
  }

  lines.sort_by(line => line.0)
  lines.map(line => line.1).join("\n")
}

// Some parts that were aged `acceleration` times faster, and only checked at these readouts.
pub data HotTest { parts: Size, readouts: List<Int>, acceleration: Acceleration }

// The records are in the test's own hours.
pub fn simulate_readouts(curve: Curve, hot: HotTest, seed: Int) -> Text {
  var rng = random.new(seed), lines = List<Text>(), working: Int = hot.parts, before = 0
  for readout in hot.readouts {
    chance = curve.failing(F64(before) * hot.acceleration, F64(readout) * hot.acceleration)
    failed = List.filled_by(working, _ => rng.float()).count(draw => draw < chance)
    if failed > 0 { lines.push("{before}-{readout} F {failed}") }
    (working, before) = (working - failed, readout)
  }

  if working > 0 { lines.push("{before} S {working}") }
  lines.join("\n")
}

fn age_at_hazard(curve: Curve, hazard: F64, latest: F64) -> F64 {
  var low = 0.0, high = latest
  for _ in 0..40 {
    middle = (low + high) / 2.0
    if curve.hazard(middle) < hazard { low = middle } else { high = middle }
  }

  high
}

// A test rig notices a failure at its next check, which is each tenth of an hour at first.
fn age_text(age: F64) -> Text {
  if age < 100.0 { ((age * 10.0).ceil() / 10.0).to_fixed(1) } else { age.ceil().to_fixed(0) }
}
