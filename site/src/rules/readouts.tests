// Writes the records of lots that were only checked at readouts, for several files' tests.
import random

// Failures with single ages are written at the readout that found them.
pub type Notation = ranges | single_ages

// The survivors are taken off `overrun` hours after the last readout.
pub data TestLot {
  parts: Int,
  readouts: List<F64>,
  notation: Notation = :ranges,
  overrun: F64 = 0.0,
}

// The lot's readout at the age `to`. The one before was at `from`, and left these parts `working`.
pub data Readout { index: Size, from: F64, to: F64, working: Int }

// `failures` says how many each readout finds. A lot that's never read has no lines.
pub fn TestLot.text(self, failures: fn(Readout) -> Int) -> Text {
  var lines = List<Text>(), working = @parts, from = 0.0
  for index, to in @readouts {
    failed = failures(Readout { index, from, to, working })
    start = if @notation == :ranges { "{from.to_fixed(3)}-" } else { "" }
    if failed > 0 { lines.push("{start}{to.to_fixed(3)} F {failed}") }
    (working, from) = (working - failed, to)
  }

  if working > 0 and from > 0.0 { lines.push("{(from + @overrun).to_fixed(3)} S {working}") }
  lines.join("\n")
}

// Each readout leaves the survivors to expect of the whole lot. `hazard_by` gives the hazard from
// age 0 up to it.
pub fn TestLot.typical_text(self, hazard_by: fn(Readout) -> F64) -> Text {
  @text(it => it.working - (F64(@parts) * (-hazard_by(it)).exp()).round().to_int_clamped())
}

// The failures to expect of the working parts, if they meet this hazard since the readout before.
pub fn Readout.expected(self, hazard: F64) -> Int {
  (F64(@working) * -(-hazard).expm1()).round().to_int_clamped()
}

// The same, but each part fails or lasts by chance.
pub fn Readout.drawn(self, hazard: F64, edit rng: random.Rng) -> Int {
  chance = -(-hazard).expm1()
  List.filled_by(@working, _ => rng.float()).count(it => it < chance)
}

// About half of the usual readouts, for a lot that may be taken off at any of them.
pub fn some_readouts(edit rng: random.Rng) -> List<F64> {
  var readouts = List<F64>()
  for age in [12.0, 24.0, 48.0, 96.0, 168.0, 250.0, 500.0, 750.0, 1000.0, 2000.0] {
    if rng.below(2) == 0 { continue }
    readouts.push(age)
    if rng.below(8) == 0 { break }
  }

  readouts
}

test "a lot has a line for each readout that found failures, and one for its survivors" {
  lot = TestLot { parts: 10, readouts: [24.0, 48.0, 168.0] }
  failed = [3, 0, 2]
  expect lot.text(it => failed[it.index]) == "0.000-24.000 F 3\n48.000-168.000 F 2\n168.000 S 5"
  expect TestLot { ..lot, notation: :single_ages, overrun: 8.0 }.text(it => failed[it.index])
    == "24.000 F 3\n168.000 F 2\n176.000 S 5"
}
