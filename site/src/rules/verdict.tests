import random
import ./curve { Cause, EarlyFailures }
import ./life_table { tabulate }
import ./readouts { TestLot }
import ./records { Record, in_hours, tally }
import ./samples {
  agree, bathtub, found_since, likely_curve, mismatch_in, only, overlapping, rows_of, two_lots,
}
import ./simulation { HotTest, Rack, simulate_readouts, simulate_test }
import ./spans { judged, split }

fn steady(per_million_hours: F64) -> Curve {
  Curve { ..only(Cause.random), random: RandomFailures { per_million_hours } }
}

// Between two inspections, the hazard that a failure meets is exponential, and cut off at the
// second.
fn hazard_met(records: [Record], record: Record) -> F64 {
  end = bathtub.hazard(in_hours(record.age))
  start = bathtub.hazard(found_since(records, record) else return end)
  if end - start < 1e-9 {
    (start + end) / 2.0
  } else {
    start + 1.0 - (end - start) / (end - start).expm1()
  }
}

test "a curve that leaves just the survivors at an inspection expects just its failures" {
  rows = rows_of("1000 F 800\n1000 S 200")
  expect agree(compare(judged(rows)[0], steady(5.0.ln() * 1000.0)).expected, 800.0)
  expect mismatch_in(rows, steady(5.0.ln() * 2000.0)) is not none
}

test "each part meets the curve's hazard for its own test and no longer" (records: List<Record>) {
  expect agree(
    split(tabulate(records), 1).sum(span => compare(span, bathtub).expected),
    records.sum(it => F64(it.parts) * hazard_met(records, it)),
  )
}

test "a mismatch says where it is, and which way" {
  // That's about ten failures in each million hours, but for the batch that failed at 10 hours.
  rows = rows_of("10 F 30\n1000 F 10\n2000 F 10\n2000 S 950")
  early = mismatch_in(rows, steady(10.0)) else panic("30 failures went unnoticed")
  expect (early.from, early.to, early.failed) == (0.0, 10.0, 30.0) and agree(early.expected, 0.1)

  late = mismatch_in(rows, steady(3000.0)) else panic("the high rate went unnoticed")
  expect (late.from, late.to, late.failed) == (10.0, 2000.0, 20.0) and late.expected > 5000.0
}

test "a fair curve has no mismatch, and a curve with no failures at all has one" {
  rows = rows_of("1000 F 8\n2000 F 13\n2000 S 979")
  expect mismatch_in(rows, steady(10.0)) is none
  expect mismatch_in([], bathtub) is none

  var nothing = steady(10.0)
  nothing.switch(:random, false)
  expect mismatch_in(rows, nothing) is not none
}

test "whatever the curve, each failure is counted once, and never outside its range" (
  seed: u32,
  any_curve: Curve,
) {
  var rng = random.new(seed)
  records = overlapping(edit rng)
  spans = split(tabulate(records), 1 + rng.below(3) * 40)
  failures = records.filter(it => it.ending == :failed)
  for curve in [any_curve, likely_curve(edit rng)] {
    var counted = 0.0
    for span in spans {
      Stretch { failed, expected, .. } = compare(span, curve)
      counted += failed
      surely = failures.filter(it => in_hours(it.age) <= span.to).sum(it => it.parts)
      perhaps = failures.filter(it => in_hours(it.since else it.age - 0.001) < span.to)
      expect F64(surely) - 1e-6 <= counted <= F64(perhaps.sum(it => it.parts)) + 1e-6
      expect failed >= 0.0 and expected >= 0.0
    }

    expect counted.is_near(F64(tally(records).failed), 1e-6)
  }
}

test "however its range is cut into spans, a part meets the same hazard in all" (seed: u32) {
  var rng = random.new(seed)
  records = overlapping(edit rng)
  expect agree(
    split(tabulate(records), 1).sum(span => compare(span, bathtub).expected),
    records.sum(it => F64(it.parts) * hazard_met(records, it)),
  )
}

test "the verdict doesn't take a lot that was read less often to have failed later" {
  rows = rows_of(two_lots)
  expect mismatch_in(rows, steady(1000.0)) is none
  expect mismatch_in(rows, steady(each(800.0, 1250.0))) is not none
}

test "a curve with the right total is too high before the ranges, even beside a wide one" {
  (wide, share) = each(("", 0.0), ("0-1000 F 3\n", 2.16))
  rows = rows_of("{wide}900-1000 F 50\n1000 S 950")
  quiet = mismatch_in(rows, steady(52.0)) else panic("the quiet hours went unnoticed")
  expect (quiet.from, quiet.to) == (0.0, 1000.0 / 1.4) and quiet.failed.is_near(share, 0.01)
}

// A span of just that hour would have one failure, where a fair curve expects next to none.
test "a failure isn't a mismatch for having been found within the hour" {
  rows = rows_of("999-1000 F\n8999-9000 F\n29999-30000 F\n40000 S 97")
  expect mismatch_in(rows, steady(0.75)) is none
}

// The failures to expect of a lot at each of its readouts, which are in the test's own hours at
// 25×.
fn expected_in(lot: TestLot, curve: Curve) -> List<Int> {
  alive = ([0.0] + lot.readouts).map(at => (F64(lot.parts) * curve.survival(at * 25.0)).round())
  List.filled_by(lot.readouts.size, index => (alive[index] - alive[index + 1]).to_int_clamped())
}

// The large lots have just the failures that the curve expects, so they can't be what rules it out.
test "a curve that one lot rules out is still ruled out beside larger lots that were read later" (
  seed: u32,
) {
  var rng = random.new(seed)
  curve = likely_curve(edit rng)
  if not 0.01 < curve.hazard(12_500.0) or curve.hazard(100_000.0) > 3.0 { return }

  // At one readout, the watched lot has far more failures than the curve expects, or none.
  readouts = [24.0, 48.0, 168.0].filter(_ => rng.below(2) == 0) + [500.0]
  (parts, odd) = (500 + rng.below(1000), rng.below(readouts.size))
  watched = TestLot { parts, readouts }
  var failed = expected_in(watched, curve)
  is_too_high = failed[odd] >= 15
  failed[odd] = if is_too_high { 0 } else { 12 + 3 * failed[odd] }

  // No curve lets it lose more than the lots that ran longer. Such records could as well be from a
  // larger lot, whose survivors stayed on test with theirs.
  if F64(failed.sum()) / F64(parts) > curve.failing(0.0, 25_000.0) { return }

  var lots: List<Text> = [watched.text(it => failed[it.index])]
  for end in [1000.0, 2000.0, 4000.0] {
    large = TestLot { parts: 1000 * 10.pow(rng.below(5)), readouts: [end] }
    if end == 1000.0 or rng.below(2) == 0 {
      lots.push(large.typical_text(it => curve.hazard(it.to * 25.0)))
    }
  }

  found = mismatch_in(rows_of(lots.join("\n"), acceleration: 25.0), curve)
  expect found is some(it)
    and (it.expected > it.failed) == is_too_high
    and it.from < readouts[odd] * 25.0 <= it.to
}

test "a lot with no failures rules out a curve that has none at later ages" {
  curve = Curve { ..only(:early), early: EarlyFailures { percent: 6.5, life: 9.5, shape: 0.5 } }
  found = mismatch_in(rows_of("12500 S 1177\n0-25000 F 653\n25000 S 9347"), curve)
  expect found is some(it)
    and (it.to, it.failed.round(), it.expected.round()) == (12_500.0, 0.0, 79.0)
}

// Up to four lots of any size. Each is read at its own times, or has its exact ages.
fn drawn_lots(edit rng: random.Rng, curve: Curve) -> Text {
  lots = List.filled_by(1 + rng.below(4), _ => {
    (parts, seed) = ([20, 200, 5000][rng.below(3)], rng.below(1_000_000))
    readouts = [22, 24, 25, 48, 168, 500, 750].filter(_ => rng.below(3) == 0)
      + [[800, 1000, 2000][rng.below(3)]]
    kept = readouts[..1 + rng.below(readouts.size)]
    if parts < 5000 and rng.below(3) == 0 {
      simulate_test(curve, [Rack { parts, hours: kept[kept.size - 1] * 25 }], seed)
    } else {
      hot = HotTest { parts, readouts: kept.map(at => at * 25), acceleration: 1.0 }
      simulate_readouts(curve, hot, seed)
    }
  })

  lots.join("\n")
}

test "the curve that a test was drawn from agrees with it at least 95 times in 100" {
  set_time_limit(120s)
  var rng = random.new(each(0..3))
  disagreeing = List.filled_by(200, _ => {
    curve = if rng.below(2) == 0 { bathtub } else { likely_curve(edit rng) }
    mismatch_in(rows_of(drawn_lots(edit rng, curve)), curve) is not none
  })

  expect disagreeing.count(it => it) <= 10
}

test "so does the curve of a large test with exact ages, which has the most spans to get wrong" {
  set_time_limit(120s)
  disagreeing = List.filled_by(500, seed => {
    text = simulate_test(bathtub, [Rack { parts: 1500, hours: 60_000 }], seed)
    mismatch_in(rows_of(text), bathtub) is not none
  })

  expect disagreeing.count(it => it) <= 25
}
