import random
import ./burn_in { Plan }
import ./life_table { tabulate }
import ./reading { read_records }
import ./readouts { TestLot }
import ./records { Ending, Hours, Record, in_hours, tally }
import ./samples {
  agree, bathtub, causes, factory, found_since, likely_curve, mismatch_in, only, rows_of, two_lots,
}
import ./simulation { Rack, simulate_test }

fn fitted(text: Str) -> Curve { fit(rows_of(text)) else panic("the records have failures") }

test "a steady rate is the failures over all the hours on test, the survivors' included" {
  curve = fitted("100\n350\n600\n900\n1000 S 8")
  expect causes(curve) == [:random]
  expect curve.random.per_million_hours == 402.0  // That's 4 failures in 9,950 hours.
}

test "Lieblein and Zelen's ball bearings get their known Weibull fit" {
  lives = "17.88 28.92 33.00 41.52 42.12 45.60 48.40 51.84 51.96 54.12 55.56 67.80 68.64 68.64 "
    + "68.88 84.12 93.12 98.64 105.12 105.84 127.92 128.04 173.40"
  curve = fitted(lives.replace(" ", "\n"))
  expect causes(curve) == [:wear_out]
  expect (curve.wear_out.life, curve.wear_out.shape) == (81.9, 2.1)
}

test "a large test gives back the curve that made it" {
  curve = fitted(
    simulate_test(
      bathtub,
      [Rack { parts: 6000, hours: 3000 }, Rack { parts: 3000, hours: 45_000 }],
      1,
    )
  )
  expect causes(curve) == Cause.all
  for each in Setting.all {
    truth = setting.get(bathtub, each)
    expect setting.get(curve, each).is_near(truth, truth * 0.15)
  }
}

test "parts that only wear out aren't given early failures, so they get no burn-in" {
  seed = each(0..20)
  parts = each(12, 150)
  curve = fitted(simulate_test(only(:wear_out), [Rack { parts, hours: 45_000 }], seed))
  expect Plan(curve, factory).advice == :never_falls
}

test "wear-out is found after a few early failures, in a short test or a small one" {
  (text, least, most) = each(
    (
      "3 F\n9 F\n14 F\n20 F\n60 F\n130 F\n700 F 2\n800 F 6\n900 F 14\n980 F 25\n1000 S 178",
      1000.0,
      1300.0,
    ),
    (
      "5 F\n20 F\n8200 F\n8800 F\n9100 F\n9400 F\n9700 F\n10000 F\n10300 F\n10900 F",
      9500.0,
      10_300.0,
    ),
  )

  curve = fitted(text)
  expect curve.has(:wear_out) and least <= curve.wear_out.life <= most
}

test "the early failures aren't stretched to stand in for a floor" {
  curve = Curve { ..bathtub, random: RandomFailures { per_million_hours: 3.0 } }
  racks = [Rack { parts: 400, hours: 2000 }, Rack { parts: 400, hours: 45_000 }]
  expect fitted(simulate_test(curve, racks, each(0..10))).early.life < 300.0
}

test "a fitted curve isn't called a mismatch" {
  text = simulate_test(bathtub, [Rack { parts: 300, hours: 45_000 }], each(0..8))
  expect mismatch_in(rows_of(text), fitted(text)) is none
}

test "there's a fit exactly when something failed" (a: Record, b: Record, c: Record) {
  records = [a, b, c]
  expect (fit(tabulate(records)) is none) == records.all(it => it.ending == :survived)
}

expect fit([]) is none

// Two of these end either together, or too far apart to be pooled. Failures may have a range, which
// starts at so many quarters of their age.
data Batch { thousands_of_hours: Int, ending: Ending, parts: Int, quarters: Quarters? }
  where 1 <= thousands_of_hours <= 45 and 1 <= parts <= 100

type Quarters = Int where 0 <= it <= 3

test "a curve is judged by the chance of each failure, and of each survivor's lasting" (
  batches: List<Batch>,
) {
  records = batches.map(it => Record {
    age: Hours.units(it.thousands_of_hours * 1_000_000),
    ending: it.ending,
    parts: it.parts,
    since: if it.ending == :failed and it.quarters is some(quarters) {
      Hours.units(it.thousands_of_hours * 250_000 * quarters)
    } else {
      none
    },
  })

  surprise = records.sum(it => {
    age = in_hours(it.age)
    lasting = bathtub.survival(age)
    (from, to) = found_since(records, it).map(since => (since, age)) else (age - 0.5, age + 0.5)
    failing = bathtub.survival(from) - bathtub.survival(to)
    -F64(it.parts) * (if it.ending == :failed { failing } else { lasting }).ln()
  })

  expect agree(evidence_in(tabulate(records)).misfit(bathtub), surprise)
}

test "pooling keeps all the hours on test, and moves no part's age by over 2%" (seed: u32) {
  var rng = random.new(seed)
  records = List.filled_by(40, _ => Record {
    age: Hours.units(100_000 + rng.below(30_000)),
    ending: Ending.all[rng.below(2)],
    parts: 1 + rng.below(50),
  })

  evidence = evidence_in(tabulate(records))
  for (pools, ending) in [(evidence.failed, Ending.failed), (evidence.survived, Ending.survived)] {
    ages = records
      .sorted_by(it => it.age)
      .flat_map(it => List.filled(it.parts_that(ending), in_hours(it.age)))
    pooled_ages = pools.flat_map(pool => List.filled(pool.parts, pool.age))
    expect pooled_ages.size == ages.size and agree(pooled_ages.sum(it => it), ages.sum(it => it))
    for part, age in ages { expect pooled_ages[part].is_near(age, age * 0.02) }
  }
}

// That holds of the likeliest curve, or scaling its rate would make it likelier still. Dropping the
// survivors, or counting them as failures, would upset it.
test "a fitted curve expects as many failures as there were, over every part's hours" (seed: u32) {
  var rng = random.new(seed)
  racks = List.filled_by(3, _ => Rack { parts: 1 + rng.below(20), hours: 100 + rng.below(50_000) })
  records = read_records(simulate_test(likely_curve(edit rng), racks, seed)).records
  curve = fit(tabulate(records)) else return

  // A life is rounded by up to 0.5%, which moves a steep wall's hazard by far more than that.
  expected = [0.995, 1.005].map(ratio => {
    records.sum(it => F64(it.parts) * curve.hazard(in_hours(it.age) * ratio))
  })

  expect expected[0] * 0.97 <= F64(tally(records).failed) <= expected[1] * 1.03
}

// The records are the failures to expect of a Weibull life, as found at five inspections.
test "a fit to inspections comes near the true life, in the test and just past its end" (
  seed: u32,
) {
  var rng = random.new(seed)
  shape = 1.0 + 2.0 * rng.float()
  parts = 10.0.pow(3.0 + 3.0 * rng.float()).round().to_int_clamped()
  last_hazard = 0.02 * 50.0.pow(rng.float())
  schedules = [[24.0, 48.0, 168.0, 500.0, 1000.0], [200.0, 400.0, 600.0, 800.0, 1000.0]]
  lot = TestLot { parts, readouts: schedules[rng.below(2)], notation: :single_ages }
  curve = fitted(lot.typical_text(it => last_hazard * (it.to / 1000.0).pow(shape)))
  expect curve.hazard(1000.0).is_near(last_hazard, last_hazard * 0.15)
  expect 0.5 < curve.hazard(1500.0) / (last_hazard * 1.5.pow(shape)) < 2.0
}

// The failures to expect at each inspection, of a rate that may climb to its peak, then drops to a
// twentieth of that or less, and from there on holds or falls. The test may outlast its last
// inspection.
fn fallen_for_good(edit rng: random.Rng) -> Text {
  (checks, growth) = [(4, 9.0), (10, 2.0), (60, 0.1)][rng.below(3)]
  peak = rng.below(3)
  parts = 10.0.pow(3.0 + rng.float() * 4.0).round().to_int_clamped()
  var readouts = List<F64>(), hazards = List<F64>()
  var age = 0.0, gap = 24.0, rate = (0.03 + 0.1 * rng.float()) / gap / 4.0.powi(peak)
  for check in 0..peak + 3 + rng.below(checks) {
    age += gap
    readouts.push(age)
    hazards.push(rate * gap)
    if check < peak {
      rate *= 4.0
    } else if check == peak {
      rate /= 20.0 + 200.0 * rng.float()
    } else {
      gap *= 1.0 + growth * rng.float()
      if rng.below(checks) < 2 { rate /= 1.0 + 5.0 * rng.float() }
    }
  }

  overrun = [0.0, 1.0, 8.0, gap][rng.below(4)]
  lot = TestLot { parts, readouts, notation: :single_ages, overrun }
  lot.text(it => it.expected(hazards[it.index]))
}

test "a rate that falls and never rises again gets no wear-out, however it's inspected" (
  seed: u32,
) {
  set_time_limit(120s)
  var rng = random.new(seed)
  expect not fitted(fallen_for_good(edit rng)).has(:wear_out)
}

// A test of 231 parts, each of whose failures is only found at the next of these inspections.
fn read_out(curve: Curve, inspections: [Hours], seed: Int) -> List<Row> {
  exact = read_records(simulate_test(curve, [Rack { parts: 231, hours: 1000 }], seed)).records
  tabulate(exact.map(it => Record {
    ..it,
    age: if it.ending == :survived {
      1008
    } else {
      inspections.first_where(at => at >= it.age) else it.age
    },
  }))
}

const weak_batch = Curve {
  early: EarlyFailures { percent: 10.0, life: 20.0, shape: 0.6 },
  random: RandomFailures { per_million_hours: 15.0 },
  wear_out: WearOut { is_on: false, life: 1400.0, shape: 5.0 },
}

fn count_worn_out(curve: Curve, inspections: [Hours]) -> Int {
  List
    .filled_by(100, seed => fit(read_out(curve, inspections, seed)))
    .count(it => it?.has(:wear_out) else false)
}

// Chance can crowd a few failures into the last hours, and no fit can tell those from wear-out.
test "tests of weak parts are seldom given wear-out, unless the parts do wear out" {
  set_time_limit(120s)
  inspections: List<Hours> = each([], [24, 168, 500, 1000], [24, 48, 168, 500, 750, 1000])
  expect count_worn_out(weak_batch, inspections) <= 2

  var wearing = weak_batch
  wearing.switch(:wear_out, true)

  // With four inspections, all of the wear-out is found at the last, which doesn't always show a
  // rise.
  expect count_worn_out(wearing, inspections) >= if inspections.size == 4 { 85 } else { 100 }
}

// 30 of 100 by 1,000 hours is a rate of -ln(0.7) / 1000. Taken to have failed then, they'd
// give 300.
test "failures in a range are only taken to have come somewhere in it" {
  (text, least, most) = each(
    ("500-1000 F 2\n1001 S 217", 8.9, 9.4),
    ("0-1000 F 30\n1000 S 70", 357.0, 357.0),
    (two_lots, 990.0, 1010.0),
  )

  curve = fitted(text)
  expect causes(curve) == [:random] and least <= curve.random.per_million_hours <= most
  expect mismatch_in(rows_of(text), curve) is none
  expect Plan(curve, factory).advice == :never_falls
}

test "readouts of parts that wear out give back their life and shape" {
  curve = fitted("0-250 F 1\n250-500 F 9\n500-750 F 24\n750-1000 F 29\n1000 S 37")
  expect Plan(curve, factory).advice == :never_falls and curve.has(:wear_out)
  expect 950.0 <= curve.wear_out.life <= 1050.0 and 2.8 <= curve.wear_out.shape <= 3.6
}

test "ranges that are too narrow to matter give the fit that their ages do" {
  text = simulate_test(bathtub, [Rack { parts: 150, hours: 45_000 }], each(0..3))
  narrow = read_records(text).records
    .map(it => Record { ..it, since: if it.ending == :failed { it.age - 0.001 } else { none } })

  (by_ages, by_ranges) = (fitted(text), fit(tabulate(narrow)) else panic("some have failed"))
  expect causes(by_ranges) == causes(by_ages)
  for age in [10.0, 1000.0, 45_000.0] {
    expect by_ranges.hazard(age).is_near(by_ages.hazard(age), by_ages.hazard(age) * 0.02)
  }
}

test "weak parts that were all found at the first readout get a quarter of its age" {
  expect 150.0 <= fitted("0-600 F 12\n25000 S 219").early.life <= 175.0

  // One failure that was seen sooner lifts that limit.
  expect fitted("5 F\n0-600 F 11\n25000 S 219").early.life < 100.0
}

// The records are the failures to expect of 100,000 parts.
test "weak parts that outlive the first readout get their own life" {
  lot = TestLot { parts: 100_000, readouts: [24.0, 48.0, 168.0, 500.0, 1000.0, 5000.0] }
  curve = fitted(lot.typical_text(it => bathtub.hazard(it.to)))
  expect curve.early.life.is_near(100.0, 3.0) and curve.early.percent.is_near(10.0, 0.2)
}

// The first has 10 of its 217 good parts fail in the last range. A shape of 30 would fail three
// times as many more in the next 5% of its hours.
test "wear-out that's all in the last range isn't taken for a sheer wall" {
  curve = fitted(each("0-600 F 14\n12500-25000 F 10\n25000 S 207", "12500-25000 F 50\n25000 S 167"))
  expect curve.has(:wear_out) and 4.0 <= curve.wear_out.shape <= 12.0
}

// The records are the failures to expect of 100 parts with a life of 1,000 hours and a shape of 20.
test "a steep wall that the ranges do show is kept" {
  curve = fitted("800-850 F 4\n850-900 F 8\n900-950 F 18\n950-1000 F 33\n1000-1050 F 30\n1050 S 7")
  expect curve.wear_out.life.is_near(1000.0, 5.0) and curve.wear_out.shape.is_near(20.0, 1.0)
}

// Each part was read at its own times, so that no two ranges are the same.
test "a sketch of many ranges leads to the fit that a search of them all finds" {
  set_time_limit(120s)
  gap = each(0.01, 0.5)
  var rng = random.new(1)
  exact = read_records(simulate_test(bathtub, [Rack { parts: 300, hours: 45_000 }], 1)).records
  rows = tabulate(exact.map(it => {
    if it.ending == :survived { return it }
    (before, after) = (1.0 - gap * rng.float(), 1.0 + gap * rng.float())
    Record {
      ..it,
      since: Hours.units((F64(it.age.units) * before).floor().to_int_clamped()),
      age: Hours.units((F64(it.age.units) * after).ceil().to_int_clamped()),
    }
  }))

  evidence = evidence_in(rows)
  expect evidence.range_count > most_ranges and evidence.sketch().failures() == evidence.failures()
  curve = likeliest(rows) else panic("some have failed")
  expect causes(curve) == Cause.all
  expect evidence.misfit(curve).is_near(best_with(Cause.all, evidence).misfit, 0.01)
}
