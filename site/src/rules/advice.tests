// Goes the whole way from pasted records, through the fit, to the advice.
import random
import ./burn_in { Factory, Plan }
import ./curve { Curve, RandomFailures, million }
import ./examples { Example }
import ./fit { fit }
import ./readouts { TestLot, some_readouts }
import ./samples { bathtub, factory, mismatch_in, only, rows_of }
import ./simulation { HotTest, Rack, simulate_readouts, simulate_test }
import ./trend { shows_fall }

// At these prices, even faint early failures in a fit earn a burn-in.
const eager = Factory {
  ..factory,
  oven_price: 0.0,
  part_price: 0.0,
  return_price: 1e7,
  acceleration: 1.0,
  warranty_hours: 100,
}

fn gets_burn_in(text: Str) -> Bool {
  curve = fit(rows_of(text)) else return false
  Plan(curve, eager).advice.hours() > 0
}

// Records whose own rate only rises: each failure comes after fewer part-hours than the one before.
// Survivors are taken off along the way, and the rest just after the last failure.
fn ever_sooner(edit rng: random.Rng) -> Text {
  var lines = List<Text>(), age = 0.0, on_test = 2 + rng.below([10, 100, 10_000][rng.below(3)])
  var wait = 10.0.pow(3.0 + rng.float() * 3.0)
  hurry = rng.float().powi(3)
  for _ in 0..1 + rng.below(30) {
    if on_test == 0 { break }
    age += wait / F64(on_test)
    wait *= 1.0 - hurry * rng.float()
    lines.push("{age.to_fixed(3)} F")
    on_test -= 1

    leaving = if rng.below(4) == 0 { rng.below(on_test + 1) } else { 0 }
    if leaving > 0 { lines.push("{age.to_fixed(3)} S {leaving}") }
    on_test -= leaving
  }

  if on_test > 0 {
    lines.push("{(age + wait / F64(on_test)).to_fixed(3)} S {on_test}")
  }

  lines.join("\n")
}

test "records in which failures only come faster get no burn-in" (seed: u32) {
  var rng = random.new(seed)
  text = ever_sooner(edit rng)
  expect not gets_burn_in(text)
}

// The failures to expect of a rate that holds or rises from each inspection to the next. Some
// schedules are sparse, and some so dense that the ages are as good as exact.
fn inspected(edit rng: random.Rng) -> Text {
  parts = 10.0.pow(1.0 + rng.float() * 6.0).round().to_int_clamped()
  (checks, growth) = [(5, 9.0), (10, 2.0), (80, 0.1)][rng.below(3)]
  var readouts = List<F64>(), hazards = List<F64>(), age = 0.0, hazard = 0.0
  var gap = 24.0, rate = 10.0.pow(-7.0 + rng.float() * 3.5)
  for _ in 0..2 + rng.below(checks) {
    (age, hazard) = (age + gap, hazard + rate * gap)
    readouts.push(age)
    hazards.push(hazard)
    gap *= 1.0 + growth * rng.float()
    if rng.below(checks) < 2 { rate *= 1.0 + 5.0 * rng.float() }
  }

  TestLot { parts, readouts, notation: :single_ages }.typical_text(it => hazards[it.index])
}

test "a rate that never falls gets no burn-in, whatever its shape, parts and inspections" (
  seed: u32,
) {
  set_time_limit(120s)
  var rng = random.new(seed)
  expect not gets_burn_in(inspected(edit rng))
}

// A rate that holds or rises in steps, and lots that were each read at their own times and taken
// off at their own last readout. The failures are those to expect, or with `by_chance` are drawn.
fn lots_read_apart(edit rng: random.Rng, by_chance: Bool) -> Text {
  base = 10.0.pow(-6.0 + rng.float() * 3.5)
  steps = List.filled_by(rng.below(3), _ => (1000.0 * rng.float(), base * 8.0 * rng.float()))
  lots = List.filled_by(1 + rng.below(4), _ => {
    parts = if by_chance { 20 + rng.below(300) } else { 10.pow(1 + rng.below(6)) }
    TestLot { parts, readouts: some_readouts(edit rng) }.text(it => {
      hazard = base * (it.to - it.from)
        + steps.sum(((at, more)) => more * max(it.to - max(it.from, at), 0.0))
      if by_chance { it.drawn(hazard, edit rng) } else { it.expected(hazard) }
    })
  })

  lots.join("\n")
}

test "readouts of a rate that never falls get no burn-in, however their ranges overlap" (
  seed: u32,
) {
  set_time_limit(120s)
  var rng = random.new(seed)
  expect not gets_burn_in(lots_read_apart(edit rng, by_chance: false))

  // The check has to hold by itself, since it's all that stops a fit from patching a poor curve.
  for _ in 0..20 {
    expect not shows_fall(rows_of(lots_read_apart(edit rng, by_chance: false)))
  }
}

test "chance misleads a fit to such readouts at most once in a hundred" {
  set_time_limit(120s)
  var rng = random.new(1)
  samples = List.filled_by(500, _ => lots_read_apart(edit rng, by_chance: true))
  expect samples.count(text => gets_burn_in(text)) <= 5
}

// Lives whose rate never falls. Only the first two are of a kind that the curve can take exactly.
type Life = weibull | steady | gompertz | even | safe_at_first

// The age by which this share of the parts have failed.
fn Life.age_at(self, share: F64) -> F64 {
  hazard = -(1.0 - share).ln()
  20_000.0 * match self {
    :weibull => hazard.pow(1.0 / 1.3)
    :steady => hazard
    :gompertz => (1.0 + hazard * 50.0).ln() / 4.0
    :even => share
    :safe_at_first => 1.0 + hazard
  }
}

type Watch = to_the_end | stopped_early | in_four_racks | at_inspections

fn Watch.line(self, life: Life, part: Int, age: F64) -> Text {
  end = match self {
    :to_the_end => age
    :stopped_early => life.age_at(0.3)
    :in_four_racks => life.age_at((F64(part % 4) + 0.5) / 4.0)
    :at_inspections => return "{(age / 5000.0).ceil() * 5000.0} F"
  }

  if age <= end { "{age.to_fixed(1)} F" } else { "{end.to_fixed(1)} S" }
}

test "typical records of a rate that never falls get no burn-in, however the test was run" {
  (life, watch) = (Life.all[each(0..5)], Watch.all[each(0..4)])
  parts = each(4, 25, 200)
  lines = List.filled_by(parts, part => {
    watch.line(life, part, life.age_at((F64(part) + 0.5) / F64(parts)))
  })

  expect not gets_burn_in(lines.join("\n"))
}

// Chance can crowd a few failures into the first hours, and no fit can tell those from weak parts.
test "small tests of a rate that barely rises mislead the fit at most once in a hundred" {
  set_time_limit(120s)
  var curve = only(:wear_out)
  curve.wear_out.shape = 1.1
  racks = [Rack { parts: 20, hours: 10_000 }]
  samples = List.filled_by(500, seed => simulate_test(curve, racks, seed))
  expect samples.count(text => gets_burn_in(text)) <= 5
}

// A fit that never found early failures would pass all of the tests above.
test "records with weak parts in them do get a burn-in, at ordinary prices too" {
  text = simulate_test(bathtub, [Rack { parts: 200, hours: 45_000 }], each(0..10))
  curve = fit(rows_of(text)) else panic("the records have failures")
  expect gets_burn_in(text) and Plan(curve, factory).advice.hours() > 0
}

test "readouts of hot power supplies get advice that costs little more than the cheapest" {
  set_time_limit(120s)
  study = Example.power_supplies.study()
  hot = HotTest { parts: 231, readouts: [24, 48, 168, 500, 1000], acceleration: 25.0 }
  first_seed = each(0, 100, 200)
  advised = List
    .filled_by(100, seed => {
      rows = rows_of(simulate_readouts(study.curve, hot, first_seed + seed), acceleration: 25.0)
      Plan(fit(rows) else panic("the records have failures"), study.factory).advice.hours()
    })
    .sorted()

  truth = Plan(study.curve, study.factory)
  waste = advised.sum(hours => truth.after(hours).bill.total() - truth.after(35).bill.total())
  expect 30 <= advised[49] and advised[50] <= 48 and waste / 100 < 10_000
}

test "weak parts that fail close together, or are read hours apart, get their burn-in" {
  later = "168-500 F 5\n500-1000 F 11\n1000 S 208"
  (text, percent, least, most) = each(
    ("20 F\n24 F 15\n2000 S 215", 7.0, 60, 100),
    ("18 F\n19 F\n20 F\n21 F\n22 F\n23 F\n24 F\n25 F\n2000 S 92", 8.0, 60, 100),
    ("48-72 F 1\n72-96 F 15\n2000 S 215", 7.0, 96, 168),
    ("0-24 F 3\n0-25 F 1\n0-22 F 3\n{later}", 3.0, 10, 40),
    ("0-25 F 7\n{later}", 3.0, 16, 16),
  )

  curve = fit(rows_of(text, acceleration: 25.0)) else panic("the records have failures")
  expect curve.early.is_on and curve.early.percent.round() == percent
  expect least <= Plan(curve, Example.power_supplies.study().factory).advice.hours() <= most
}

test "weak parts that only a small lot's early readout shows get a burn-in, or a warning" {
  set_time_limit(120s)
  study = Example.power_supplies.study()
  var burned_in = 0, warned = 0
  for seed in 0..100 {
    lots = [(200, 48), (2000, 1000)].map(((parts, readout)) => {
      hot = HotTest { parts, readouts: [readout], acceleration: 25.0 }
      simulate_readouts(study.curve, hot, seed + parts)
    })

    rows = rows_of(lots.join("\n"), acceleration: 25.0)
    curve = fit(rows) else panic("the records have failures")
    if Plan(curve, study.factory).advice.hours() > 0 {
      burned_in += 1
    } else if mismatch_in(rows, curve) is not none {
      warned += 1
    }
  }

  expect burned_in >= 80 and burned_in + warned >= 90
}

// From 6 to 25 of some 200 parts fail young, within anything from 1% of one age to three times it.
// They have exact ages, or narrow ranges, or are in lots that were each first read at their own
// time. Up to two more fail later, in a test that's at least 30 times as long as they lasted.
fn weak_cluster(edit rng: random.Rng) -> Text {
  (start, width) = (100.0.pow(rng.float()), 0.01 * 200.0.pow(rng.float()))
  end = start * (1.0 + width) * (30.0 + 100.0 * rng.float())
  since = [none, some(0.0), some(0.98)][rng.below(3)]
  weak = List.filled_by(6 + rng.below(20), _ => start * (1.0 + width * rng.float()))
  later = List.filled_by(rng.below(3), _ => end * (0.2 + 0.7 * rng.float()))
  lines = weak.map(age => {
    range_start = since.map(share => "{(age * share).to_fixed(3)}-") else ""
    "{range_start}{age.to_fixed(3)} F"
  })

  (lines + later.map(age => "{age.to_fixed(3)} F") + ["{end.to_fixed(3)} S 200"]).join("\n")
}

test "however close together weak parts fail, they're found, and a steady curve is too low" (
  seed: u32,
) {
  set_time_limit(120s)
  var rng = random.new(seed)
  text = weak_cluster(edit rng)
  expect gets_burn_in(text)

  rows = rows_of(text)
  hours = rows.sum(row => F64(row.failed + row.survived) * row.hours())
  rate = RandomFailures { per_million_hours: F64(rows.sum(row => row.failed)) / hours * million }
  mismatch = mismatch_in(rows, Curve { ..only(:random), random: rate })
  expect mismatch is some(it) and it.failed > it.expected
}
