// Values that several files' tests share.
import random
import ./burn_in { Factory }
import ./curve { Cause, Curve, EarlyFailures, RandomFailures, WearOut }
import ./life_table { Row, tabulate }
import ./reading { read_records }
import ./records { Hours, Record, in_hours }
import ./spans { judged }
import ./stretch { Stretch }
import ./verdict { worst_mismatch }
import ./heat { Acceleration }

pub const bathtub = Curve {
  early: EarlyFailures { percent: 10.0, life: 100.0, shape: 0.5 },
  random: RandomFailures { per_million_hours: 5.0 },
  wear_out: WearOut { life: 40_000.0, shape: 4.0 },
}

pub const factory = Factory {
  warranty_hours: 10_000,
  acceleration: 20.0,
  oven_limit: 200,
  shipped: 10_000,
  oven_price: 0.05,
  part_price: 30.0,
  return_price: 400.0,
}

// A steady 1,000 failures per million hours. Only the first lot was read at 168 hours.
pub const two_lots =
  "0-24 F 2\n24-168 F 13\n168-1000 F 48\n1000 S 37\n0-24 F 24\n24-1000 F 608\n1000 S 368"

pub fn only(cause: Cause) -> Curve {
  var curve = bathtub
  for other in Cause.all { curve.switch(other, other == cause) }
  curve
}

pub fn causes(curve: Curve) -> List<Cause> { Cause.all.filter(cause => curve.has(cause)) }

pub fn rows_of(text: Str, acceleration: Acceleration = 1.0) -> List<Row> {
  reading = read_records(text, acceleration: acceleration)
  if not reading.problems.is_empty() { panic("the test's records can't be read") }
  tabulate(reading.records)
}

// The mismatch that the page would report, if any.
pub fn mismatch_in(rows: [Row], curve: Curve) -> Stretch? { worst_mismatch(judged(rows), curve) }

// The README's rule for a failure that's in a range, or was found at an inspection: the age after
// which it came.
pub fn found_since(records: [Record], record: Record) -> F64? {
  if record.since is some(since) { return in_hours(since) }

  has_survivors = records.any(it => it.age == record.age and it.ending == :survived)
  if record.ending == :survived or not has_survivors { return none }

  earlier = records.filter(it => it.ending == :failed and it.age < record.age)
  previous = earlier.map(it => in_hours(it.age)).max() else {
    return if records.all(it => it.age <= record.age) { 0.0 } else { none }
  }

  age = in_hours(record.age)
  if age > previous * 1.02 { max(previous, age / 10.0) } else { none }
}

// Whether two numbers agree to about five digits.
pub fn agree(a: F64, b: F64) -> Bool { a.is_near(b, b.abs() * 1e-5 + 1e-300) }

// Ages from a few microseconds on, up to where nothing has survived for a rate to describe.
pub fn probing_ages(curve: Curve) -> List<F64> {
  List
    .filled_by(200, step => 10.0.pow(F64(step) / 10.0 - 9.0))
    .filter(age => curve.hazard(age) < 1e50)
}

// A rate that's too small for a float to hold exactly doesn't count.
pub fn ever_falls(rates: [F64]) -> Bool {
  List.filled_by(rates.size - 1, at => rates[at] > 1e-250 and rates[at + 1] < rates[at]).has(true)
}

// Generated curves and factories lean toward the ends of their ranges, where burn-in seldom pays.
// These two draw settings such as a person would enter.
pub fn likely_curve(edit rng: random.Rng) -> Curve {
  Curve {
    early: EarlyFailures {
      is_on: rng.below(4) > 0,
      percent: spread(edit rng, 0.01, 40.0),
      life: spread(edit rng, 1.0, 20_000.0),
      shape: spread(edit rng, 0.2, 0.95),
    },
    random: RandomFailures {
      is_on: rng.below(4) > 0,
      per_million_hours: spread(edit rng, 0.01, 100.0),
    },
    wear_out: WearOut {
      is_on: rng.below(4) > 0,
      life: spread(edit rng, 1000.0, 1e6),
      shape: spread(edit rng, 1.1, 12.0),
    },
  }
}

pub fn likely_factory(edit rng: random.Rng) -> Factory {
  Factory {
    warranty_hours: 100 + rng.below(40_000),
    acceleration: spread(edit rng, 1.0, 200.0),
    oven_limit: 1 + rng.below(200),
    shipped: 1000 + rng.below(1_000_000),
    oven_price: spread(edit rng, 0.001, 1.0),
    part_price: spread(edit rng, 1.0, 500.0),
    return_price: spread(edit rng, 10.0, 5000.0),
  }
}

// A number that's spread evenly on a logarithmic scale.
fn spread(edit rng: random.Rng, low: F64, high: F64) -> F64 {
  min(low * (high / low).pow(rng.float()), high)
}

// Records of all kinds, with so few ages that they often tie or overlap.
pub fn overlapping(edit rng: random.Rng) -> List<Record> {
  ages: List<Hours> = [0, 24, 30, 48, 168, 500, 600, 1000, 20_000, 60_000]
  List.filled_by(1 + rng.below(12), _ => {
    (end, kind) = (1 + rng.below(ages.size - 1), rng.below(4))
    Record {
      age: ages[end],
      ending: if kind == 0 { :survived } else { :failed },
      parts: 1 + rng.below(100),
      since: if kind > 1 { ages[rng.below(end)] } else { none },
    }
  })
}

// Every text of up to this many of the pieces.
pub fn spellings(pieces: [Text], most: Int) -> List<Text> {
  var all = List<Text>(), latest: List<Text> = [""]
  for _ in 0..most {
    latest = latest.flat_map(start => pieces.map(piece => start + piece))
    all.extend(latest)
  }

  all
}
