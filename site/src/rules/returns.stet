// Which returns come back under warranty: when, and of what cause.
import ./burn_in { Factory }
import ./curve { Cause, Curve }

pub const period_count = 12

// A slice of time is thin enough if it loses at most this share of its parts, and halving it moves
// no cause's failures by more than `tolerance` of them, or by more than a negligible part.
const most_lost = 0.1
const tolerance = 1e-5
const negligible = 1e-4

// `from` and `to` are hours since shipping. `returned` has a number of parts for each cause.
pub data Period { from: F64, to: F64, returned: [F64; 3] }

pub fn Period.of_causes(self, causes: [Cause]) -> F64 { causes.sum(cause => @returned[Int(cause)]) }

// Cuts the warranty into equal periods, for parts that ship at `age`.
pub fn by_period(curve: Curve, factory: Factory, age: F64) -> List<Period> {
  length = F64(factory.warranty_hours) / F64(period_count)
  List.filled_by(period_count, index => {
    (from, to) = (F64(index) * length, F64(index + 1) * length)
    working = F64(factory.shipped) * (1.0 - curve.failing(age, age + from))
    Period { from, to, returned: failures(curve, working, age + from, age + to) }
  })
}

// Halves the time until its slices are thin, so that they're thinnest where the causes change
// fastest. A sheer wall would take all the failures of both halves, so agreeing isn't enough.
fn failures(curve: Curve, parts: F64, from: F64, to: F64) -> [F64; 3] {
  middle = (from + to) / 2.0
  left = parts * (1.0 - curve.failing(from, middle))
  whole = in_slice(curve, parts, from, to)
  halves = added(in_slice(curve, parts, from, middle), in_slice(curve, left, middle, to))
  is_thin = curve.failing(from, to) <= most_lost and Cause.all.all(cause => {
    whole[Int(cause)].is_near(halves[Int(cause)], halves[Int(cause)] * tolerance + negligible)
  })

  if is_thin or parts <= negligible { return halves }
  added(failures(curve, parts, from, middle), failures(curve, left, middle, to))
}

// In a thin slice of time, each cause takes its share of the hazard.
fn in_slice(curve: Curve, parts: F64, from: F64, to: F64) -> [F64; 3] {
  hazards = Cause.all.map(cause => curve.hazard_of(cause, to) - curve.hazard_of(cause, from))
  total = hazards.sum(it => it)
  if total <= 0.0 { return [0.0; 3] }
  lost = parts * -(-total).expm1()
  [lost * hazards[0] / total, lost * hazards[1] / total, lost * hazards[2] / total]
}

fn added(a: [F64; 3], b: [F64; 3]) -> [F64; 3] { [a[0] + b[0], a[1] + b[1], a[2] + b[2]] }

// Whole parts for each cause. The largest takes up the rounding, so that they add up to `total`.
pub fn by_cause(periods: [Period], total: Int) -> List<Int> {
  claim result.size == 3 and result.sum() == total

  exact = List.filled_by(3, index => periods.sum(it => it.returned[index]))
  largest = if exact[0] >= max(exact[1], exact[2]) {
    0
  } else if exact[1] >= exact[2] {
    1
  } else {
    2
  }

  var counts = exact.map(it => it.round().to_int_clamped(0))
  counts[largest] += total - counts.sum()
  counts
}
