// Which returns come back under warranty: when, and of what cause.
import ./burn_in { Factory }
import ./curve { Cause, Curve }

pub const period_count = 12
const slices_per_period = 40

// `from` and `to` are hours since shipping. `returned` has a number of parts for each cause.
pub data Period { from: F64, to: F64, returned: [F64; 3] }

pub fn Period.of_causes(self, causes: [Cause]) -> F64 { causes.sum(cause => @returned[Int(cause)]) }

// Cuts the warranty into equal periods, for parts that ship at `age`.
pub fn by_period(curve: Curve, factory: Factory, age: F64) -> List<Period> {
  length = F64(factory.warranty_hours) / F64(period_count)
  List.filled_by(period_count, index => {
    (from, to) = (F64(index) * length, F64(index + 1) * length)
    working = F64(factory.shipped) * (1.0 - curve.failing(age, age + from))
    Period { from, to, returned: failures(curve, working, age + from, age + to) }
  })
}

// In a thin slice of time, each cause takes its share of the hazard. The slices are thinnest at the
// start, where the rate of early failures changes fastest.
fn failures(curve: Curve, parts: F64, from: F64, to: F64) -> [F64; 3] {
  var failed = [0.0; 3], working = parts, start = from
  for slice in 1..=slices_per_period {
    end = from + (to - from) * (F64(slice) / F64(slices_per_period)).powi(3)
    hazards = Cause.all.map(cause => curve.hazard_of(cause, end) - curve.hazard_of(cause, start))
    total = hazards.sum(it => it)
    if total > 0.0 {
      lost = working * -(-total).expm1()
      for index, hazard in hazards { failed[index] += lost * hazard / total }
      working -= lost
    }

    start = end
  }

  failed
}

// Whole parts for each cause. The largest takes up the rounding, so that they add up to `total`.
pub fn by_cause(periods: [Period], total: Int) -> List<Int> {
  claim result.size == 3 and result.sum() == total

  exact = List.filled_by(3, index => periods.sum(it => it.returned[index]))
  largest = if exact[0] >= max(exact[1], exact[2]) {
    0
  } else if exact[1] >= exact[2] {
    1
  } else {
    2
  }

  var counts = exact.map(it => it.round().to_int_clamped(0))
  counts[largest] += total - counts.sum()
  counts
}
