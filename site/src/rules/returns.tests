import random
import ./burn_in { Plan }
import ./examples { Example }
import ./samples { likely_curve }

// The figures come from a far finer integration, in Python.
test "returns by cause and by period, without burn-in and after it" {
  study = Example.power_supplies.study()
  (age, totals, first) = each(
    (0.0, [599.70, 361.74, 240.17], [590.09, 31.12, 0.01]),
    (2500.0, [7.09, 383.09, 365.37], [6.35, 32.78, 0.25]),
  )
  periods = by_period(study.curve, study.factory, age)
  expect (periods[0].to, periods[11].to) == (2190.0, 26_280.0)
  for index, cause in Cause.all {
    expect periods.sum(it => it.of_causes([cause])).is_near(totals[index], 0.02)
    expect periods[0].of_causes([cause]).is_near(first[index], 0.02)
  }
}

test "the periods hold all the returns that were billed, and none of a cause that's off" (
  curve: Curve,
  any_factory: Factory,
  hours: u8,
) {
  outcome = copy Plan(curve, any_factory).after(hours)
  periods = by_period(curve, any_factory, outcome.age)
  expect periods.sum(it => it.of_causes(Cause.all)).is_near(outcome.returned, 0.001)

  counts = by_cause(periods, outcome.returned.round().to_int_clamped())
  for index, cause in Cause.all {
    expect counts[index] >= 0 and (curve.has(cause) or counts[index] == 0)
  }
}

test "rounding doesn't invent returns of a cause that has none" {
  expect by_cause([Period { from: 0.0, to: 1.0, returned: [0.0, 0.3, 0.4] }], 1) == [0, 0, 1]
  expect by_cause([Period { from: 0.0, to: 1.0, returned: [0.6, 0.7, 0.0] }], 1) == [1, 0, 0]
}

// Adds up a cause's rate over the parts that are still working, by Simpson's rule in the logarithm
// of age. It has none of the real working's slices or shares.
fn plain_returns(curve: Curve, factory: Factory, age: F64, cause: Cause) -> F64 {
  (from, steps) = (max(age, 1e-60), 40_000)
  step = ((age + F64(factory.warranty_hours)) / from).ln() / F64(steps)
  total = List
    .filled_by(steps + 1, at => {
      now = from * (step * F64(at)).exp()
      weight = if at == 0 or at == steps { 1.0 } else { F64(2 + 2 * (at % 2)) }
      weight * now * curve.rate_of(cause, now) * curve.survival(now)
    })
    .sum(it => it)

  F64(factory.shipped) * total * step / 3.0 / curve.survival(age)
}

test "each cause's returns are right to two parts or 0.01%, whichever is more" (
  any_curve: Curve,
  any_factory: Factory,
  hours: u8,
  seed: u32,
) {
  set_time_limit(120s)
  var rng = random.new(seed)
  curve = if rng.below(2) == 0 { any_curve } else { likely_curve(edit rng) }
  factory = if rng.below(2) == 0 {
    any_factory
  } else {
    Factory { ..any_factory, shipped: 100_000_000, warranty_hours: 1 + rng.below(1_000_000) }
  }

  outcome = copy Plan(curve, factory).after(if rng.below(2) == 0 { 0 } else { hours })
  periods = by_period(curve, factory, outcome.age)
  counts = by_cause(periods, outcome.returned.round().to_int_clamped())
  for index, cause in Cause.all {
    plain = plain_returns(curve, factory, outcome.age, cause)
    expect F64(counts[index]).is_near(plain, max(2.0, plain * 1e-4))
  }
}
