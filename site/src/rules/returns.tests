import ./burn_in { Plan }
import ./examples { Example }

// The figures come from a far finer integration, in Python.
test "returns by cause and by period, without burn-in and after it" {
  study = Example.power_supplies.study()
  (age, totals, first) = each(
    (0.0, [599.70, 361.74, 240.17], [590.09, 31.12, 0.01]),
    (2500.0, [7.09, 383.09, 365.37], [6.35, 32.78, 0.25]),
  )
  periods = by_period(study.curve, study.factory, age)
  expect (periods[0].to, periods[11].to) == (2190.0, 26_280.0)
  for index, cause in Cause.all {
    expect periods.sum(it => it.of_causes([cause])).is_near(totals[index], 0.02)
    expect periods[0].of_causes([cause]).is_near(first[index], 0.02)
  }
}

test "the periods hold all the returns that were billed, and none of a cause that's off" (
  curve: Curve,
  any_factory: Factory,
  hours: u8,
) {
  outcome = copy Plan(curve, any_factory).after(hours)
  periods = by_period(curve, any_factory, outcome.age)
  expect periods.sum(it => it.of_causes(Cause.all)).is_near(outcome.returned, 0.001)

  counts = by_cause(periods, outcome.returned.round().to_int_clamped())
  for index, cause in Cause.all {
    expect counts[index] >= 0 and (curve.has(cause) or counts[index] == 0)
  }
}

test "rounding doesn't invent returns of a cause that has none" {
  expect by_cause([Period { from: 0.0, to: 1.0, returned: [0.0, 0.3, 0.4] }], 1) == [0, 0, 1]
  expect by_cause([Period { from: 0.0, to: 1.0, returned: [0.6, 0.7, 0.0] }], 1) == [1, 0, 0]
}
