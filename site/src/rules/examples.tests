import ./burn_in { Plan }
import ./fit { fit }
import ./reading { read_records }
import ./records { tally }
import ./samples { causes, mismatch_in, rows_of }

test "every example has all its parts" {
  expect Example.all.map(it => tally(read_records(it.study().records).records).parts())
    == [800, 400, 5000, 120, 600]
}

test "an example's records match its curve, and a fit finds the same causes" {
  study = Example.all[each(0..5)].study()
  rows = rows_of(study.records, acceleration: study.test_acceleration)
  expect mismatch_in(rows, study.curve) is none
  expect fit(rows).map(causes) == causes(study.curve)
}

test "only the fans get no burn-in" {
  plans = Example.all.map(it => Plan(it.study().curve, it.study().factory))
  expect plans.map(plan => plan.advice.hours() > 0) == [true, true, true, false, true]
}

expect Example.all.map(it => Plan(it.study().curve, it.study().factory).advice.hours())
  == [35, 13, 11, 0, 54]

expect Example.all.map(it => it.study().test_acceleration) == [1.0, 1.0, 1.0, 1.0, 40.0]
expect Example.all.all(it => it.study().factory.required_hours == 0)
