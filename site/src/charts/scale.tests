const ages = Scale { spacing: :cube_root, low: 0.0, high: 1000.0, start: 50.0, end: 550.0 }
const rates = Scale { spacing: :logarithmic, low: 0.01, high: 100.0, start: 400.0, end: 0.0 }
const shares = Scale { spacing: :even, low: 0.7, high: 1.0, start: 300.0, end: 0.0 }

test "values go to pixels and back" {
  (scale, value, pixel) = each((ages, 125.0, 300.0), (rates, 10.0, 100.0), (shares, 0.8, 200.0))
  expect scale.pixel(value).is_near(pixel, 1e-9) and scale.value(pixel).is_near(value, 1e-9)
}

test "nothing goes far off the scale" {
  expect rates.pixel(0.0) == 800.0 and rates.pixel(F64.infinity()) == -400.0
  expect ages.value(-20.0) == 0.0 and ages.value(900.0).is_near(1000.0, 1e-9)
}

test "ticks are round and have room" {
  expect ages.ticks(60.0) == [0.0, 10.0, 100.0, 200.0, 500.0, 1000.0]
  expect rates.ticks(150.0) == [0.01, 1.0, 100.0]
  expect shares.ticks(60.0).map(tick => tick.to_fixed(2)) == ["0.70", "0.80", "0.90", "1.00"]
}

expect [0.03, 1.0, 1.1, 5.0, 72_000.0].map(round_up) == [0.05, 1.0, 2.0, 5.0, 100_000.0]
