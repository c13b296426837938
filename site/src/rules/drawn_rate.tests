import random
import ./life_table { tabulate }
import ./records { in_hours, tally }
import ./samples { agree, overlapping, rows_of }
import ./spans { split }

test "a survivor lowers the rate by its hours" {
  expect rate(split(rows_of("10\n15+ 2\n20\n100\n400+"), 2)[0]) == 0.02
}

test "the limits of a rate are close to the exact ones" {
  (low, high) = limits(split(rows_of("100 F 10"), 1)[0])
  expect low.is_near(0.004795, 0.00002) and high.is_near(0.01839, 0.00002)

  (zero, at_most) = limits(split(rows_of("100 S 10"), 1)[0])
  expect zero == 0.0 and at_most.is_near(0.003689, 0.00003)
}

test "the rate that's drawn has each range's parts fail evenly over it" (seed: u32) {
  var rng = random.new(seed)
  records = overlapping(edit rng)
  spans = split(tabulate(records), 1 + rng.below(3) * 40)
  expect agree(spans.sum(span => observed(span).0), F64(tally(records).failed))
  expect agree(
    spans.sum(span => observed(span).1),
    records.sum(it => F64(it.parts) * in_hours(it.age + (it.since else it.age)) / 2.0),
  )

  for span in spans {
    (low, high) = limits(span)
    expect 0.0 <= low <= rate(span) < high
    has_failures = records.any(it => {
      it.ending == :failed
        and span.from < in_hours(it.age)
        and in_hours(it.since else it.age - 0.001) < span.to
    })

    expect (rate(span) > 0.0) == has_failures
  }
}
