import ../rules/life_table { tabulate }
import ../rules/records { Record, in_hours }
import ../rules/samples { bathtub, factory, only, rows_of }
import ../rules/spans { split }

test "the frame has room for the records and the curve" {
  frame = Frame.around(split(rows_of("1 F 10\n60000 S 990"), 2), bathtub, factory)
  expect (frame.ages.high, frame.rates.low, frame.rates.high) == (100_000.0, 1.0, 100_000.0)
}

test "the warranty is shown to its end, unless that would dwarf the records" {
  (text, widest) = each(("3000", 20_000.0), ("100", 1000.0))
  expect Frame.around(split(rows_of(text), 2), only(:random), factory).ages.high == widest
}

test "any study has axes that can be drawn" (
  records: List<Record>,
  curve: Curve,
  any_factory: Factory,
) {
  frame = Frame.around(split(tabulate(records), 2), curve, any_factory)
  expect 0.0 < frame.ages.high < 1e12 and records.all(it => in_hours(it.age) < frame.ages.high)
  expect 0.0 < frame.rates.low < frame.rates.high < 1e15
}
