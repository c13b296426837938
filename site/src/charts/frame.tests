import ../rules/life_table { tabulate }
import ../rules/records { Record }
import ../rules/samples { bathtub, factory, rows_of }
import ../rules/spans { split }

test "the frame has room for the records and the curve" {
  frame = Frame.around(split(rows_of("1 F 10\n60000 S 990"), 2), bathtub, factory)
  expect (frame.ages.high, frame.rates.low, frame.rates.high) == (100_000.0, 1.0, 100_000.0)
}

test "any study has axes that can be drawn" (
  records: List<Record>,
  curve: Curve,
  any_factory: Factory,
) {
  frame = Frame.around(split(tabulate(records), 2), curve, any_factory)
  expect F64(any_factory.warranty_hours) < frame.ages.high < 1e12
  expect 0.0 < frame.rates.low < frame.rates.high < 1e15
}
