import ./samples { rows_of }

// These are Freireich's remission times, the example in most textbooks.
const textbook =
  "6\n6\n6\n6+\n7\n9+\n10\n10+\n11+\n13\n16\n17+\n19+\n20+\n22\n23\n25+\n32+\n32+\n34+\n35+"

test "the estimate and its limits match the textbook's" {
  drops = estimate(rows_of(textbook)).filter(step => step.row.failed > 0)
  expect drops.map(step => step.row.at_risk) == [21, 17, 15, 12, 11, 7, 6]
  expect drops.map(step => step.working.to_fixed(3))
    == ["0.857", "0.807", "0.753", "0.690", "0.627", "0.538", "0.448"]
  expect (drops[0].low.to_fixed(3), drops[0].high.to_fixed(3)) == ("0.620", "0.952")
  expect (drops[6].low.to_fixed(3), drops[6].high.to_fixed(3)) == ("0.188", "0.680")
}

test "with no failures the estimate stays at 1, and with no survivors it reaches 0" {
  expect estimate(rows_of("5+\n9+ 4")).map(step => step.working) == [1.0, 1.0]
  expect estimate(rows_of("5\n9")).map(step => (step.working, step.row.at_risk))
    == [(0.5, 2), (0.0, 1)]
}

test "looking up an age" {
  steps = estimate(rows_of("10\n20+\n30\n40+"))
  ages = [9.0, 10.0, 20.0, 21.0, 40.0, 41.0]
  expect ages.map(age => working_at(steps, age) else -1.0) == [1.0, 0.75, 0.75, 0.75, 0.375, -1.0]
  expect ages.map(age => at_risk_at(steps, age)) == [4, 4, 3, 2, 1, 0]
  expect working_at([], 1.0) is none
}
