import ./records { Ending, Hours }
import ./samples { rows_of }

// These are Freireich's remission times, the example in most textbooks.
const textbook =
  "6\n6\n6\n6+\n7\n9+\n10\n10+\n11+\n13\n16\n17+\n19+\n20+\n22\n23\n25+\n32+\n32+\n34+\n35+"

test "the estimate and its limits match the textbook's" {
  drops = estimate(rows_of(textbook)).filter(step => step.row.failed > 0)
  expect drops.map(step => step.row.at_risk) == [21, 17, 15, 12, 11, 7, 6]
  expect drops.map(step => step.working.to_fixed(3))
    == ["0.857", "0.807", "0.753", "0.690", "0.627", "0.538", "0.448"]
  expect (drops[0].low.to_fixed(3), drops[0].high.to_fixed(3)) == ("0.620", "0.952")
  expect (drops[6].low.to_fixed(3), drops[6].high.to_fixed(3)) == ("0.188", "0.680")
}

test "with no failures the estimate stays at 1, and with no survivors it reaches 0" {
  expect estimate(rows_of("5+\n9+ 4")).map(step => step.working) == [1.0, 1.0]
  expect estimate(rows_of("5\n9")).map(step => (step.working, step.row.at_risk))
    == [(0.5, 2), (0.0, 1)]
}

test "looking up an age" {
  steps = estimate(rows_of("10\n20+\n30\n40+"))
  ages = [9.0, 10.0, 20.0, 21.0, 40.0, 41.0]
  expect ages.map(age => working_at(steps, age) else -1.0) == [1.0, 0.75, 0.75, 0.75, 0.375, -1.0]
  expect ages.map(age => at_risk_at(steps, age)) == [4, 4, 3, 2, 1, 0]
  expect working_at([], 1.0) is none
}

// With so few ages, failures and survivors often tie.
data Part { age: Int, ending: Ending } where 1 <= age <= 6

fn steps_of(parts: [Part]) -> List<Step> {
  estimate(tabulate(parts.map(it => Record { age: Hours.units(it.age * 1000), ending: it.ending })))
}

// This is Efron's way to the same estimate, with no life table and no product. Each part starts
// with an equal weight, and a survivor hands its weight on to those that outlast it. A failure at
// the survivor's own age comes first, and gets none.
fn weight_failed_by(parts: [Part], age: F64) -> F64 {
  in_order = parts.sorted_by(it => (it.age, it.ending == :survived))
  var weights = List.filled(parts.size, 1.0 / F64(parts.size)), failed = 0.0
  for at, part in in_order {
    if part.ending == :survived {
      for later in at + 1..parts.size { weights[later] += weights[at] / F64(parts.size - at - 1) }
    } else if F64(part.age) <= age {
      failed += weights[at]
    }
  }

  failed
}

test "at any age, the estimate and the parts at risk are those found part by part" (
  parts: List<Part>,
) {
  steps = steps_of(parts)
  for age in List.filled_by(14, half => F64(half) / 2.0) {
    at_risk = parts.count(it => F64(it.age) >= age)
    expect at_risk_at(steps, age) == at_risk
    expect (working_at(steps, age) is none) == (at_risk == 0)
    if working_at(steps, age) is some(working) {
      expect working.is_near(1.0 - weight_failed_by(parts, age), 1e-12)
    }
  }
}

test "the estimate lies between counting every survivor as failed and as lasting for ever" (
  records: List<Record>,
) {
  parts = F64(records.sum(it => it.parts))
  for step in estimate(tabulate(records)) {
    ended = records.filter(it => it.age <= step.row.age)
    expect step.working >= 1.0 - F64(ended.sum(it => it.parts)) / parts - 1e-12
    expect step.working <= 1.0 - F64(ended.sum(it => it.parts_that(:failed))) / parts + 1e-12
    expect 0.0 <= step.low <= step.working <= step.high <= 1.0
  }
}
