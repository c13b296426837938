// What the records themselves say about survival, by Kaplan and Meier's method. At each age, the
// estimate drops by the share of the parts at risk that failed there.
import ./life_table { Row }

// A normal variable is within this many standard deviations of its mean 95% of the time.
const z_95 = 1.959964

// The share that's `working` just after a row's age, and its 95% confidence limits.
pub data Step { row: Row, working: F64, low: F64, high: F64 }

pub fn estimate(rows: [Row]) -> List<Step> {
  claim result.size == rows.size
  claim every i in 0..rows.size { result[i].row == rows[i] }

  // Tests that end with their parts still working never move the estimate.
  claim every i in 0..rows.size {
    if rows[i].failed == 0 { identical(result[i].working, working_before(result, i)) }
  }

  var steps = List<Step>(), working = 1.0, variance = 0.0
  for row in rows {
    if row.failed > 0 {
      (at_risk, left) = (F64(row.at_risk), F64(row.at_risk - row.failed))
      working *= left / at_risk
      variance += F64(row.failed) / (at_risk * left)
    }

    (low, high) = limits(working, variance)
    steps.push(Step { row, working, low, high })
  }

  steps
}

pub fn working_before(steps: [Step], index: Size) -> F64 {
  if index == 0 { 1.0 } else { steps[index - 1].working }
}

// Greenwood's variance is applied on the log-log scale, which keeps both limits between 0 and 1.
// It has nothing to say before the first failure, or once every part has failed.
fn limits(working: F64, variance: F64) -> (F64, F64) {
  if not 0.0 < working < 1.0 { return (working, working) }
  spread = (z_95 * variance.sqrt() / -working.ln()).exp()
  (working.pow(spread), working.pow(1.0 / spread))
}

// The records say nothing about an age that no part reached, so the answer there is none.
pub fn working_at(steps: [Step], age: F64) -> F64? {
  if age > (try steps.last()).row.hours() { return none }
  working_before(steps, steps.partition_point(step => step.row.hours() <= age))
}

pub fn at_risk_at(steps: [Step], age: F64) -> Int {
  steps.get(steps.partition_point(step => step.row.hours() < age))?.row.at_risk else 0
}
