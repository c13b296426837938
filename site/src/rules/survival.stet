// What the records themselves say about survival, by Kaplan and Meier's method. At each age, the
// estimate drops by the share of the parts at risk that failed there.
import ./life_table { Row, ending_at, reaching, tabulate }
import ./records { Record }

// A normal variable is within this many standard deviations of its mean 95% of the time.
const z_95 = 1.959964

// The share that's `working` just after a row's age, and its 95% confidence limits.
pub data Step { row: Row, working: F64, low: F64, high: F64 }

// The estimate starts at 1.
spec fn share_before(steps: [Step], index: Int) -> F64 {
  if 0 < index <= steps.size { steps[index - 1].working } else { 1.0 }
}

// Whether a share loses `failed / at_risk` of itself, to within rounding.
spec fn drops_by(before: F64, after: F64, failed: Int, at_risk: Int) -> Bool {
  opaque
  0.0 <= after <= before <= 1.0
    and (before - after - before * F64(failed) / F64(at_risk)).abs() <= 1e-14
}

pub fn estimate(rows: [Row]) -> List<Step> {
  claim result.size == rows.size
  claim every i in 0..rows.size { result[i].row == rows[i] }

  // Tests that end with their parts still working never move the estimate.
  claim every i in 0..rows.size {
    if rows[i].failed == 0 { identical(result[i].working, share_before(result, i)) }
  }

  // Failures take their share of it, out of all the parts at risk.
  claim every i in 0..rows.size {
    if rows[i].failed > 0 {
      drops_by(share_before(result, i), result[i].working, rows[i].failed, rows[i].at_risk)
    }
  }

  var steps = List<Step>(), working = 1.0, variance = 0.0
  for row in rows {
    invariant identical(working, share_before(steps, steps.size))

    if row.failed > 0 {
      working = after_failures(working, row)
      variance += F64(row.failed) / (F64(row.at_risk) * F64(row.at_risk - row.failed))
    }

    (low, high) = limits(working, variance)
    steps.push(Step { row, working, low, high })
  }

  steps
}

fn after_failures(working: F64, row: Row) -> F64 {
  proved require 0.0 <= working <= 1.0 and row.failed > 0

  claim 0.0 <= result <= 1.0
  claim drops_by(working, result, row.failed, row.at_risk)

  lasting = F64(row.at_risk - row.failed) / F64(row.at_risk)
  prove 0.0 <= F64(row.at_risk - row.failed) <= F64(row.at_risk)
  working * lasting
}

// From the records to the estimate, a survivor is among those at risk and never among the failures.
pub proof fn drops_follow_the_records(records: [Record]) {
  claim if tabulate(records) returns rows and estimate(rows) returns steps {
    every i, step in steps {
      failed = ending_at(records, step.row.age, :failed)
      if failed == 0 {
        identical(step.working, share_before(steps, i))
      } else {
        drops_by(share_before(steps, i), step.working, failed, reaching(records, step.row.age))
      }
    }
  }
}

pub fn working_before(steps: [Step], index: Size) -> F64 {
  if index == 0 { 1.0 } else { steps[index - 1].working }
}

// Greenwood's variance is applied on the log-log scale, which keeps both limits between 0 and 1.
// It has nothing to say before the first failure, or once every part has failed.
fn limits(working: F64, variance: F64) -> (F64, F64) {
  if not 0.0 < working < 1.0 { return (working, working) }
  spread = (z_95 * variance.sqrt() / -working.ln()).exp()
  (working.pow(spread), working.pow(1.0 / spread))
}

// The records say nothing about an age that no part reached, so the answer there is none.
pub fn working_at(steps: [Step], age: F64) -> F64? {
  if age > (try steps.last()).row.hours() { return none }
  working_before(steps, steps.partition_point(step => step.row.hours() <= age))
}

pub fn at_risk_at(steps: [Step], age: F64) -> Int {
  steps.get(steps.partition_point(step => step.row.hours() < age))?.row.at_risk else 0
}
