// Lots that were read at different times leave ranges that cross from one stretch of age into the
// next, and the records don't say which lot a survivor was in. This gives each stretch the rate
// under which the records are likeliest. A large lot that was seldom read then only settles what
// those rates add up to, and can't drown out the parts that were read in between.
import ./ranges { Range }

// Each stretch gets this much more of each, which keeps its rate above zero, and finite.
const least_failed = 0.01
pub const least_exposure = 1e-9

const tolerance = 1e-9
const most_steps = 200

// Only this many ranges are told apart as lots, which bounds the work on long lists.
const most_crossings = 50

// An exposure is the number of failures to expect at a rate of 1.
pub data Stretch { failed: F64, exposure: F64 }

// The parts of one range, and the exposure in each stretch of a part that lasts right through it.
pub data Crossing { parts: Int, exposures: List<F64> }

// The stretches leave out the crossings' parts, from where their ranges start.
pub data Lots { stretches: List<Stretch>, crossings: List<Crossing> }

pub fn largest(take ranges: List<Range>) -> List<Range> {
  ranges.sort_by(range => -range.parts)
  ranges.truncate(most_crossings)
  ranges
}

fn Crossing.hazards(self, rates: [F64]) -> List<F64> {
  List.filled_by(rates.size, index => rates[index] * @exposures[index])
}

// How many parts lasted through the range, in the lot that these failed in.
pub fn Crossing.survivors(self, rates: [F64]) -> F64 {
  F64(@parts) / @hazards(rates).sum(it => it).expm1()
}

// This is Newton's method, since the simplex search is too slow for a verdict that follows a drag.
pub fn Lots.likeliest_rates(self) -> List<F64> {
  var rates = List.filled(@stretches.size, 1.0)
  for _ in 0..most_steps {
    changes = solve(@newton_equations(rates))

    // No step takes away more than nine tenths of a rate.
    share = 0.9 / max(0.9, -(changes.min() else 0.0))
    for index, change in changes { rates[index] *= 1.0 + share * change }
    if changes.all(change => change.abs() < tolerance) { break }
  }

  rates
}

// The deviance of one rate for all the stretches, against a rate for each.
pub fn Lots.unevenness(self) -> F64 {
  whole = Stretch {
    failed: @stretches.sum(it => it.failed),
    exposure: @stretches.sum(it => it.exposure),
  }

  crossings = @crossings.map(it => Crossing { ..it, exposures: [it.exposures.sum(each => each)] })
  2.0 * (Lots { stretches: [whole], crossings }.least_misfit() - @least_misfit())
}

// The negative logarithm of the likelihood, at the likeliest rates.
fn Lots.least_misfit(self) -> F64 {
  rates = @likeliest_rates()
  var total = @crossings.sum(it => F64(it.parts) * (it.survivors(rates) / F64(it.parts)).log1p())
  for index, stretch in @stretches {
    total += rates[index] * stretch.exposure - stretch.failed * rates[index].ln()
  }

  total
}

// The unknowns are the rates' changes, each as a share of its rate. An equation has the curvatures
// of the likelihood's logarithm, and last its slope.
fn Lots.newton_equations(self, rates: [F64]) -> List<List<F64>> {
  var equations = List.filled(rates.size, List.filled(rates.size + 1, 0.0))
  for row, stretch in @stretches {
    (failed, exposure) = (stretch.failed + least_failed, stretch.exposure + least_exposure)
    equations[row][row] = failed
    equations[row][rates.size] = failed - rates[row] * exposure
  }

  for crossing in @crossings {
    (survivors, hazards) = (crossing.survivors(rates), crossing.hazards(rates))
    curvature = survivors * (1.0 + survivors / F64(crossing.parts))
    for row, hazard in hazards {
      for column, other in hazards { equations[row][column] += curvature * hazard * other }
      equations[row][rates.size] += survivors * hazard
    }
  }

  equations
}

// Gauss and Jordan's elimination. These equations are positive definite, so they need no pivoting.
fn solve(take equations: List<List<F64>>) -> List<F64> {
  size = equations.size
  for pivot in 0..size {
    for row in 0..size {
      if row == pivot { continue }
      factor = equations[row][pivot] / equations[pivot][pivot]
      for column in pivot..=size { equations[row][column] -= factor * equations[pivot][column] }
    }
  }

  List.filled_by(size, row => equations[row][size] / equations[row][row])
}
