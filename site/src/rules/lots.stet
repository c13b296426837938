// Lots that were read at different times leave ranges that cross from one stretch of age into the
// next, and the records don't say which lot a survivor was in. This scales the rate that's expected
// in each stretch, until the records are likeliest. A large lot that was seldom read then only
// settles what those rates add up to, and can't drown out the parts that were read in between.
import ./ranges { Range }
import ./stretch { Stretch }

// Each stretch gets this much more of each, which keeps its scale above zero, and finite.
const least_failed = 0.01
pub const least_expected = 1e-9

const tolerance = 1e-9
const most_steps = 200

// Only this many ranges are told apart as lots, which bounds the work on long lists.
const most_crossings = 50

// The parts of one range, and the hazard in each stretch of a part that lasts right through it.
data Crossing { parts: Int, hazards: List<F64> }

pub type Lots { stretches: List<Stretch>, crossings: List<Crossing> }

// The ranges to tell apart as lots.
pub fn largest(take ranges: List<Range>) -> List<Range> {
  ranges.sort_by(range => -range.parts)
  ranges.truncate(most_crossings)
  ranges
}

// The stretches have to count every survivor, but leave out the parts in the `crossing` ranges,
// from where those start. `hazard` gives what one part meets in the ages that a range and a stretch
// have in common, at the rate that the stretches expect.
pub fn Lots.new(
  take stretches: List<Stretch>,
  crossing: [Range],
  hazard: fn(Range, Stretch) -> F64,
) -> Lots {
  crossings = crossing.map(range => Crossing {
    parts: range.parts,
    hazards: stretches.map(stretch => hazard(range, stretch)),
  })

  Lots { stretches, crossings }
}

// For each crossing range, how many parts are likeliest to have lasted through it in its lot.
pub fn Lots.likeliest_survivors(self) -> List<F64> {
  scales = @likeliest_scales()
  @crossings.map(it => it.survivors(scales))
}

fn Crossing.scaled_hazards(self, scales: [F64]) -> List<F64> {
  List.filled_by(scales.size, index => scales[index] * @hazards[index])
}

// How many parts lasted through the range, in the lot that these failed in.
fn Crossing.survivors(self, scales: [F64]) -> F64 {
  F64(@parts) / @scaled_hazards(scales).sum(it => it).expm1()
}

// How many times its expected rate each stretch is likeliest to have. This is Newton's method,
// since the simplex search is too slow for a verdict that follows a drag.
pub fn Lots.likeliest_scales(self) -> List<F64> {
  var scales = List.filled(@stretches.size, 1.0)
  for _ in 0..most_steps {
    changes = solve(@newton_equations(scales))

    // No step takes away more than nine tenths of a scale.
    share = 0.9 / max(0.9, -(changes.min() else 0.0))
    for index, change in changes { scales[index] *= 1.0 + share * change }
    if changes.all(change => change.abs() < tolerance) { break }
  }

  scales
}

// The deviance of one scale for all the stretches, against a scale for each.
pub fn Lots.unevenness(self) -> F64 {
  whole = Stretch {
    from: @stretches.map(it => it.from).min() else 0.0,
    to: @stretches.map(it => it.to).max() else 0.0,
    failed: @stretches.sum(it => it.failed),
    expected: @stretches.sum(it => it.expected),
  }

  crossings = @crossings.map(it => Crossing { ..it, hazards: [it.hazards.sum(each => each)] })
  2.0 * (Lots { stretches: [whole], crossings }.least_misfit() - @least_misfit())
}

// The negative logarithm of the likelihood, at the likeliest scales.
fn Lots.least_misfit(self) -> F64 {
  scales = @likeliest_scales()
  var total = @crossings.sum(it => F64(it.parts) * (it.survivors(scales) / F64(it.parts)).log1p())
  for index, stretch in @stretches {
    total += scales[index] * stretch.expected - stretch.failed * scales[index].ln()
  }

  total
}

// The unknowns are the scales' changes, each as a share of its scale. An equation has the
// curvatures of the likelihood's logarithm, and last its slope.
fn Lots.newton_equations(self, scales: [F64]) -> List<List<F64>> {
  var equations = List.filled(scales.size, List.filled(scales.size + 1, 0.0))
  for row, stretch in @stretches {
    (failed, expected) = (stretch.failed + least_failed, stretch.expected + least_expected)
    equations[row][row] = failed
    equations[row][scales.size] = failed - scales[row] * expected
  }

  for crossing in @crossings {
    (survivors, hazards) = (crossing.survivors(scales), crossing.scaled_hazards(scales))
    curvature = survivors * (1.0 + survivors / F64(crossing.parts))
    for row, hazard in hazards {
      for column, other in hazards { equations[row][column] += curvature * hazard * other }
      equations[row][scales.size] += survivors * hazard
    }
  }

  equations
}

// Gauss and Jordan's elimination. These equations are positive definite, so they need no pivoting.
fn solve(take equations: List<List<F64>>) -> List<F64> {
  size = equations.size
  for pivot in 0..size {
    for row in 0..size {
      if row == pivot { continue }
      factor = equations[row][pivot] / equations[pivot][pivot]
      for column in pivot..=size { equations[row][column] -= factor * equations[pivot][column] }
    }
  }

  List.filled_by(size, row => equations[row][size] / equations[row][row])
}
