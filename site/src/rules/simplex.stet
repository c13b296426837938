// Nelder and Mead's search for the lowest point of a function. It needs no derivatives, and rolls a
// simplex of trial points downhill.

const tolerance = 1e-7
const steps_per_dimension = 150

pub data Trial { point: List<F64>, cost: F64 }

// The first trial points lie `reach` from the start, along each axis.
pub fn minimize(start: [F64], reach: F64, cost: fn([F64]) -> F64) -> Trial {
  var trials: List<Trial> = [try_point(start, cost)]
  for axis in 0..start.size {
    var point: List<F64> = start
    point[axis] += reach
    trials.push(try_point(point, cost))
  }

  trials.sort_by(trial => trial.cost)
  for _ in 0..steps_per_dimension * start.size {
    if trials[start.size].cost - trials[0].cost < tolerance { break }
    roll(edit trials, cost)
    trials.sort_by(trial => trial.cost)
  }

  trials[0]
}

fn try_point(take point: List<F64>, cost: fn([F64]) -> F64) -> Trial {
  found = cost(point)
  Trial { point, cost: if found.is_nan() { F64.infinity() } else { found } }
}

// Replaces the worst of the sorted trials with a better point on its line through the others'
// center. If there's none, it draws them all toward the best.
fn roll(edit trials: List<Trial>, cost: fn([F64]) -> F64) {
  last = trials.size - 1
  worst = copy trials[last]
  middle = center(trials[..last])

  mirrored = try_point(along(middle, worst.point, -1.0), cost)
  if mirrored.cost < trials[0].cost {
    stretched = try_point(along(middle, worst.point, -2.0), cost)
    trials[last] = if stretched.cost < mirrored.cost { stretched } else { mirrored }
  } else if mirrored.cost < trials[last - 1].cost {
    trials[last] = mirrored
  } else {
    side = if mirrored.cost < worst.cost { -0.5 } else { 0.5 }
    pulled = try_point(along(middle, worst.point, side), cost)
    if pulled.cost < min(mirrored.cost, worst.cost) {
      trials[last] = pulled
    } else {
      shrink(edit trials, cost)
    }
  }
}

fn shrink(edit trials: List<Trial>, cost: fn([F64]) -> F64) {
  for index in 1..trials.size {
    trials[index] = try_point(along(trials[0].point, trials[index].point, 0.5), cost)
  }
}

fn center(trials: [Trial]) -> List<F64> {
  List.filled_by(trials[0].point.size, axis => trials.sum(it => it.point[axis]) / F64(trials.size))
}

fn along(from: [F64], to: [F64], share: F64) -> List<F64> {
  List.filled_by(from.size, axis => from[axis] + share * (to[axis] - from[axis]))
}

test "it finds the bottom of Rosenbrock's curved valley" {
  best =
    minimize([-1.2, 1.0], 0.5, p => (1.0 - p[0]).powi(2) + 100.0 * (p[1] - p[0] * p[0]).powi(2))
  expect best.point.all(x => x.is_near(1.0, 0.01))
}
