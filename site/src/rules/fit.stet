// Finds the curve under which the records are likeliest. A cause is only kept if it explains enough
// to pay for its settings, so noise in the records doesn't turn into a case for burn-in.
import ./curve { Cause, Curve, EarlyFailures, Life, RandomFailures, WearOut, million }
import ./life_table { Row, ranges_in, unwatched_until }
import ./ranges { Range }
import ./records { Ending, in_hours }
import ./setting { Setting }
import ./simplex
import ./trend { shows_fall, shows_rise_again }

// Tests that ended within this ratio of each other are pooled, which bounds the work on long lists.
const pool_width = 1.02

// Wear-out that's all in the last range fits a little better for every step toward a sheer wall,
// which would have every part dead just after the test. So with ranges, a search counts this much
// misfit for each step of the wear shape's logarithm. That's too little to move a shape that the
// records show.
const steepness_price = 0.25

// With more ranges than this, the long search is made on a sketch of them.
const most_ranges = 200

// A sketch sorts ranges into this many bins for each step in the logarithm of their end, and of
// their width. So those in one bin end within about 5% of each other, and their widths are within
// about 28%. The widths can be coarser, since where failures came matters more than how surely.
const end_bins = 20.0
const width_bins = 4.0

// A search's first trials make each setting about a third smaller.
const first_step = -0.4

// `early_reach` places the early failures between the first failure and the last test, on a
// logarithmic scale.
data Start { early_reach: F64, wear_shape: F64 }

// A search can settle in a shallow dip, where one wall of the tub does another cause's work. So the
// starts are far apart: a gentle tub, one with steep walls at its two ends, and one whose early
// failures last into the middle of the test.
const starts: List<Start> = [
  Start { early_reach: 0.3, wear_shape: 2.5 },
  Start { early_reach: 0.05, wear_shape: 7.0 },
  Start { early_reach: 0.6, wear_shape: 5.0 },
]

const mixes: List<List<Cause>> = [
  [:random],
  [:wear_out],
  [:early],
  [:random, :wear_out],
  [:early, :random],
  [:early, :wear_out],
  [:early, :random, :wear_out],
]

// Parts whose tests ended in the same way, at about this age. With `since`, they have a range or
// were found at an inspection, and failed somewhere between that age and this one.
data Pool { age: F64, parts: Int, since: F64? = none }

data Evidence {
  failed: List<Pool>,
  survived: List<Pool>,
  least_early_life: Life,
  range_count: Size,
}

data Candidate { curve: Curve, misfit: F64 }

// Records with no failures favor no curve at all, and the answer for them is none.
pub fn fit(rows: [Row]) -> Curve? {
  claim (result is none) == rows.all(row => row.failed == 0)

  // Whatever the search finds, records whose own rate doesn't fall get no case for burn-in.
  claim if result is some(curve) and not shows_fall(rows) { curve.never_falls() }

  // Nor do records whose rate falls and never rises again get any wear-out.
  claim if result is some(curve) and shows_fall(rows) and not shows_rise_again(rows) {
    not curve.wear_out.is_on
  }

  var curve = try likeliest(rows)
  for each in Setting.all {
    setting.set_rounded(edit curve, each, setting.get(curve, each))
  }

  curve
}

// The fit, before its settings are rounded.
fn likeliest(rows: [Row]) -> Curve? {
  // Nothing shows how soon failures in a range from 0 came, and too short a burn-in costs more than
  // too long a one.
  claim if result is some(curve) and unwatched_until(rows) is some(end) {
    curve.early.life >= in_hours(end) / 4.0
  }

  evidence = evidence_in(rows)
  if evidence.failed.is_empty() { return none }

  // Early failures can also patch a curve that's a poor match for a rising rate, and with enough
  // parts that would pay for them. So they're only tried if the records' own rate falls.
  falls = shows_fall(rows)

  // In the same way, a steep wall would explain a few failures that were found late in a test.
  stays_low = falls and not shows_rise_again(rows)
  needs_sketch = evidence.range_count > most_ranges
  searched = if needs_sketch { evidence.sketch() } else { copy evidence }
  var candidates = List<Candidate>()
  for causes in mixes {
    invariant every it in candidates { it.curve.early.life >= searched.least_early_life }

    if causes.has(:early) and not falls { continue }
    if causes.has(:wear_out) and stays_low { continue }
    candidates.push(best_with(causes, searched))
  }

  best = try candidates.min_by(it => it.misfit + in_use(it.curve).sum(each => evidence.price(each)))
  if needs_sketch { improve(best.curve, evidence).curve } else { best.curve }
}

// The curve that takes the place of `before` when new records are fitted.
pub fn refit(before: Curve, rows: [Row]) -> Curve {
  spec has_failures = rows.any(row => row.failed > 0)

  // Records with no failures make no case for burn-in, whatever the curve before them did.
  claim has_failures or result.never_falls()

  // Nor do they say anything else about the curve.
  claim has_failures or identical(result, Curve {
    ..before,
    early: EarlyFailures { ..before.early, is_on: result.early.is_on },
  })

  claim if has_failures { identical(fit(rows), some(result)) }

  fit(rows) else Curve { ..before, early: EarlyFailures { ..before.early, is_on: false } }
}

// The search sees nothing of the records but this.
fn evidence_in(rows: [Row]) -> Evidence {
  // Every part is weighed once, and a survivor is never among the failures.
  claim result.failed.sum(pool => pool.parts) == rows.sum(row => row.failed)
  claim result.survived.sum(pool => pool.parts) == rows.sum(row => row.survived)
  claim result.failed.is_empty() == rows.all(row => row.failed == 0)

  // Ranges aren't pooled with anything, which could move a failure outside its own.
  claim every row in rows {
    every range in row.ranges {
      result.failed.any(pool => {
        pool.parts == range.parts
          and identical(pool.since, some(in_hours(range.since)))
          and identical(pool.age, in_hours(range.age))
      })
    }
  }

  ranged = ranges_in(rows).map(pool_of)
  Evidence {
    failed: pooled(rows, :failed) + ranged,
    survived: pooled(rows, :survived),
    least_early_life: max(in_hours(unwatched_until(rows) else 0) / 4.0, Setting.early_life.low),
    range_count: ranged.size,
  }
}

fn pool_of(range: Range) -> Pool {
  Pool { age: range.to(), parts: range.parts, since: range.from() }
}

// The parts that have a single age.
fn pooled(rows: [Row], ending: Ending) -> List<Pool> {
  claim every pool in result { pool.parts > 0 }
  claim if ending == :failed { result.sum(it => it.parts) == rows.sum(row => row.singles()) }
  claim if ending == :survived { result.sum(it => it.parts) == rows.sum(row => row.survived) }

  var pools = List<Pool>(), pool_end = 0.0, previous = 0.0
  for row in rows {
    (age, parts) = (row.hours(), if ending == :failed { row.singles() } else { row.survived })
    since = if ending == :failed { row.failed_since(previous) } else { none }
    if row.failed > 0 { previous = age }
    if parts == 0 { continue }
    if since is not none {
      pools.push(Pool { age, parts, since })
    } else if age > pool_end {
      pools.push(Pool { age, parts })
      pool_end = age * pool_width
    } else {
      edit pool = pools[pools.size - 1]
      pool.parts += parts
      pool.age += (age - pool.age) * F64(parts) / F64(pool.parts)
    }
  }

  pools
}

// Pools the failures that came between two ages, whether in a range or at an inspection, if they
// have about the same end and the same width on a logarithmic scale. That blurs them, so it's only
// good for choosing the causes, and for where to start the last search.
fn Evidence.sketch(self) -> Evidence {
  var alike = Map<(Int, Int), List<Pool>>()
  for pool in @failed {
    since = pool.since else continue
    (end, width) = (pool.age.ln() * end_bins, (pool.age / since).ln().ln() * width_bins)
    alike.get_or_insert((end.floor().to_int_clamped(), width.floor().to_int_clamped()), [])
      .push(pool)
  }

  merged = alike.map((_, pools) => {
    parts = pools.sum(pool => pool.parts)
    age = pools.sum(pool => F64(pool.parts) * pool.age) / F64(parts)
    Pool {
      age,
      parts,
      since: pools.sum(pool => F64(pool.parts) * (pool.since else 0.0)) / F64(parts),
    }
  })

  Evidence { ..self, failed: @failed.filter(pool => pool.since is none) + merged }
}

fn Evidence.failures(self) -> F64 { F64(@failed.sum(pool => pool.parts)) }

// The negative logarithm of the likelihood. Every part had to last as long as it did, but only a
// failure says anything about the rate at its last moment. One that was found when the test ended
// doesn't say even that, or the likeliest curve would have a sheer wall there.
fn Evidence.misfit(self, curve: Curve) -> F64 {
  @failed.sum(pool => F64(pool.parts) * pool.surprise(curve))
    + @survived.sum(pool => F64(pool.parts) * curve.hazard(pool.age))
}

fn Pool.surprise(self, curve: Curve) -> F64 {
  match @since {
    some(since) => curve.hazard(since) - curve.failing(since, @age).ln()
    none => curve.hazard(@age) - curve.rate(@age).ln()
  }
}

// How much misfit a setting has to remove. For the walls of the tub, that's the Bayesian
// information criterion, with a minimum for records that have few failures. The floor is cheap,
// since without it the early failures stretch out to explain the middle of life, and call for too
// long a burn-in.
fn Evidence.price(self, each: Setting) -> F64 {
  if each.cause == :random { 0.25 } else { max(@failures().ln() / 2.0, 1.5) }
}

fn Evidence.steepness(self, curve: Curve) -> F64 {
  if @range_count > 0 and curve.wear_out.is_on {
    steepness_price * curve.wear_out.shape.ln()
  } else {
    0.0
  }
}

fn in_use(curve: Curve) -> List<Setting> { Setting.all.filter(it => curve.has(it.cause)) }

// Searches from each start, and then once more from the best, since a simplex can collapse short of
// the bottom.
fn best_with(causes: [Cause], evidence: Evidence) -> Candidate {
  claim result.curve.early.is_on == causes.has(:early)
  claim result.curve.wear_out.is_on == causes.has(:wear_out)
  claim result.curve.early.life >= evidence.least_early_life

  candidates = starts.map(start => {
    var guess = first_guess(evidence, start)
    for cause in Cause.all { guess.switch(cause, causes.has(cause)) }

    // A search never switches a cause, so the claims rest on these two facts.
    prove guess.early.is_on == causes.has(:early)
    prove guess.wear_out.is_on == causes.has(:wear_out)
    improve(guess, evidence)
  })

  best = candidates.min_by(it => it.misfit) else panic("each start gives a candidate")
  improve(best.curve, evidence)
}

// These numbers are rough, since the search moves on from them. But a cause that the fit leaves out
// keeps them, and the page shows them in its fields.
fn first_guess(evidence: Evidence, start: Start) -> Curve {
  pools = evidence.failed + evidence.survived
  first = evidence.failed.map(pool => pool.age).min() else panic("some part has failed")
  longest = pools.map(pool => pool.age).max() else first
  early_life = first * (longest / first).pow(start.early_reach)
  failed_early = evidence.failed.sum(pool => if pool.age <= early_life { pool.parts } else { 0 })
  mean_rate = evidence.failures() / pools.sum(pool => F64(pool.parts) * pool.age)

  var curve = Curve {
    early: EarlyFailures { percent: 1.0, life: 1.0, shape: 0.6 },
    random: RandomFailures { per_million_hours: 1.0 },
    wear_out: WearOut { life: 1.0, shape: start.wear_shape },
  }

  // Some weak parts outlast their life, so there are a fifth more than have failed by then.
  weak_percent = 100.0 * 1.2 * F64(failed_early) / F64(pools.sum(pool => pool.parts))
  setting.set(edit curve, :weak_percent, weak_percent)
  setting.set(edit curve, :early_life, early_life)

  // The mean rate is that of all three causes, so the floor gets a third of it.
  setting.set(edit curve, :random_rate, mean_rate * million / 3.0)

  // A test usually ends before most parts have worn out, so their life is put a little past it.
  setting.set(edit curve, :wear_life, longest * 1.3)
  curve
}

// The search is over the settings' logarithms, so that a step means as much to each of them.
fn improve(start: Curve, evidence: Evidence) -> Candidate {
  claim result.curve.has_causes_of(start)
  claim result.curve.early.life >= evidence.least_early_life

  settings = in_use(start)
  logarithms = settings.map(it => setting.get(start, it).ln())
  best = simplex.minimize(logarithms, first_step, point => {
    curve = moved(start, settings, point, evidence.least_early_life)
    evidence.misfit(curve) + evidence.steepness(curve)
  })

  curve = moved(start, settings, best.point, evidence.least_early_life)

  Candidate { misfit: best.cost - evidence.steepness(curve), curve }
}

fn moved(start: Curve, settings: [Setting], logarithms: [F64], least_early_life: Life) -> Curve {
  claim result.has_causes_of(start)
  claim result.early.life >= least_early_life

  var curve = start
  for index, each in settings { setting.set(edit curve, each, logarithms[index].exp()) }
  curve.early.life = max(curve.early.life, least_early_life)
  curve
}
