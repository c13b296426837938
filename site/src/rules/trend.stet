// Checks whether the records' own rate falls with age, and whether it then rises again. These
// checks use no curve, and decide which causes a fit may have.
import ./life_table { Row, ranges_in }
import ./lots { Lots, largest }
import ./ranges { Range }
import ./spans { Span, split }
import ./stretch { Stretch, deviance }

// A change in the records' own rate of this many standard deviations is a fall or a rise.
const change_score = 3.0

// A run of neighboring spans has the rate `failed / hours`.
data Rate { failed: Int, hours: F64 }

// What's certain of one span. Failures are put as late as they could be for `most_hours`, and as
// early for `least_hours`.
data Bounds {
  from: F64,
  to: F64,
  singles: Int,
  most_hours: F64,
  least_hours: F64,
  first_survivor: F64?,
}

fn bounds_of(rows: [Row]) -> List<Bounds> {
  split(rows, 1).map(span => Bounds {
    from: span.from,
    to: span.to,
    singles: span.singles(),
    most_hours: span.part_hours(),
    least_hours: least_part_hours(span),
    first_survivor: span.rows.first_where(row => row.survived > 0)?.hours(),
  })
}

// A failure may have come at any time in its range, or if it has none, since the last one was
// found. This takes it to be at once.
fn least_part_hours(span: Span) -> F64 {
  var hours = span.part_hours(), last_failure = span.from
  for row in span.rows {
    hours -= F64(row.singles()) * (row.hours() - last_failure)
    if row.failed > 0 { last_failure = row.hours() }
  }

  hours - span.ranges.sum(range => range.doubtful_hours(span.from, span.to))
}

// Whether the records' rate up to some age is higher than in a run of spans just after it, by more
// than chance.
pub fn shows_fall(rows: [Row]) -> Bool { first_fall(bounds_of(rows), ranges_in(rows)) is not none }

// Where the first run to show a fall starts and ends.
fn first_fall(spans: [Bounds], ranges: [Range]) -> (Size, Size)? {
  for end in 2..=spans.size {
    for start in 1..end {
      if is_higher(spans[..start], spans[start..end], ranges) { return (start, end) }
    }
  }

  for cut in 1..spans.size {
    if is_higher_across_lots(spans[..cut], spans[cut..], ranges) { return (cut, cut + 1) }
  }

  none
}

// Whether the rate, once it has fallen, is higher in some run than in one just before it, by more
// than chance. A climb on the way to the first fall doesn't count.
pub fn shows_rise_again(rows: [Row]) -> Bool {
  (spans, ranges) = (bounds_of(rows), ranges_in(rows))
  (fall_start, fall_end) = first_fall(spans, ranges) else return false
  for cut in fall_end..spans.size {
    if is_higher_across_lots(spans[cut..], spans[..cut], ranges) { return true }
    for start in fall_start..cut {
      for end in cut + 1..=spans.size {
        if is_higher(spans[cut..end], spans[start..cut], ranges) { return true }
      }
    }
  }

  false
}

// The one rate is taken at its lowest and the other at its highest, so that finding failures late
// at an inspection can't pass for a change.
fn is_higher(these: [Bounds], those: [Bounds], ranges: [Range]) -> Bool {
  (high, low) = (at_lowest(these, ranges), at_highest(those, these, ranges))
  rate = F64(high.failed + low.failed) / (high.hours + low.hours)
  gap = deviance(F64(high.failed), rate * high.hours) + deviance(F64(low.failed), rate * low.hours)
  F64(high.failed) > rate * high.hours and gap.sqrt() > change_score
}

// Once one lot has left the test, the others' wide ranges can hide any change from `is_higher`. But
// that lot shows the rate up to its last readout, and the others' totals then show the rest. That's
// only fair if the two runs make up the whole test.
fn is_higher_across_lots(these: [Bounds], those: [Bounds], ranges: [Range]) -> Bool {
  ((from, to), beside) = (ages_of(these), ages_of(those))
  if not loses_survivors_before(max(to, beside.1), these, those) { return false }

  crossing = largest(ranges.filter(it => it.crosses(from, to)))
  if crossing.is_empty() { return false }

  lots = lots_in(these, those, ranges, crossing)
  scales = lots.likeliest_scales()
  scales[0] > scales[1] and lots.unevenness().sqrt() > change_score
}

// Makes a stretch of each run, and leaves the `crossing` ranges to be shared between them. Other
// failures go where they'd do least to show that `these` have the higher rate.
fn lots_in(these: [Bounds], those: [Bounds], ranges: [Range], crossing: [Range]) -> Lots {
  ((from, to), beside) = (ages_of(these), ages_of(those))
  surely = at_lowest(these, ranges)
  failed = these.sum(it => it.singles) + those.sum(it => it.singles) + ranges.sum(it => it.parts)

  // Both stretches expect the same rate, so that their scales can be compared. The search starts
  // from that rate, and the whole test's mean is near the answer.
  mean_rate = F64(failed) / (surely.hours + those.sum(it => it.most_hours))
  high = Stretch {
    from,
    to,
    failed: F64(surely.failed),
    expected: mean_rate * (surely.hours - crossing.sum(it => it.doubtful_hours(from, to))),
  }

  // The least hours already leave out those that are in any range.
  low = Stretch {
    from: beside.0,
    to: beside.1,
    failed: F64(failed - surely.failed - crossing.sum(it => it.parts)),
    expected: mean_rate * those.sum(it => it.least_hours),
  }

  Lots([high, low], crossing, (range, stretch) => {
    mean_rate * range.doubtful_hours(stretch.from, stretch.to) / F64(range.parts)
  })
}

fn ages_of(run: [Bounds]) -> (F64, F64) { (run[0].from, run[run.size - 1].to) }

// Counts only the failures that must have come in a run.
fn at_lowest(run: [Bounds], ranges: [Range]) -> Rate {
  (from, to) = ages_of(run)
  ranged = ranges.sum(it => if it.lies_in(from, to) { it.parts } else { 0 })
  Rate { failed: run.sum(it => it.singles) + ranged, hours: run.sum(it => it.most_hours) }
}

// Counts all that may have come in a run, except in a range that covers its neighbor too. That
// says nothing of which has the higher rate, and a large lot that was seldom read would drown out
// the rest. But if survivors left meanwhile, that lot may be all that stayed on test, which would
// pass for a fall. So then it counts in the later run.
fn at_highest(run: [Bounds], neighbor: [Bounds], ranges: [Range]) -> Rate {
  ((from, to), beside) = (ages_of(run), ages_of(neighbor))
  (start, end) = (min(from, beside.0), max(to, beside.1))
  counts_all = from > start and loses_survivors_before(end, run, neighbor)
  ranged = ranges.sum(it => {
    if it.overlaps(from, to) and (counts_all or not it.covers(start, end)) { it.parts } else { 0 }
  })

  Rate { failed: run.sum(it => it.singles) + ranged, hours: run.sum(it => it.least_hours) }
}

// Whether any survivors left the test before this age, in either of two runs.
fn loses_survivors_before(age: F64, these: [Bounds], those: [Bounds]) -> Bool {
  these.any(it => it.has_survivor_before(age)) or those.any(it => it.has_survivor_before(age))
}

fn Bounds.has_survivor_before(self, age: F64) -> Bool { @first_survivor is some(it) and it < age }
