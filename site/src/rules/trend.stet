// Checks whether the records' own rate falls with age, and whether it then rises again. These
// checks use no curve, and decide which causes a fit may have.
import ./life_table { Row, ranges_in }
import ./lots { Crossing, Lots, Stretch, largest }
import ./ranges { Range }
import ./spans { Span, split }
import ./stretch { deviance }

// A change in the records' own rate of this many standard deviations is a fall or a rise.
const change_score = 3.0

data Exposure { failed: Int, hours: F64 }

// Failures are put as late as they could be for `most_hours`, and as early for `least_hours`.
data Bounds {
  from: F64,
  to: F64,
  singles: Int,
  most_hours: F64,
  least_hours: F64,
  first_survivor: F64?,
}

fn bounds_of(rows: [Row]) -> List<Bounds> {
  split(rows, 1).map(span => Bounds {
    from: span.from,
    to: span.to,
    singles: span.singles(),
    most_hours: span.part_hours(),
    least_hours: least_part_hours(span),
    first_survivor: span.rows.first_where(row => row.survived > 0)?.hours(),
  })
}

// A failure may have come at any time in its range, or if it has none, since the last one was
// found. This takes it to be at once.
fn least_part_hours(span: Span) -> F64 {
  var hours = span.part_hours(), last_failure = span.from
  for row in span.rows {
    hours -= F64(row.singles()) * (row.hours() - last_failure)
    if row.failed > 0 { last_failure = row.hours() }
  }

  hours - span.ranges.sum(range => range.doubtful_hours(span.from, span.to))
}

// Whether the records' rate up to some age is higher than in a stretch just after it, by more than
// chance.
pub fn shows_fall(rows: [Row]) -> Bool { first_fall(bounds_of(rows), ranges_in(rows)) is not none }

// Where the first stretch to show a fall starts and ends.
fn first_fall(spans: [Bounds], ranges: [Range]) -> (Size, Size)? {
  for end in 2..=spans.size {
    for start in 1..end {
      if is_higher(spans[..start], spans[start..end], ranges) { return (start, end) }
    }
  }

  for cut in 1..spans.size {
    if is_higher_across_lots(spans[..cut], spans[cut..], ranges) { return (cut, cut + 1) }
  }

  none
}

// Whether the rate, once it has fallen, is higher in some stretch than in one just before it, by
// more than chance. A climb on the way to the first fall doesn't count.
pub fn shows_rise_again(rows: [Row]) -> Bool {
  (spans, ranges) = (bounds_of(rows), ranges_in(rows))
  (fall_start, fall_end) = first_fall(spans, ranges) else return false
  for cut in fall_end..spans.size {
    if is_higher_across_lots(spans[cut..], spans[..cut], ranges) { return true }
    for start in fall_start..cut {
      for end in cut + 1..=spans.size {
        if is_higher(spans[cut..end], spans[start..cut], ranges) { return true }
      }
    }
  }

  false
}

// The one rate is taken at its lowest and the other at its highest, so that finding failures late
// at an inspection can't pass for a change.
fn is_higher(these: [Bounds], those: [Bounds], ranges: [Range]) -> Bool {
  (high, low) = (at_lowest(these, ranges), at_highest(those, these, ranges))
  rate = F64(high.failed + low.failed) / (high.hours + low.hours)
  gap = deviance(F64(high.failed), rate * high.hours) + deviance(F64(low.failed), rate * low.hours)
  F64(high.failed) > rate * high.hours and gap.sqrt() > change_score
}

// Once one lot has left the test, the others' wide ranges can hide any change from `is_higher`. But
// that lot shows the rate up to its last readout, and the others' totals then show the rest. That's
// only fair if the two stretches make up the whole test. Other failures go where they'd show least.
fn is_higher_across_lots(these: [Bounds], those: [Bounds], ranges: [Range]) -> Bool {
  ((from, to), beside) = (ages_of(these), ages_of(those))
  some_left = (these + those).any(it => it.loses_survivors_before(max(to, beside.1)))
  if not some_left { return false }

  wide = largest(ranges.filter(it => it.crosses(from, to)))
  if wide.is_empty() { return false }

  high = at_lowest(these, ranges)
  failed = these.sum(it => it.singles) + those.sum(it => it.singles) + ranges.sum(it => it.parts)
  mean_rate = F64(failed) / (high.hours + those.sum(it => it.most_hours))
  lots = Lots {
    stretches: [
      Stretch {
        failed: F64(high.failed),
        exposure: mean_rate * (high.hours - wide.sum(it => it.doubtful_hours(from, to))),
      },
      Stretch {
        failed: F64(failed - high.failed - wide.sum(it => it.parts)),
        exposure: mean_rate * those.sum(it => it.least_hours),
      },
    ],
    crossings: wide.map(range => Crossing {
      parts: range.parts,
      exposures: [(from, to), beside].map(
        ((start, end)) => mean_rate * range.doubtful_hours(start, end) / F64(range.parts)
      ),
    }),
  }

  rates = lots.likeliest_rates()
  rates[0] > rates[1] and lots.unevenness().sqrt() > change_score
}

fn ages_of(stretch: [Bounds]) -> (F64, F64) { (stretch[0].from, stretch[stretch.size - 1].to) }

// Counts only the failures that must have come in a stretch.
fn at_lowest(stretch: [Bounds], ranges: [Range]) -> Exposure {
  (from, to) = ages_of(stretch)
  ranged = ranges.sum(it => if it.lies_in(from, to) { it.parts } else { 0 })
  Exposure {
    failed: stretch.sum(it => it.singles) + ranged,
    hours: stretch.sum(it => it.most_hours),
  }
}

// Counts all that may have come in a stretch, except in a range that covers its neighbor too. That
// says nothing of which has the higher rate, and a large lot that was seldom read would drown out
// the rest. But if survivors left meanwhile, that lot may be all that stayed on test, which would
// pass for a fall. So then it counts in the later stretch.
fn at_highest(stretch: [Bounds], neighbor: [Bounds], ranges: [Range]) -> Exposure {
  ((from, to), beside) = (ages_of(stretch), ages_of(neighbor))
  (start, end) = (min(from, beside.0), max(to, beside.1))
  some_left = stretch.any(it => it.loses_survivors_before(end))
    or neighbor.any(it => it.loses_survivors_before(end))
  counts_all = some_left and from > start
  ranged = ranges.sum(it => {
    if it.overlaps(from, to) and (counts_all or not it.covers(start, end)) { it.parts } else { 0 }
  })

  Exposure {
    failed: stretch.sum(it => it.singles) + ranged,
    hours: stretch.sum(it => it.least_hours),
  }
}

fn Bounds.loses_survivors_before(self, age: F64) -> Bool {
  @first_survivor is some(it) and it < age
}
