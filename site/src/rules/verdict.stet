// Judges whether a curve agrees with the records, by comparing the failures in each run of
// neighboring spans with the number that the curve expects there.
import ./curve { Curve, RandomFailures }
import ./lots { Lots, largest, least_expected }
import ./ranges { Range, hazard_until_failure }
import ./setting { Setting }
import ./spans { Span }
import ./stretch { Stretch, deviance }

// A gap of this many standard deviations is a mismatch. It's more than the usual 2, since the worst
// of many overlapping spans is what's judged, and the right curve has to pass 95 times in 100 even
// in a large test with exact ages, which has the most spans.
const mismatch_score = 3.6

// The parts that failed in one range, and how many that were read with them were still working.
data Lot { range: Range, survivors: F64 }

// Finds the run of spans where the curve is furthest from the records, if that's further than
// chance would explain. The spans are those of `spans.judged`.
//
// A range that crosses into a span is shared out by the curve, and so always agrees with its shape.
// So if there's no such run, this looks again without those ranges' lots.
pub fn worst_mismatch(spans: [Span], curve: Curve) -> Stretch? {
  stretches = spans.map(span => compare(span, curve))
  worst_of(runs_of(stretches)) else worst_of(runs_as_read(spans, curve, stretches))
}

fn worst_of(runs: [Stretch]) -> Stretch? {
  runs.filter(run => score(run) > mismatch_score).max_by(run => score(run))
}

fn score(stretch: Stretch) -> F64 { deviance(stretch.failed, stretch.expected).sqrt() }

// The totals for every run of neighbors.
fn runs_of(stretches: [Stretch]) -> List<Stretch> {
  var runs = List<Stretch>()
  for first in 0..stretches.size {
    var run = Stretch { from: stretches[first].from, to: 0.0, failed: 0.0, expected: 0.0 }
    for next in stretches[first..] {
      run.to = next.to
      run.failed += next.failed
      run.expected += next.expected
      runs.push(run)
    }
  }

  runs
}

// Each run, with only the lots that were read at its ends. `compared` has each span's comparison
// with the given curve, so that it needn't be made twice.
fn runs_as_read(spans: [Span], given: Curve, take compared: List<Stretch>) -> List<Stretch> {
  // A range is taken from the span in which it ends, so that it's listed once.
  crossing = largest(spans.flat_map(span => {
    span.ranges.filter(it => it.from() < span.from and it.to() <= span.to)
  }))

  if crossing.is_empty() { return [] }
  curve = with_floor(given)
  stretches = if curve == given { compared } else { spans.map(span => compare(span, curve)) }
  lots = likeliest_lots(crossing, stretches, curve)
  runs_of(stretches).map(run => without(run, lots, curve))
}

// A lot's failures can only be moved to ages where the curve has some, however few.
fn with_floor(curve: Curve) -> Curve {
  if curve.random.is_on { return curve }
  Curve { ..curve, random: RandomFailures { per_million_hours: Setting.random_rate.low } }
}

// Works out how many of the survivors were in each crossing range's lot.
fn likeliest_lots(crossing: [Range], stretches: [Stretch], curve: Curve) -> List<Lot> {
  // Until that's known, only the ranges' own parts can be taken out, and every survivor stays in.
  failures_alone = crossing.map(range => Lot { range, survivors: 0.0 })
  survivors = Lots(
    stretches.map(stretch => without(stretch, failures_alone, curve)),
    crossing,
    (range, stretch) => range.hazard_in(curve, stretch.from, stretch.to),
  ).likeliest_survivors()

  List.filled_by(crossing.size, at => Lot { range: crossing[at], survivors: survivors[at] })
}

// Takes out each lot whose range crosses an end of the stretch, since it wasn't read there.
fn without(stretch: Stretch, lots: [Lot], curve: Curve) -> Stretch {
  (from, to) = (stretch.from, stretch.to)
  var failed = stretch.failed, expected = stretch.expected
  for lot in lots {
    if not lot.range.crosses(from, to) { continue }
    (share, met) = lot.range.under(curve, max(lot.range.from(), from), to)
    failed -= share
    expected -= met + lot.survivors * lot.range.hazard_in(curve, from, to)
  }

  // Where no lot is left, the differences come out a hair to either side of zero.
  Stretch { from, to, failed: max(failed, 0.0), expected: max(expected, least_expected) }
}

// The failures that came in a span, and the number that the curve expects. The curve is trusted to
// say when in its range a part failed.
fn compare(span: Span, curve: Curve) -> Stretch {
  shares = span.ranges.map(range => range.under(curve, span.from, span.to))
  Stretch {
    from: span.from,
    to: span.to,
    failed: F64(span.singles()) + shares.sum(share => share.0),
    expected: expected_outside_ranges(span, curve) + shares.sum(share => share.1),
  }
}

// Adds up the hazard that each part meets while it's on test in a span, if it isn't in one of
// the span's ranges.
fn expected_outside_ranges(span: Span, curve: Curve) -> F64 {
  var total = 0.0, before = curve.hazard(span.from), last_failure = span.from
  var ranged = span.ranges.sum(range => range.parts)
  for row in span.rows {
    now = curve.hazard(row.hours())
    total += if row.failed_since(last_failure) is some(since) {
      start = curve.hazard(since)
      F64(row.at_risk - ranged - row.singles()) * (now - before)
        + F64(row.singles()) * (start - before + hazard_until_failure(now - start))
    } else {
      F64(row.at_risk - ranged) * (now - before)
    }

    before = now
    ranged -= row.ranged
    if row.failed > 0 { last_failure = row.hours() }
  }

  total + F64(span.outlasting - ranged) * (curve.hazard(span.to) - before)
}
