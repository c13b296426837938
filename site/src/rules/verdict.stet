// Judges whether a curve agrees with the records, by comparing the failures in each run of spans
// with the number that the curve expects there.
import ./curve { Curve, RandomFailures }
import ./lots { Crossing, Lots, Stretch, largest, least_exposure }
import ./ranges { Range, hazard_until_failure }
import ./setting { Setting }
import ./spans { Span }
import ./stretch { deviance }

// A gap of this many standard deviations is a mismatch. It's more than the usual 2, since the worst
// of many overlapping spans is what's judged, and the right curve has to pass 95 times in 100 even
// in a large test with exact ages, which has the most spans.
const mismatch_score = 3.6

// A range that reaches outside these ages may count as the curve shares it out, so `failed` may not
// be a whole number.
pub data Mismatch { from: F64, to: F64, failed: F64, expected: F64 }

// Finds the run of neighboring spans where the curve is furthest from the records, if that's
// further than chance would explain. A wide range is shared out by the curve, and so always agrees
// with its shape. So if there's no such run, this looks again without those ranges' lots.
pub fn worst_mismatch(spans: [Span], curve: Curve) -> Mismatch? {
  counts = counts_of(spans, curve)
  worst_of(runs_of(counts)) else worst_of(runs_as_read(spans, curve, counts))
}

// A lot's failures can only be moved to ages where the curve has some, however few.
fn with_floor(curve: Curve) -> Curve {
  if curve.random.is_on { return curve }
  Curve { ..curve, random: RandomFailures { per_million_hours: Setting.random_rate.low } }
}

fn counts_of(spans: [Span], curve: Curve) -> List<Mismatch> {
  spans.map(span => {
    (failed, expected) = under(span, curve)
    Mismatch { from: span.from, to: span.to, failed, expected }
  })
}

fn worst_of(runs: [Mismatch]) -> Mismatch? {
  runs.filter(run => run.score() > mismatch_score).max_by(run => run.score())
}

fn runs_of(counts: [Mismatch]) -> List<Mismatch> {
  var runs = List<Mismatch>()
  for first in 0..counts.size {
    var run = Mismatch { from: counts[first].from, to: 0.0, failed: 0.0, expected: 0.0 }
    for next in counts[first..] {
      run.to = next.to
      run.failed += next.failed
      run.expected += next.expected
      runs.push(run)
    }
  }

  runs
}

// Each run, with only the lots that were read at its ends.
fn runs_as_read(spans: [Span], given: Curve, given_counts: List<Mismatch>) -> List<Mismatch> {
  wide = largest(spans.flat_map(span => {
    span.ranges.filter(it => it.from() < span.from and it.to() <= span.to)
  }))

  if wide.is_empty() { return [] }
  curve = with_floor(given)
  counts = if curve == given { given_counts } else { counts_of(spans, curve) }
  lots = Lots {
    stretches: counts.map(count => {
      rest = count.without(wide, List.filled(wide.size, 0.0), curve)
      Stretch { failed: rest.failed, exposure: rest.expected }
    }),
    crossings: wide.map(range => Crossing {
      parts: range.parts,
      exposures: spans.map(span => range.hazard_in(curve, span.from, span.to)),
    }),
  }

  rates = lots.likeliest_rates()
  survivors = lots.crossings.map(it => it.survivors(rates))
  runs_of(counts).map(run => run.without(wide, survivors, curve))
}

// Takes out each range that crosses an end of this run, along with so many of its lot's survivors.
fn Mismatch.without(self, ranges: [Range], survivors: [F64], curve: Curve) -> Mismatch {
  var failed = @failed, expected = @expected
  for index, range in ranges {
    if not range.crosses(@from, @to) { continue }
    (share, met) = range.under(curve, max(range.from(), @from), @to)
    failed -= share
    expected -= met + survivors[index] * range.hazard_in(curve, @from, @to)
  }

  // Where no lot is left, the differences come out a hair to either side of zero.
  Mismatch { ..self, failed: max(failed, 0.0), expected: max(expected, least_exposure) }
}

fn Mismatch.score(self) -> F64 { deviance(@failed, @expected).sqrt() }

// The failures that came in a span, and the number that the curve expects, which is the hazard
// that the parts met here. The curve is trusted to say when in its range a part failed.
fn under(span: Span, curve: Curve) -> (F64, F64) {
  shares = span.ranges.map(range => range.under(curve, span.from, span.to))
  (
    F64(span.singles()) + shares.sum(share => share.0),
    expected_outside_ranges(span, curve) + shares.sum(share => share.1),
  )
}

// Adds up the hazard that each part meets while it's on test in a span, if it isn't in one of
// the span's ranges.
fn expected_outside_ranges(span: Span, curve: Curve) -> F64 {
  var total = 0.0, before = curve.hazard(span.from), last_failure = span.from
  var ranged = span.ranges.sum(range => range.parts)
  for row in span.rows {
    now = curve.hazard(row.hours())
    total += if row.failed_since(last_failure) is some(since) {
      start = curve.hazard(since)
      F64(row.at_risk - ranged - row.singles()) * (now - before)
        + F64(row.singles()) * (start - before + hazard_until_failure(now - start))
    } else {
      F64(row.at_risk - ranged) * (now - before)
    }

    before = now
    ranged -= row.ranged
    if row.failed > 0 { last_failure = row.hours() }
  }

  total + F64(span.outlasting - ranged) * (curve.hazard(span.to) - before)
}
