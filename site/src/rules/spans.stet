// Cuts the life table into spans of age. Within a span, the records give a failure rate, and a
// curve gives a number of failures to expect.
import ./curve { Curve, RandomFailures }
import ./life_table { Row, ranges_in }
import ./lots { Crossing, Lots, Stretch, largest, least_exposure }
import ./ranges { Range, hazard_until_failure }
import ./setting { Setting }
import ./stretch { deviance }

// A span ends at least this many times later than it starts, which keeps the spans few. Only one
// that's between two readouts, and has a quiet stretch after it, can be narrower.
const least_stretch = 1.4

// A gap of this many standard deviations is a mismatch. It's more than the usual 2, since the worst
// of many overlapping spans is what's judged, and the right curve has to pass 95 times in 100 even
// in a large test with exact ages, which has the most spans.
const mismatch_score = 3.6

// A span leaves out the age `from` and includes the age `to`. The `outlasting` parts are those in
// later rows. `ranges` has each range that overlaps it, whichever row that's in.
pub data Span { from: F64, to: F64, rows: List<Row>, outlasting: Int, ranges: List<Range> }

// A range that reaches outside these ages may count as the curve shares it out, so `failed` may not
// be a whole number.
pub data Mismatch { from: F64, to: F64, failed: F64, expected: F64 }

// Each span but the last has at least `least_failures`, and ends at a failure. That also suits a
// test whose failures were only found at a few inspections. But if the next failures are in a range
// that starts later, a span may end before it too, even with none. A span that has enough failures
// never runs on into a quiet stretch, which would thin them out until they looked steady.
pub fn split(rows: [Row], least_failures: Int) -> List<Span> {
  claim result.flat_map(span => span.rows) == rows

  ranges = ranges_in(rows)
  var spans = List<Span>(), start: Size = 0, from = 0.0, failed = 0
  var last_failure = 0.0, least_end = 0.0
  for index, row in rows {
    invariant spans.flat_map(span => span.rows) == rows[..start]

    for range in row.ranges {
      // If a narrow range had a span to itself, any failure there would seem unlikely.
      cut = min(range.from(), range.to() / least_stretch)
      is_later = cut >= last_failure and cut > from * least_stretch
      if is_later and row.singles() == 0 and (failed == 0 or failed >= least_failures) {
        end = start + rows[start..index].count(it => it.hours() <= cut)
        spans.push(span_of(from, cut, rows[start..end], rows[end].at_risk, ranges))
        (start, from, failed) = (end, cut, 0)
      }
    }

    failed += row.failed
    if row.failed > 0 { last_failure = row.hours() }
    is_full = row.failed > 0 and failed >= least_failures
    is_wide = row.hours() >= least_end
    ends_here = is_full and (is_wide or is_quiet_after(row, rows[index + 1..]))

    // A span that's narrow only because its failures came close together would make them seem
    // unlikely, so it joins the one before.
    if ends_here and not is_wide and row.ranges.all(it => it.from() > from) {
      before = spans.pop() else panic("the first span is wide")
      (start, from) = (start - before.rows.size, before.from)
    }

    if ends_here or index == rows.size - 1 {
      spans.push(span_of(from, row.hours(), rows[start..index + 1], row.outlasting(), ranges))
      (start, from, failed) = (index + 1, row.hours(), 0)
      least_end = from * least_stretch
    }
  }

  spans
}

// Whether the test goes on long enough after a row, with no failure, for that to be a span.
fn is_quiet_after(row: Row, later: [Row]) -> Bool {
  next = later.first_where(it => it.failed > 0) else later.last() else return false
  next.hours() >= row.hours() * least_stretch
}

// The spans in which a curve is judged.
pub fn judged(rows: [Row]) -> List<Span> {
  claim result.flat_map(span => span.rows) == rows

  split(rows, 1).flat_map(span => span.cut_where_lots_end())
}

// A lot that was taken off with no failure also tests a curve, inside another lot's range. A
// failure with a single age may have come before such a cut, so its span stays whole.
fn Span.cut_where_lots_end(self) -> List<Span> {
  claim result.flat_map(span => span.rows) == @rows

  if @singles() > 0 or @ranges.is_empty() { return [self] }
  var spans = List<Span>(), start: Size = 0, from = @from
  for index, row in @rows {
    invariant spans.flat_map(span => span.rows) == @rows[..start]

    if row.survived > 0 and from * least_stretch <= row.hours() <= @to / least_stretch {
      spans.push(span_of(from, row.hours(), @rows[start..index + 1], row.outlasting(), @ranges))
      (start, from) = (index + 1, row.hours())
    }
  }

  spans.push(span_of(from, @to, @rows[start..], @outlasting, @ranges))
  spans
}

fn span_of(from: F64, to: F64, rows: [Row], outlasting: Int, ranges: [Range]) -> Span {
  Span { from, to, rows, outlasting, ranges: ranges.filter(it => it.overlaps(from, to)) }
}

pub fn Span.part_hours(self) -> F64 {
  var total = 0.0, before = @from
  for row in @rows {
    total += F64(row.at_risk) * (row.hours() - before)
    before = row.hours()
  }

  total + F64(@outlasting) * (@to - before)
}

// The failures that came in this span, and the number that the curve expects, which is the hazard
// that the parts met here. The curve is trusted to say when in its range a part failed.
pub fn Span.under(self, curve: Curve) -> (F64, F64) {
  shares = @ranges.map(range => range.under(curve, @from, @to))
  (
    F64(@singles()) + shares.sum(share => share.0),
    @expected_outside_ranges(curve) + shares.sum(share => share.1),
  )
}

pub fn Span.singles(self) -> Int { @rows.sum(row => row.singles()) }

// Adds up the hazard that each part meets while it's on test in this span, if it isn't in one of
// the span's ranges.
fn Span.expected_outside_ranges(self, curve: Curve) -> F64 {
  var total = 0.0, before = curve.hazard(@from), last_failure = @from
  var ranged = @ranges.sum(range => range.parts)
  for row in @rows {
    now = curve.hazard(row.hours())
    total += if row.failed_since(last_failure) is some(since) {
      start = curve.hazard(since)
      F64(row.at_risk - ranged - row.singles()) * (now - before)
        + F64(row.singles()) * (start - before + hazard_until_failure(now - start))
    } else {
      F64(row.at_risk - ranged) * (now - before)
    }

    before = now
    ranged -= row.ranged
    if row.failed > 0 { last_failure = row.hours() }
  }

  total + F64(@outlasting - ranged) * (curve.hazard(@to) - before)
}

// Finds the run of neighboring spans where the curve is furthest from the records, if that's
// further than chance would explain. A wide range is shared out by the curve, and so always agrees
// with its shape. So if there's no such run, this looks again without those ranges' lots.
pub fn worst_mismatch(spans: [Span], curve: Curve) -> Mismatch? {
  counts = counts_of(spans, curve)
  worst_of(runs_of(counts)) else worst_of(runs_as_read(spans, curve, counts))
}

// A lot's failures can only be moved to ages where the curve has some, however few.
fn with_floor(curve: Curve) -> Curve {
  if curve.random.is_on { return curve }
  Curve { ..curve, random: RandomFailures { per_million_hours: Setting.random_rate.low } }
}

fn counts_of(spans: [Span], curve: Curve) -> List<Mismatch> {
  spans.map(span => {
    (failed, expected) = span.under(curve)
    Mismatch { from: span.from, to: span.to, failed, expected }
  })
}

fn worst_of(runs: [Mismatch]) -> Mismatch? {
  runs.filter(run => run.score() > mismatch_score).max_by(run => run.score())
}

fn runs_of(counts: [Mismatch]) -> List<Mismatch> {
  var runs = List<Mismatch>()
  for first in 0..counts.size {
    var run = Mismatch { from: counts[first].from, to: 0.0, failed: 0.0, expected: 0.0 }
    for next in counts[first..] {
      run.to = next.to
      run.failed += next.failed
      run.expected += next.expected
      runs.push(run)
    }
  }

  runs
}

// Each run, with only the lots that were read at its ends.
fn runs_as_read(spans: [Span], given: Curve, given_counts: List<Mismatch>) -> List<Mismatch> {
  wide = largest(spans.flat_map(span => {
    span.ranges.filter(it => it.from() < span.from and it.to() <= span.to)
  }))

  if wide.is_empty() { return [] }
  curve = with_floor(given)
  counts = if curve == given { given_counts } else { counts_of(spans, curve) }
  lots = Lots {
    stretches: counts.map(count => {
      rest = count.without(wide, List.filled(wide.size, 0.0), curve)
      Stretch { failed: rest.failed, exposure: rest.expected }
    }),
    crossings: wide.map(range => Crossing {
      parts: range.parts,
      exposures: spans.map(span => range.hazard_in(curve, span.from, span.to)),
    }),
  }

  rates = lots.likeliest_rates()
  survivors = lots.crossings.map(it => it.survivors(rates))
  runs_of(counts).map(run => run.without(wide, survivors, curve))
}

// Takes out each range that crosses an end of this run, along with so many of its lot's survivors.
fn Mismatch.without(self, ranges: [Range], survivors: [F64], curve: Curve) -> Mismatch {
  var failed = @failed, expected = @expected
  for index, range in ranges {
    if not range.crosses(@from, @to) { continue }
    (share, met) = range.under(curve, max(range.from(), @from), @to)
    failed -= share
    expected -= met + survivors[index] * range.hazard_in(curve, @from, @to)
  }

  // Where no lot is left, the differences come out a hair to either side of zero.
  Mismatch { ..self, failed: max(failed, 0.0), expected: max(expected, least_exposure) }
}

fn Mismatch.score(self) -> F64 { deviance(@failed, @expected).sqrt() }
