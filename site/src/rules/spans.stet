// Cuts the life table into spans of age. The drawn rate, the verdict on a curve and the checks for
// a fall or a rise each count the failures in these.
import ./life_table { Row, ranges_in }
import ./ranges { Range }

// A span ends at least this many times later than it starts, which keeps the spans few. Only one
// that's between two readouts, and has a quiet stretch after it, can be narrower.
const least_stretch = 1.4

// A span leaves out the age `from` and includes the age `to`. The `outlasting` parts are those in
// later rows. `ranges` has each range that overlaps it, whichever row that's in.
pub data Span { from: F64, to: F64, rows: List<Row>, outlasting: Int, ranges: List<Range> }

// Each span but the last has at least `least_failures`, and ends at a failure. That also suits a
// test whose failures were only found at a few inspections. But if the next failures are in a range
// that starts later, a span may end before it too, even with none. A span that has enough failures
// never runs on into a quiet stretch, which would thin them out until they looked steady.
pub fn split(rows: [Row], least_failures: Int) -> List<Span> {
  claim result.flat_map(span => span.rows) == rows

  ranges = ranges_in(rows)
  var spans = List<Span>(), start: Size = 0, from = 0.0, failed = 0
  var last_failure = 0.0, least_end = 0.0
  for index, row in rows {
    invariant spans.flat_map(span => span.rows) == rows[..start]

    for range in row.ranges {
      // If a narrow range had a span to itself, any failure there would seem unlikely.
      cut = min(range.from(), range.to() / least_stretch)
      is_later = cut >= last_failure and cut > from * least_stretch
      if is_later and row.singles() == 0 and (failed == 0 or failed >= least_failures) {
        end = start + rows[start..index].count(it => it.hours() <= cut)
        spans.push(span_of(from, cut, rows[start..end], rows[end].at_risk, ranges))
        (start, from, failed) = (end, cut, 0)
      }
    }

    failed += row.failed
    if row.failed > 0 { last_failure = row.hours() }
    is_full = row.failed > 0 and failed >= least_failures
    is_wide = row.hours() >= least_end
    ends_here = is_full and (is_wide or is_quiet_after(row, rows[index + 1..]))

    // A span that's narrow only because its failures came close together would make them seem
    // unlikely, so it joins the one before.
    if ends_here and not is_wide and row.ranges.all(it => it.from() > from) {
      before = spans.pop() else panic("the first span is wide")
      (start, from) = (start - before.rows.size, before.from)
    }

    if ends_here or index == rows.size - 1 {
      spans.push(span_of(from, row.hours(), rows[start..index + 1], row.outlasting(), ranges))
      (start, from, failed) = (index + 1, row.hours(), 0)
      least_end = from * least_stretch
    }
  }

  spans
}

// Whether the test goes on long enough after a row, with no failure, for that to be a span.
fn is_quiet_after(row: Row, later: [Row]) -> Bool {
  next = later.first_where(it => it.failed > 0) else later.last() else return false
  next.hours() >= row.hours() * least_stretch
}

// The spans in which a curve is judged.
pub fn judged(rows: [Row]) -> List<Span> {
  claim result.flat_map(span => span.rows) == rows

  split(rows, 1).flat_map(span => span.cut_where_lots_end())
}

// A lot that was taken off with no failure also tests a curve, inside another lot's range. A
// failure with a single age may have come before such a cut, so its span stays whole.
fn Span.cut_where_lots_end(self) -> List<Span> {
  claim result.flat_map(span => span.rows) == @rows

  if @singles() > 0 or @ranges.is_empty() { return [self] }
  var spans = List<Span>(), start: Size = 0, from = @from
  for index, row in @rows {
    invariant spans.flat_map(span => span.rows) == @rows[..start]

    if row.survived > 0 and from * least_stretch <= row.hours() <= @to / least_stretch {
      spans.push(span_of(from, row.hours(), @rows[start..index + 1], row.outlasting(), @ranges))
      (start, from) = (index + 1, row.hours())
    }
  }

  spans.push(span_of(from, @to, @rows[start..], @outlasting, @ranges))
  spans
}

fn span_of(from: F64, to: F64, rows: [Row], outlasting: Int, ranges: [Range]) -> Span {
  Span { from, to, rows, outlasting, ranges: ranges.filter(it => it.overlaps(from, to)) }
}

pub fn Span.part_hours(self) -> F64 {
  var total = 0.0, before = @from
  for row in @rows {
    total += F64(row.at_risk) * (row.hours() - before)
    before = row.hours()
  }

  total + F64(@outlasting) * (@to - before)
}

pub fn Span.singles(self) -> Int { @rows.sum(row => row.singles()) }
