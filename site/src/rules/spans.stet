// Cuts the life table into spans of age. The drawn rate, the verdict on a curve and the checks for
// a fall or a rise each count the failures in these.
import ./life_table { Row, ranges_in }
import ./ranges { Range }

// A span is wide if it ends at least this many times later than it starts. Nearly all are, which
// keeps them few.
const wide_ratio = 1.4

// A span leaves out the age `from` and includes the age `to`. The `outlasting` parts are those in
// later rows. `ranges` has each range that overlaps it, whichever row that's in.
pub data Span { from: F64, to: F64, rows: List<Row>, outlasting: Int, ranges: List<Range> }

// Why a span may end at some age. It ends at the first that has a reason, unless the end after that
// is a `cluster`. It then runs on to take the cluster in, since a span that's narrow only because
// its failures came close together would make them seem unlikely.
type Reason =
  // The next failures are in a range that starts later, and so didn't come in this span.
  | range_ahead
  // It has enough failures, and is wide.
  | wide
  // It's narrow, but has enough failures, and the quiet hours that follow would thin them out until
  // they looked steady. One of the last ranges covers all of it, so it lies between two readouts.
  | narrow_readout
  // The same, but no such range covers it, and so only its failures make it narrow.
  | cluster
  // The table starts or ends here.
  | table_edge

// The rows before `next_row` are those up to this age.
data End { age: F64, next_row: Size, reason: Reason }

const table_start = End { age: 0.0, next_row: 0, reason: :table_edge }

// A span has at least `least_failures`, unless it's the last, or has none and ends before a range.
// Ending the others at a failure also suits a test that was only inspected a few times.
pub fn split(rows: [Row], least_failures: Int) -> List<Span> {
  claim result.flat_map(span => span.rows) == rows

  (ranges, ends) = (ranges_in(rows), possible_ends(rows, least_failures))
  var spans = List<Span>(), start = table_start
  for index, end in ends {
    invariant spans.flat_map(span => span.rows) == rows[..start.next_row]
    invariant index < ends.size or start.next_row == rows.size

    if ends.get(index + 1)?.reason == :cluster { continue }
    outlasting = rows.get(end.next_row)?.at_risk else 0
    spans.push(span_of(start.age, end.age, rows[start.next_row..end.next_row], outlasting, ranges))
    start = end
  }

  spans
}

fn possible_ends(rows: [Row], least_failures: Int) -> List<End> {
  claim (result.last()?.next_row else 0) == rows.size

  var ends = List<End>(), last = table_start
  while last.next_row < rows.size {
    last = end_after(last, rows, least_failures)
    ends.push(last)
  }

  ends
}

// The first age at which a span that begins at `start` may end.
fn end_after(start: End, rows: [Row], least_failures: Int) -> End {
  claim result.next_row <= rows.size

  var failed = 0, last_failure = 0.0
  for index in start.next_row..rows.size {
    row = rows[index]
    if row.failed == 0 { continue }

    // A span with too few failures has to go on, but one with none may end before the next.
    if (failed == 0 or failed >= least_failures)
        and age_before_range(row, start.age, last_failure) is some(age) {
      passed = rows[start.next_row..index].count(it => it.hours() <= age)
      return End { age, next_row: start.next_row + passed, reason: :range_ahead }
    }

    (failed, last_failure) = (failed + row.failed, row.hours())
    if failed >= least_failures
        and reason_to_end_at(row, start, rows[index + 1..]) is some(reason) {
      return End { age: row.hours(), next_row: index + 1, reason }
    }
  }

  End { age: rows[rows.size - 1].hours(), next_row: rows.size, reason: :table_edge }
}

// An age before one of a row's ranges, at which a span would be wide and have had its last failure.
// A failure with a single age may have been found late, so a row that has one gives no such age.
fn age_before_range(row: Row, from: F64, last_failure: F64) -> F64? {
  if row.singles() > 0 { return none }
  for range in row.ranges {
    // The next span has to be wide too. In a narrow one, any failure would seem unlikely.
    age = min(range.from(), range.to() / wide_ratio)
    if age >= last_failure and age > from * wide_ratio { return age }
  }

  none
}

// Why a span that has enough failures may end at this row's, if it may.
fn reason_to_end_at(row: Row, start: End, later: [Row]) -> Reason? {
  // A span that starts before a range was made wide, though rounding may leave it a hair short.
  if start.reason == :range_ahead or row.hours() >= start.age * wide_ratio { return :wide }
  if not is_quiet_after(row, later) { return none }
  if row.ranges.any(range => range.from() <= start.age) { :narrow_readout } else { :cluster }
}

// Whether the test goes on long enough after a row, with no failure, for that to be a wide span.
fn is_quiet_after(row: Row, later: [Row]) -> Bool {
  next = later.first_where(it => it.failed > 0) else later.last() else return false
  next.hours() >= row.hours() * wide_ratio
}

// The spans in which a curve is judged.
pub fn judged(rows: [Row]) -> List<Span> {
  claim result.flat_map(span => span.rows) == rows

  split(rows, 1).flat_map(span => span.cut_where_lots_end())
}

// A lot that was taken off with no failure also tests a curve, inside another lot's range. A
// failure with a single age may have come before such a cut, so its span stays whole.
fn Span.cut_where_lots_end(self) -> List<Span> {
  claim result.flat_map(span => span.rows) == @rows

  if @singles() > 0 or @ranges.is_empty() { return [self] }
  var spans = List<Span>(), start: Size = 0, from = @from
  for index, row in @rows {
    invariant spans.flat_map(span => span.rows) == @rows[..start]

    if row.survived > 0 and from * wide_ratio <= row.hours() <= @to / wide_ratio {
      spans.push(span_of(from, row.hours(), @rows[start..index + 1], row.outlasting(), @ranges))
      (start, from) = (index + 1, row.hours())
    }
  }

  spans.push(span_of(from, @to, @rows[start..], @outlasting, @ranges))
  spans
}

fn span_of(from: F64, to: F64, rows: [Row], outlasting: Int, ranges: [Range]) -> Span {
  Span { from, to, rows, outlasting, ranges: ranges.filter(it => it.overlaps(from, to)) }
}

pub fn Span.part_hours(self) -> F64 {
  var total = 0.0, before = @from
  for row in @rows {
    total += F64(row.at_risk) * (row.hours() - before)
    before = row.hours()
  }

  total + F64(@outlasting) * (@to - before)
}

pub fn Span.singles(self) -> Int { @rows.sum(row => row.singles()) }
