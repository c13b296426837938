// The life table has a row for each age at which any test ended. Every estimate on the page starts
// from it, so this is where surviving parts are kept apart from failures.
import ./ranges { Range }
import ./records { Age, Ending, Hours, Record, in_hours }

// An inspection that's within this ratio of the failure before it gives as good as an exact age.
const least_gap = 1.02

// `at_risk` counts the parts that were on test up to this age, including those in this row. Parts
// that failed in a range are listed at its end, so `failed` includes the `ranged` parts, which are
// those in `ranges`.
pub type Row {
  pub readonly age: Age,
  pub readonly at_risk: Int,
  pub readonly failed: Int,
  pub readonly survived: Int,
  pub readonly ranged: Int = 0,
  pub readonly ranges: List<Range> = [],
}
  claim @failed >= 0 and @survived >= 0 and @failed + @survived <= @at_risk
  claim 0 <= @ranged <= @failed and @ranged == @ranges.sum(it => it.parts)
  claim every range in @ranges { range.age == @age }

pub fn Row.hours(self) -> F64 { in_hours(@age) }

// The failures that were given a single age, and not a range.
pub fn Row.singles(self) -> Int { @failed - @ranged }

// The parts that are in later rows.
pub fn Row.outlasting(self) -> Int { @at_risk - @failed - @survived }

pub fn ranges_in(rows: [Row]) -> List<Range> {
  claim result.sum(it => it.parts) == rows.sum(row => row.ranged)

  rows.flat_map(row => row.ranges)
}

// If any of the table's first failures are in a range from 0, this is that range's end.
pub fn unwatched_until(rows: [Row]) -> Age? {
  first = try rows.first_where(row => row.failed > 0)
  if first.ranges.any(range => range.since == 0) { first.age } else { none }
}

// The table has such a range's parts at risk when those others failed, though they may have been
// dead, and then has them all fail among fewer parts. That can make the records' survival too low.
pub fn has_range_past_failure(rows: [Row]) -> Bool {
  spec is_in_order = every j in 0..rows.size {
    every i in 0..j { rows[i].age < rows[j].age }
  }

  claim if is_in_order {
    result == any row in rows {
      any range in row.ranges {
        any other in rows { other.failed > 0 and range.since < other.age < range.age }
      }
    }
  }

  var last_failure: Hours = 0
  for at, row in rows {
    invariant if is_in_order {
      every i in 0..at { rows[i].failed == 0 or rows[i].age <= last_failure }
    }

    invariant if is_in_order {
      every j in 0..at {
        every range in rows[j].ranges {
          every i in 0..j { rows[i].failed == 0 or rows[i].age <= range.since }
        }
      }
    }

    if row.ranges.any(range => range.since < last_failure) { return true }
    if row.failed > 0 { last_failure = row.age }
  }

  false
}

// Whether so many failures share a single age that it may have been a readout.
pub fn has_shared_age(rows: [Row]) -> Bool {
  failures = rows.sum(row => row.failed)
  rows.any(row => row.singles() >= 3 and row.singles() * 10 >= failures)
}

// Singles at just the age when survivors were taken off were found then, at an inspection. This
// gives the age after which they came, or none for failures whose own age is taken as exact.
// `previous` is the age of the last row before with any failure, or 0.
//
// It keeps to a tenth of the row's age, or to that age itself for the first failures of a test that
// goes on. Otherwise a fit could move them to the first hours, and promise that burn-in stops them.
pub fn Row.failed_since(self, previous: F64) -> F64? {
  if @singles() == 0 or @survived == 0 or @hours() <= previous * least_gap { return none }
  if previous > 0.0 { return max(previous, @hours() / 10.0) }
  if @failed + @survived == @at_risk { 0.0 } else { none }
}

// How many parts were tested for at least this long, however their tests ended.
pub spec fn reaching(records: [Record], age: Age) -> Int {
  records.sum(it => if it.age >= age { it.parts } else { 0 })
}

pub spec fn ending_at(records: [Record], age: Age, ending: Ending) -> Int {
  records.sum(it => if it.age == age and it.ending == ending { it.parts } else { 0 })
}

pub spec fn failing_between(records: [Record], since: Hours, age: Age) -> Int {
  records.sum(it => if it.age == age and it.since == since { it.parts } else { 0 })
}

spec fn starting_at(ranges: [Range], since: Hours) -> Int {
  ranges.sum(it => if it.since == since { it.parts } else { 0 })
}

pub fn tabulate(records: [Record]) -> List<Row> {
  claim every i in 1..result.size { result[i - 1].age < result[i].age }

  // A part is at risk up to the end of its test, and is a failure only if its record says so.
  claim every row in result {
    row.at_risk == reaching(records, row.age)
      and row.failed == ending_at(records, row.age, :failed)
      and row.survived == ending_at(records, row.age, :survived)
  }

  // A row keeps the ranges that end at its age, each with just the parts that failed in it.
  claim every row in result {
    every since: Hours {
      starting_at(row.ranges, since) == failing_between(records, since, row.age)
    }
  }

  // No part is lost, counted twice, or moved from one column to the other.
  claim result.sum(row => row.failed) == records.sum(it => it.parts_that(:failed))
  claim result.sum(row => row.survived) == records.sum(it => it.parts_that(:survived))

  sorted = records.sorted_by(it => (it.age, it.since else 0))
  var rows = List<Row>(), on_test: Int = sorted.sum(it => it.parts)
  for at, record in sorted {
    invariant on_test == sorted[at..].sum(it => it.parts)
    invariant if at == 0 {
      rows.is_empty()
    } else {
      not rows.is_empty() and rows[rows.size - 1].age == sorted[at - 1].age
    }

    invariant if rows.last() is some(last) { last.failed + last.survived + on_test == last.at_risk }

    invariant every j in 0..rows.size {
      every i in 0..j { rows[i].age < rows[j].age }
    }

    invariant every row in rows { row.at_risk == reaching(sorted, row.age) }
    invariant every row in rows { row.failed == ending_at(sorted[..at], row.age, :failed) }
    invariant every row in rows { row.survived == ending_at(sorted[..at], row.age, :survived) }
    invariant every row in rows {
      every since: Hours {
        starting_at(row.ranges, since) == failing_between(sorted[..at], since, row.age)
      }
    }

    invariant rows.sum(row => row.failed) == sorted[..at].sum(it => it.parts_that(:failed))
    invariant rows.sum(row => row.survived) == sorted[..at].sum(it => it.parts_that(:survived))

    if rows.is_empty() or rows[rows.size - 1].age != record.age {
      proof first_of_its_age(sorted, at)
      rows.push(Row { age: record.age, at_risk: on_test, failed: 0, survived: 0 })
    }

    rows[rows.size - 1].add(record)
    on_test -= record.parts
  }

  rows
}

fn Row.add(edit self, record: Record) {
  proved require record.age == @age and @failed + @survived + record.parts <= @at_risk

  claim @age == old @age and @at_risk == old @at_risk
  claim @failed == old @failed + record.parts_that(:failed)
  claim @survived == old @survived + record.parts_that(:survived)
  claim every since: Hours {
    starting_at(@ranges, since)
      == starting_at(old @ranges, since) + if record.since == since { record.parts } else { 0 }
  }

  @failed += record.parts_that(:failed)
  @survived += record.parts_that(:survived)

  start = record.since else return
  @ranged += record.parts

  // Equal ranges come together, and are kept as one, so a line for each part costs no more to fit.
  if @ranges.last()?.since == start {
    @ranges[@ranges.size - 1].parts += record.parts
  } else {
    @ranges.push(Range { since: start, age: @age, parts: record.parts })
  }
}

// When a row is begun, the parts at risk are those not yet counted, and none has ended at its age.
proof fn first_of_its_age(sorted: [Record], at: Size) {
  require at < sorted.size
  require every it in sorted[..at] { it.age < sorted[at].age }
  require every it in sorted[at..] { it.age >= sorted[at].age }

  claim reaching(sorted, sorted[at].age) == sorted[at..].sum(it => it.parts)
  claim ending_at(sorted[..at], sorted[at].age, :failed) == 0
  claim ending_at(sorted[..at], sorted[at].age, :survived) == 0
  claim every since: Hours { failing_between(sorted[..at], since, sorted[at].age) == 0 }

  // None of the earlier records reaches this age, and all of the rest do.
  prove reaching(sorted[..at], sorted[at].age) == 0
  prove reaching(sorted[at..], sorted[at].age) == sorted[at..].sum(it => it.parts)
}
