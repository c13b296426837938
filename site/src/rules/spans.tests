import ./life_table { tabulate }
import ./records { Record, in_hours }
import ./samples { agree, rows_of }

test "a survivor adds its hours to a span, and no failure" {
  spans = split(rows_of("10\n15+ 2\n20\n100\n400+"), 2)
  expect spans.map(span => (span.from, span.to, span.singles()))
    == [(0.0, 20.0, 2), (20.0, 400.0, 1)]
  expect spans.map(span => span.part_hours()) == [10.0 + 2.0 * 15.0 + 3.0 * 20.0, 80.0 + 380.0]
}

test "each part is exposed for its own test and no longer" (records: List<Record>) {
  spans = split(tabulate(records), 1)
  expect agree(
    spans.sum(span => span.part_hours()),
    records.sum(it => F64(it.parts) * in_hours(it.age)),
  )
}

test "a span ends where the next failures' range starts, unless they may have come sooner" {
  ends = ["500-1000 F 2", "500-1000 F 2\n1000 F", "0-1000 F\n500-1000 F 2", "20-1000 F"].map(
    late => {
      split(rows_of("12-24 F 3\n300 S 5\n700 S\n{late}\n1001 S 200"), 1).map(span => span.to)
    }
  )

  expect ends == [
    [12.0, 24.0, 500.0, 1000.0, 1001.0],
    [12.0, 24.0, 1000.0, 1001.0],
    [12.0, 24.0, 500.0, 1000.0, 1001.0],
    [12.0, 24.0, 1000.0, 1001.0],
  ]
}

test "failures that are followed by a quiet stretch end a span, however soon they came" {
  (failures, ends) = each(
    ("20 F\n24 F 15", [24.0, 2000.0]),
    ("10 F\n20 F\n24 F 15", [10.0, 24.0, 2000.0]),
    ("20 F\n24 F 15\n30 F", [20.0, 30.0, 2000.0]),
    ("0-20 F\n20-24 F 15", [20.0, 24.0, 2000.0]),
    ("0-20 F\n23-24 F 15", [24.0, 2000.0]),
  )

  expect split(rows_of("{failures}\n2000 S 215"), 1).map(span => span.to) == ends
}

// In floats, 27 / 1.4 * 1.4 is a hair over 27.
test "a narrow range gets a wide span, which ends with it" {
  expect split(rows_of("26-27 F\n28 F\n38 F\n1000 S 99"), 1).map(span => span.to)
    == [27.0 / 1.4, 27.0, 38.0, 1000.0]
}
