import ./samples { rows_of }

test "a survivor is at risk until its test ends, even if another part fails at that moment" {
  rows = tabulate([
    Record { age: 30, ending: :failed },
    Record { age: 20, ending: :survived, parts: 3 },
    Record { age: 10, ending: :failed },
    Record { age: 20, ending: :failed, parts: 2 },
    Record { age: 25.5, ending: :survived },
  ])
  expect rows == [
    Row { age: 10, at_risk: 8, failed: 1, survived: 0 },
    Row { age: 20, at_risk: 7, failed: 2, survived: 3 },
    Row { age: 25.5, at_risk: 2, failed: 0, survived: 1 },
    Row { age: 30, at_risk: 1, failed: 1, survived: 0 },
  ]
}

expect tabulate([]).is_empty()

test "parts in a range are at risk up to its end and fail there, and equal ranges are one" {
  rows = tabulate([
    Record { age: 168, ending: :failed, parts: 2, since: 24 },
    Record { age: 168, ending: :failed, since: 0 },
    Record { age: 168, ending: :failed },
    Record { age: 100, ending: :survived, parts: 5 },
    Record { age: 168, ending: :failed, parts: 4, since: 24 },
  ])
  ranges: List<Range> = [
    Range { since: 0, age: 168, parts: 1 },
    Range { since: 24, age: 168, parts: 6 },
  ]
  expect rows == [
    Row { age: 100, at_risk: 13, failed: 0, survived: 5 },
    Row { age: 168, at_risk: 8, failed: 8, survived: 0, ranged: 7, ranges },
  ]
}

test "the first failures are unwatched only if some of them are in a range from 0" {
  for (text, end) in [
    ("0-24 F 12\n1000 S 219", some(24.0)),
    ("5 S\n0-168 F 9\n0-24 F", 24.0),
    ("24 F\n12-24 F\n0-24 F", 24.0),
    ("5 F\n0-24 F 12", none),
    ("24-48 F\n0-168 F 9", none),
    ("1-24 F 12", none),
    ("24 F 12\n24 S 219", none),
    ("1000 S 231", none),
  ] {
    expect unwatched_until(rows_of(text)).map(in_hours) == end
  }
}
