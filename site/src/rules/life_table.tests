test "a survivor is at risk until its test ends, even if another part fails at that moment" {
  rows = tabulate([
    Record { age: 30, ending: :failed },
    Record { age: 20, ending: :survived, parts: 3 },
    Record { age: 10, ending: :failed },
    Record { age: 20, ending: :failed, parts: 2 },
    Record { age: 25.5, ending: :survived },
  ])
  expect rows == [
    Row { age: 10, at_risk: 8, failed: 1, survived: 0 },
    Row { age: 20, at_risk: 7, failed: 2, survived: 3 },
    Row { age: 25.5, at_risk: 2, failed: 0, survived: 1 },
    Row { age: 30, at_risk: 1, failed: 1, survived: 0 },
  ]
}

expect tabulate([]).is_empty()
