// A page test would take too long to make this many changes.
test "Undo reaches the first study however many changes follow it" (changes: u16) {
  first = Study { ..Example.cooling_fans.study(), records: "120 F\n500 S 9" }
  var kept = new_history(), current = copy first
  for _ in 0..changes { kept.change(edit current, it => it.burn_in_hours += 1) }
  while kept.can_undo() { kept.undo(edit current) }
  expect current == first
}
