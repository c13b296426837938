import random
import ./readouts { TestLot, some_readouts }
import ./samples { rows_of, two_lots }

test "a fall has to be more than chance, and more than finding failures late would explain" {
  expect shows_fall(rows_of("5\n20\n10000 S 48"))
  expect shows_fall(rows_of("24 F 3\n168 F 2\n500 F\n1000 S 225"))
  expect not shows_fall(rows_of("100 F 12\n200 F 8\n200 S 980"))

  // A steady rate takes half of the parts in each 1,000 hours, and so 15 in 16 in the last 4,000.
  expect not shows_fall(rows_of("1000 F 1600\n5000 F 1500\n5000 S 100"))
  expect not shows_fall([]) and not shows_fall(rows_of("10 S 5\n900 S"))
}

test "a rise has to follow a fall, and is held to the same standard" {
  // In equal hours, 11 failures against 1 is 3.12 standard deviations, and 10 against 1 is 2.92.
  fall = "1 F 20\n1000 F\n"
  expect shows_rise_again(rows_of("{fall}2000 F 11\n2000 S 10000"))
  expect not shows_rise_again(rows_of("{fall}2000 F 10\n2000 S 10000"))

  // The rate climbs steeply, but only before it falls.
  hump = rows_of("100 F 20\n200 F 200\n100000 F\n100000 S 10000")
  expect shows_fall(hump) and not shows_rise_again(hump)

  // After the fall, a steady rate takes 15 in 16 of the parts in 4,000 hours, and half in 1,000.
  expect not shows_rise_again(rows_of("1 F 5000\n4001 F 15000\n5001 F 500\n5001 S 500"))
  expect not shows_rise_again([]) and not shows_rise_again(rows_of("1000 F\n2000 F 50\n2000 S 99"))
}

test "a rise counts though it stops far short of the first hours' rate, or doesn't last" {
  fall = "1 F 900\n10 F 500\n100 F 300\n1000 F 5\n"
  expect shows_rise_again(rows_of("{fall}2000 F 50\n{each(2000, 1_000_000)} S 10000"))
}

test "a range shows a change only if it would wherever in it the parts failed" {
  expect shows_fall(rows_of("{each(0, 20)}-24 F 12\n1000 S 219"))
  expect not shows_fall(rows_of(two_lots))

  // These may all have failed after the first 24 hours.
  expect not shows_fall(rows_of("0-24 F\n0-900 F 30\n1000 S 200"))

  // And these just after the fall, or just before the rate seems to rise.
  fall = "0-1 F 20\n1-1000 F\n"
  expect shows_rise_again(rows_of("{fall}1000-2000 F 11\n2000 S 10000"))
  expect not shows_rise_again(rows_of("{fall}900-2000 F 11\n2000 S 10000"))
}

test "the quiet hours before a range count toward a fall, and toward a rise" {
  rows = rows_of("0-24 F 4\n500-1000 F 100\n1000 S 200")
  expect shows_fall(rows) and shows_rise_again(rows)
}

test "a large lot that was read only at the end hides neither a fall nor a rise" {
  watched = "0-24 F 12\n24-48 F 2\n168-500 F 2\n500-750 F 15\n750-1000 F 50\n1000 S 150"
  rows = rows_of("{watched}\n0-1000 F 810\n1000 S 1500")
  expect shows_fall(rows) and shows_rise_again(rows)

  // A third lot that ends halfway doesn't hide the rise either.
  expect shows_rise_again(rows_of("{watched}\n0-1000 F 81\n1000 S 150\n0-24 F 12\n500 S 219"))
}

test "lots that were each read once can show a fall, and a rise after it" {
  (first, last) = ("0-48 F 12\n48 S 188", "0-1000 F 228\n1000 S 1772")
  expect shows_fall(rows_of("{first}\n{last}")) and not shows_rise_again(rows_of("{first}\n{last}"))

  // The second lot's rate gives the first 1.2 failures. 5 is 2.6 standard deviations, and 6 is 3.1.
  expect shows_fall(rows_of("0-48 F 6\n48 S 194\n{last}"))
  expect not shows_fall(rows_of("0-48 F 5\n48 S 195\n{last}"))

  worn = rows_of("0-48 F 120\n48 S 1880\n0-500 F 160\n500 S 1840\n0-1000 F 900\n1000 S 1100")
  expect shows_fall(worn) and shows_rise_again(worn)
}

// Both lots lose a steady 1,000 per million hours.
test "the end of the lot that was read often isn't taken for a fall" {
  expect not shows_fall(rows_of("0-24 F 237\n24 S 9763\n0-1000 F 6321\n1000 S 3679"))
}

// The failures to expect of a rate that falls in steps, in lots that were each read at their own
// times and taken off at their own last readout.
test "a rate that only falls shows no rise, however its lots' ranges overlap" (seed: u32) {
  var rng = random.new(seed)
  floor = 10.0.pow(-6.0 + rng.float() * 3.0)
  steps = List.filled_by(3, _ => (1000.0.pow(rng.float()), floor * 30.0 * rng.float()))
  lots = List.filled_by(1 + rng.below(4), _ => {
    parts = 10.0.pow(3.0 + 3.0 * rng.float()).round().to_int_clamped()
    TestLot { parts, readouts: some_readouts(edit rng) }.text(it => {
      hazard = floor * (it.to - it.from)
        + steps.sum(((end, more)) => more * max(min(it.to, end) - it.from, 0.0))
      it.expected(hazard)
    })
  })

  expect not shows_rise_again(rows_of(lots.join("\n")))
}

test "a failure isn't a rise for having been found within the hour" {
  expect not shows_rise_again(rows_of("0-1 F 20\n999-1000 F\n29999-30000 F\n40000 S 97"))
}
