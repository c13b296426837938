import random

// The first lot loses 6% in the first stretch, and the second 11.4% in both.
test "a large lot only settles what the rates add up to, and its own survivors are found" {
  size = each(2000, 2_000_000)
  (failed, survived) = (size * 114 / 1000, F64(size * 886 / 1000))
  lots = Lots {
    stretches: [
      Stretch { from: 0.0, to: 48.0, failed: 12.0, expected: 0.01 * (194.0 + survived) },
      Stretch { from: 48.0, to: 1000.0, failed: 0.0, expected: 0.1 * survived },
    ],
    crossings: [Crossing { parts: failed, hazards: [0.01, 0.1] }],
  }

  scales = lots.likeliest_scales()
  expect scales[0].is_near(6.19, 0.02)
  expect (0.01 * scales[0] + 0.1 * scales[1]).is_near(-(0.886.ln()), 1e-4)
  expect lots.likeliest_survivors()[0].is_near(survived, 0.2)
}

// That's what makes them the likeliest. A search that stopped short could invent a mismatch.
test "at the rates that are found, each stretch expects just its failures" (seed: u32) {
  var rng = random.new(seed)
  size = 1 + rng.below(30)
  hazards = List.filled_by(size, _ => 1e-7 * 1e7.pow(rng.float()))
  var stretches = List.filled_by(size, at => Stretch {
    from: F64(at),
    to: F64(at + 1),
    failed: F64(rng.below(2) * rng.below(100)),
    expected: hazards[at] * F64(rng.below(1000)),
  })

  crossings = List.filled_by(rng.below(20), _ => {
    first = rng.below(size)
    last = first + rng.below(size - first)
    met = List.filled_by(size, at => if first <= at <= last { hazards[at] } else { 0.0 })
    parts = 1 + rng.below(10.pow(rng.below(9)))
    survivors = F64(parts) / met.sum(it => it).expm1() * (0.5 + rng.float())
    for at in 0..=last { stretches[at].expected += min(survivors, 1e9) * hazards[at] }
    Crossing { parts, hazards: met }
  })

  scales = Lots { stretches, crossings }.likeliest_scales()
  for at, stretch in stretches {
    unread = crossings.sum(it => it.survivors(scales) * it.hazards[at])
    expected = (stretch.expected + least_expected - unread) * scales[at]
    expect expected.is_near(stretch.failed + least_failed, 1e-3)
  }
}
