import random
import ./samples { agree, bathtub, ever_falls, likely_curve, only, probing_ages }

test "each cause means what its settings say" {
  expect agree(only(:early).survival(1e9), 0.9)
  expect agree(only(:early).hazard(100.0), 0.1053605 * 0.6321206)
  expect agree(only(:random).survival(200_000.0), 0.3678794)
  expect agree(only(:wear_out).survival(40_000.0), 0.3678794)
  expect agree(only(:wear_out).hazard(20_000.0), 1.0 / 16.0)
}

test "a part has to survive every cause" {
  expect agree(bathtub.survival(20_000.0), 0.9 * 0.9048374 * 0.9394131)
  expect bathtub.survival(0.0) == 1.0
}

test "only the parts that reach an age can fail after it" {
  expect agree(only(:random).failing(1e6, 1.2e6), 0.6321206)
}

test "the rate that's drawn is the slope of the hazard that's used" {
  age = each(0.01, 3.0, 100.0, 2000.0, 60_000.0)
  cause = each(Cause.early, Cause.random, Cause.wear_out)
  rise = bathtub.hazard_of(cause, age * 1.0001) - bathtub.hazard_of(cause, age * 0.9999)
  expect (rise / (age * 0.0002)).is_near(bathtub.rate_of(cause, age), bathtub.rate(age) * 1e-5)
}

// The proofs about burn-in stop at `failing`. This ties it to the rate that's drawn.
test "the chance of failing between two ages is what the drawn rate adds up to" (seed: u32) {
  var rng = random.new(seed)
  curve = likely_curve(edit rng)
  from = 10.0.pow(rng.float() * 7.0 - 2.0)
  step = rng.float() * 2.0 / 1000.0

  // The slices grow with age, by the factor exp(step).
  middles = List.filled_by(1000, slice => from * ((F64(slice) + 0.5) * step).exp())
  added_up = middles.sum(age => curve.rate(age) * age * step)
  chance = 1.0 - (-added_up).exp()
  expect curve.failing(from, from * (1000.0 * step).exp()).is_near(chance, chance * 1e-4 + 1e-14)
}

test "a curve is said never to fall exactly when none of its causes has a falling rate" (
  curve: Curve,
) {
  ages = probing_ages(curve)
  falls = Cause.all.any(cause => ever_falls(ages.map(age => curve.rate_of(cause, age))))
  expect curve.never_falls() == not falls
}

test "survival stays a share, and never rises" (curve: Curve, young: u32, older_by: u32) {
  (from, to) = (F64(young), F64(young) + F64(older_by))
  expect 0.0 <= curve.survival(to) <= curve.survival(from) <= 1.0
  expect 0.0 <= curve.failing(from, to) <= 1.0
}
