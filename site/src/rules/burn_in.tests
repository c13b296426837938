import random
import ./samples {
  agree, bathtub, ever_falls, factory, likely_curve, likely_factory, only, probing_ages,
}

// The figures in the first two tests were worked out separately, in Python.
test "scrap, returns and the bill, without burn-in and after ten hours" {
  plan = Plan(bathtub, factory)
  (without, after) = (plan.after(0), plan.after(10))
  expect without.scrapped == 0.0 and agree(without.returned, 1472.271)
  expect without.bill == Bill { oven: 0, scrap: 0, returns: 588_908 }
  expect after.age == 200.0 and agree(after.scrapped, 840.9508) and agree(after.returned, 767.3486)
  expect after.bill == Bill { oven: 5420, scrap: 25_229, returns: 306_939 }
}

test "the cheapest length, which may be the longest on offer, or none" {
  expect Plan(bathtub, factory).advice == :burn_in(40)
  expect Plan(bathtub, Factory { ..factory, oven_limit: 12 }).advice == :burn_in(12)
  expect Plan(bathtub, Factory { ..factory, return_price: 25.0 }).advice == :does_not_pay
}

test "even a free oven and free parts don't earn a burn-in without early failures" {
  free = Factory { ..factory, oven_price: 0.0, part_price: 0.0, return_price: 1e7 }
  expect Plan(only(:wear_out), free).advice == :never_falls
  expect Plan(only(:random), free).advice == :never_falls
  expect Plan(only(:early), free).advice == :burn_in(200)
}

fn requiring(hours: RequiredHours) -> Factory { Factory { ..factory, required_hours: hours } }

test "the cheapest is sought from the requirement up, and the shorter wins a tie" {
  expect [39, 40, 41, 200].map(hours => Plan(bathtub, requiring(hours)).advice)
    == [:burn_in(40), :burn_in(40), :burn_in(41), :burn_in(200)]

  free = Factory { ..requiring(48), oven_price: 0.0, part_price: 0.0, return_price: 0.0 }
  expect Plan(bathtub, free).advice == :only_required(48)
}

test "a required burn-in is marked but not recommended if the rate never falls" {
  curve = only(each(:wear_out, :random))
  expect Plan(curve, requiring(48)).advice == :only_required(48)
}

// The advice is held to this rule directly. This checks that the bills don't disagree with it.
test "if the rate never falls, burn-in prevents no returns and saves nothing" (
  any_curve: Curve,
  any_factory: Factory,
) {
  var curve = any_curve
  curve.switch(:early, false)
  plan = Plan(curve, any_factory)
  without = plan.after(0)
  for outcome in plan.outcomes {
    expect outcome.returned >= without.returned * (1.0 - 1e-8)
    expect F64(outcome.bill.total()) >= F64(without.bill.total()) * (1.0 - 1e-8) - 1.0
  }
}

// This goes by the rate alone, so it also covers early failures that are too faint to show in it.
test "a rate that's only ever seen to rise gets no burn-in" (curve: Curve, any_factory: Factory) {
  rates = probing_ages(curve).map(age => curve.rate(age))
  rises = curve.rate(F64(any_factory.warranty_hours)) > rates[0] * 1.001
  if rises and not ever_falls(rates) { expect Plan(curve, any_factory).advice.hours() == 0 }
}

test "after an advised burn-in, the drawn rate is somewhere lower than it was in the oven" (
  seed: u32,
) {
  var rng = random.new(seed)
  (curve, any_factory) = (likely_curve(edit rng), likely_factory(edit rng))
  plan = Plan(curve, any_factory)
  :burn_in(hours) = plan.advice else return
  in_oven = probing_ages(curve).filter(age => age <= plan.after(hours).age)
  expect in_oven.any(age => curve.rate(age + F64(any_factory.warranty_hours)) < curve.rate(age))
}

test "early failures that wear-out hides get no burn-in, even if it's free" {
  var curve = bathtub
  (curve.early.percent, curve.early.shape, curve.wear_out.shape) = (1e-6, 0.95, 1.1)
  expect not ever_falls(probing_ages(curve).map(age => curve.rate(age)))
  expect Plan(curve, Factory { ..factory, oven_price: 0.0, part_price: 0.0 }).advice
    == :does_not_pay
  expect Plan(curve, requiring(48)).advice == :only_required(48)
}

test "any settings give figures that could be true" (curve: Curve, any_factory: Factory) {
  shipped = F64(any_factory.shipped)
  for outcome in Plan(curve, any_factory).outcomes {
    expect 0.0 <= outcome.returned <= shipped
    expect 0.0 <= outcome.scrapped <= shipped * 99.001
  }
}

test "lengths that would scrap over 99% of the parts aren't offered" {
  // At 1,000 hours of age for each hour, 58 hours leave 1.2% of the parts, and 59 leave 0.9%.
  plan = Plan(only(:wear_out), Factory { ..factory, acceleration: 1000.0 })
  expect plan.longest() == 58 and plan.after(200).hours == 58
}

test "a requirement can be met up to the last length on offer" {
  (hours, marked) = each((58, some(58)), (59, none))
  plan = Plan(only(:wear_out), Factory { ..requiring(hours), acceleration: 1000.0 })
  expect plan.advice.cheapest() == marked
}

test "the dearest settings still fit in a bill" {
  dearest = Factory {
    ..factory,
    acceleration: 58.0,
    oven_limit: 1000,
    shipped: 100_000_000,
    oven_price: 1e4,
    part_price: 1e7,
    return_price: 1e7,
  }

  expect Plan(only(:wear_out), dearest).after(1000).bill.total() > 100_000_000_000_000_000
}
