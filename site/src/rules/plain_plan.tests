// Works out a plan slowly, from the README's words alone, and compares the real one with it. It
// calls nothing of the curve's or the plan's, so that one slip can't change both.
import random
import ./burn_in { Factory, Plan }
import ./curve { Curve }
import ./samples { likely_curve, likely_factory }

data Figures { scrapped: F64, returned: F64, oven: F64, scrap: F64, returns: F64 }

fn Figures.total(self) -> F64 { @oven + @scrap + @returns }

fn weibull_survival(age: F64, life: F64, shape: F64) -> F64 { (-(age / life).pow(shape)).exp() }

fn share_working(curve: Curve, age: F64) -> F64 {
  var share = 1.0
  if curve.early.is_on {
    flaws_shown = 1.0 - weibull_survival(age, curve.early.life, curve.early.shape)
    share *= (1.0 - curve.early.percent / 100.0).pow(flaws_shown)
  }

  if curve.random.is_on { share *= (-curve.random.per_million_hours * age / 1e6).exp() }
  if curve.wear_out.is_on {
    share *= weibull_survival(age, curve.wear_out.life, curve.wear_out.shape)
  }

  share
}

fn plain_plan(curve: Curve, factory: Factory) -> List<Figures> {
  var offered = List<Figures>()
  for hours in 0..=factory.oven_limit {
    age = F64(hours) * factory.acceleration
    built = F64(factory.shipped) / share_working(curve, age)
    scrapped = built - F64(factory.shipped)
    if not scrapped / built <= 0.99 { continue }

    lasting = built * share_working(curve, age + F64(factory.warranty_hours))
    returned = F64(factory.shipped) - lasting
    offered.push(Figures {
      scrapped,
      returned,
      oven: built * F64(hours) * factory.oven_price,
      scrap: scrapped * factory.part_price,
      returns: returned * factory.return_price,
    })
  }

  offered
}

fn is_rounded(dollars: Int, exact: F64) -> Bool { F64(dollars).is_near(exact, 0.51) }

test "every length's scrap, returns and bill are those of a plain working" (seed: u32) {
  var rng = random.new(seed)
  (curve, factory) = (likely_curve(edit rng), likely_factory(edit rng))
  (plan, plain) = (Plan(curve, factory), plain_plan(curve, factory))
  expect plan.outcomes.size == plain.size
  for hours, figures in plain {
    outcome = plan.after(hours)
    expect outcome.scrapped.is_near(figures.scrapped, 1e-5)
    expect outcome.returned.is_near(figures.returned, 1e-5)
    expect is_rounded(outcome.bill.oven, figures.oven)
    expect is_rounded(outcome.bill.scrap, figures.scrap)
    expect is_rounded(outcome.bill.returns, figures.returns)
  }

  // Each of two bills has three parts, which are rounded to a dollar.
  advised = plain[plan.advice.hours()]
  expect plain.all(other => advised.total() <= other.total() + 3.01)
}

test "a requirement changes no figure, and gets the cheapest of a plain working that meets it" (
  seed: u32,
) {
  var rng = random.new(seed)
  (curve, free) = (likely_curve(edit rng), likely_factory(edit rng))
  required = rng.below(free.oven_limit + 1)
  factory = Factory { ..free, required_hours: required }
  (plan, free_plan) = (Plan(curve, factory), Plan(curve, free))
  expect plan.outcomes == free_plan.outcomes and plan.unrequired == free_plan.advice.hours()

  plain = plain_plan(curve, factory)
  expect (plan.advice == :cannot_be_met) == (required >= plain.size)
  marked = plan.advice.cheapest() else return
  expect marked >= required
  expect plain[required..].all(other => plain[marked].total() <= other.total() + 3.01)
}

test "the likely settings lead to every kind of advice, and to lengths that are cut short" {
  var rng = random.new(1), burned_in = 0, unpaid = 0, rising = 0, cut_short = 0
  for _ in 0..100 {
    factory = likely_factory(edit rng)
    plan = Plan(likely_curve(edit rng), factory)
    match plan.advice {
      :burn_in(_) => burned_in += 1
      :does_not_pay => unpaid += 1
      :never_falls => rising += 1
      :only_required(_) | :cannot_be_met => panic("nothing was required")
    }

    if plan.longest() < factory.oven_limit { cut_short += 1 }
  }

  expect burned_in >= 10 and unpaid >= 10 and rising >= 10 and cut_short >= 3
}
