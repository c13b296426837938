// What each length of burn-in leads to, and which is cheapest.
//
// Everything is counted for a fixed number of parts shipped, so each part that's scrapped has to be
// made up by another. Counted by parts built, burning every part to death would look like a saving.
import json { Json }
import ./curve { Curve }
import ./heat { Acceleration }

part proofs/burn_in

pub type WarrantyHours = Int where 1 <= it <= 1_000_000
pub type OvenLimit = Int where 1 <= it <= 1000
pub type RequiredHours = Int where 0 <= it <= 1000
pub type Batch = Int where 1000 <= it <= 100_000_000
pub type Price = F64 where 0.0 <= it <= 1e7
pub type HourlyPrice = F64 where 0.0 <= it <= 1e4
pub type Dollars = Int where 0 <= it <= 1_000_000_000_000_000_000

// An hour in the oven ages a part as much as `acceleration` hours of normal use. A customer
// demands at least `required_hours` there.
pub data Factory is Json {
  warranty_hours: WarrantyHours,
  acceleration: Acceleration,
  oven_limit: OvenLimit,
  required_hours: RequiredHours = 0,
  shipped: Batch,
  oven_price: HourlyPrice,
  part_price: Price,
  return_price: Price,
} where required_hours <= oven_limit

pub data Bill { oven: Dollars, scrap: Dollars, returns: Dollars }

// The parts ship at `age`. `scrapped` and `returned` are the numbers of parts to expect.
pub data Outcome { hours: Size, age: F64, scrapped: F64, returned: F64, bill: Bill }

// The first two are for no burn-in, and so never come with a requirement. `only_required` is the
// cheapest length that meets one, where it would be of no use otherwise and so isn't recommended.
pub type Advice =
  | never_falls
  | does_not_pay
  | burn_in(hours: Size)
  | only_required(hours: Size)
  | cannot_be_met

// A burn-in that leaves a smaller share of the parts than this isn't offered.
const least_yield = 0.01

pub fn Bill.total(self) -> Int { @oven + @scrap + @returns }

// How much burn-in is recommended.
pub fn Advice.hours(self) -> Size {
  if self is :burn_in(hours) { hours } else { 0 }
}

// The length to mark, whether or not it's recommended.
pub table Advice.cheapest(self) -> Size? {
  :never_falls or :does_not_pay => 0
  :burn_in(hours)               => hours
  :only_required(hours)         => hours
  :cannot_be_met                => none
}

pub fn Factory.age_after(self, hours: Size) -> F64 { F64(hours) * @acceleration }

spec fn scraps_nearly_all(curve: Curve, factory: Factory, hours: Size) -> Bool {
  curve.survival(F64(hours) * factory.acceleration) < 0.01
}

// The chance that a part fails under warranty, after this long in the oven. It can only be lower
// than a new part's if the failure rate adds up to less over its warranty, and so has fallen.
spec fn chance_of_return(curve: Curve, factory: Factory, hours: Size) -> F64 {
  opaque
  age = if hours == 0 { 0.0 } else { F64(hours) * factory.acceleration }
  curve.failing(age, age + F64(factory.warranty_hours))
}

spec fn bill_for_returns(factory: Factory, chance: F64) -> Int? {
  opaque
  (F64(factory.shipped) * chance * factory.return_price).round().to_int()
}

spec fn is_cheapest(totals: [Int], least: Int, hours: Int) -> Bool {
  0 <= least <= hours < totals.size
    and (every other in least..totals.size { totals[hours] <= totals[other] })
    and (every shorter in least..hours { totals[hours] < totals[shorter] })
}

// There's an outcome for each whole hour, starting with no burn-in. `unrequired` is the length that
// would be cheapest with no requirement.
pub type Plan {
  pub readonly outcomes: List<Outcome>,
  pub readonly advice: Advice,
  pub readonly unrequired: Size,
}
  claim @advice.hours() < @outcomes.size and @unrequired < @outcomes.size
  claim if @advice.cheapest() is some(hours) { hours < @outcomes.size }
  claim every hours, outcome in @outcomes { outcome.hours == hours }

pub fn Plan.new(curve: Curve, factory: Factory) -> Plan {
  spec totals = result.outcomes.map(it => it.bill.oven + it.bill.scrap + it.bill.returns)
  spec advised = result.advice.hours()
  spec longest = result.outcomes.size - 1
  spec required = factory.required_hours

  // Every whole hour up to the oven's limit is on offer, until one would scrap over 99%.
  claim longest <= factory.oven_limit
  claim every hours in 1..=longest { not scraps_nearly_all(curve, factory, hours) }
  claim longest == factory.oven_limit or scraps_nearly_all(curve, factory, longest + 1)

  // Each length has the figures that were worked out for it.
  claim identical(result.outcomes[0], without_burn_in(curve, factory))
  claim every hours in 1..=longest {
    identical(result.outcomes[hours], with_burn_in(curve, factory, hours))
  }

  // A failure rate that never falls never gets a burn-in, whatever the prices.
  claim if curve.never_falls() { advised == 0 }

  // Whichever causes are on, a burn-in is only advised if it leaves a part less likely to fail.
  claim advised == 0
    or chance_of_return(curve, factory, advised) < chance_of_return(curve, factory, 0)

  // Nobody is told to break their contract, even by being told not to burn in.
  claim match result.advice {
    :never_falls | :does_not_pay => required == 0
    :burn_in(hours) => hours >= required and hours > 0
    :only_required(hours) => hours >= required and required > 0
    :cannot_be_met => required > longest
  }

  // The mark is on the cheapest length that meets the requirement, and the shortest of any that
  // tie. If the rate never falls, that's the shortest that meets it.
  claim (result.advice.cheapest() is none) == (required > longest)
  claim if result.advice.cheapest() is some(marked) {
    if curve.never_falls() { marked == required } else { is_cheapest(totals, required, marked) }
  }

  // What would be cheapest with no requirement is just what's advised and marked with none.
  claim if curve.never_falls() {
    result.unrequired == 0
  } else {
    is_cheapest(totals, 0, result.unrequired)
  }

  claim if required == 0 {
    advised == result.unrequired and result.advice.cheapest() == advised
  }

  // The marked length is advised whenever the rate falls and it saves anything on returns.
  claim if result.advice.cheapest() is some(marked)
      and not curve.never_falls()
      and result.outcomes[marked].bill.returns < result.outcomes[0].bill.returns {
    advised == marked
  }

  // Nobody is told to pay for a burn-in that doesn't cut what they pay for returns.
  claim advised == 0 or result.outcomes[advised].bill.returns < result.outcomes[0].bill.returns

  var outcomes: List<Outcome> = [without_burn_in(curve, factory)]
  for hours in 1..=factory.oven_limit {
    if curve.survival(factory.age_after(hours)) < least_yield { break }
    outcomes.push(with_burn_in(curve, factory, hours))
  }

  // The bills would say the same of a rate that never falls, but for rounding in their last digit.
  unrequired = if curve.never_falls() { 0 } else { cheapest(outcomes, 0) }
  least = factory.required_hours
  if least >= outcomes.size { return Plan { outcomes, advice: :cannot_be_met, unrequired } }

  best = if curve.never_falls() { least } else { cheapest(outcomes, least) }
  spec chance = chance_of_return(curve, factory, best)

  // The bill for returns follows from that chance, so a lower bill means a lower chance.
  prove bill_for_returns(factory, chance) == outcomes[best].bill.returns
  proof lower_bill_takes_lower_chance(factory, chance, chance_of_return(curve, factory, 0))

  saves_on_returns = outcomes[best].bill.returns < outcomes[0].bill.returns
  advice: Advice = if best == 0 {
    if curve.never_falls() { :never_falls } else { :does_not_pay }
  } else if saves_on_returns and not curve.never_falls() {
    :burn_in(best)
  } else {
    :only_required(best)
  }

  Plan { outcomes, advice, unrequired }
}

pub fn Plan.longest(self) -> Size {
  claim every hours: Size { (hours <= result) == @outcomes.any(it => it.hours == hours) }

  @outcomes.size - 1
}

// A length that isn't offered gets the longest that is.
pub fn Plan.after(self, hours: Size) -> read Outcome {
  claim result.hours == min(hours, @outcomes.size - 1)
  claim identical(result, @outcomes[result.hours])

  @outcomes[min(hours, @longest())]
}

fn cheapest(outcomes: [Outcome], least: Size) -> Size {
  require least < outcomes.size

  claim least <= result < outcomes.size
  claim every other in least..outcomes.size {
    outcomes[result].bill.total() <= outcomes[other].bill.total()
  }

  claim every shorter in least..result {
    outcomes[result].bill.total() < outcomes[shorter].bill.total()
  }

  var best = least
  for hours in least..outcomes.size {
    if outcomes[hours].bill.total() < outcomes[best].bill.total() { best = hours }
  }

  best
}

fn without_burn_in(curve: Curve, factory: Factory) -> Outcome {
  claim bill_for_returns(factory, chance_of_return(curve, factory, 0)) == result.bill.returns

  returned = returns_from(curve, factory, 0.0)
  bill = Bill { oven: 0, scrap: 0, returns: dollars(returned * factory.return_price) }
  Outcome { hours: 0, age: 0.0, scrapped: 0.0, returned, bill }
}

// A part that fails in the oven keeps its place there until the end.
fn with_burn_in(curve: Curve, factory: Factory, hours: Size) -> Outcome {
  require hours > 0

  claim bill_for_returns(factory, chance_of_return(curve, factory, hours)) == result.bill.returns

  age = factory.age_after(hours)
  scrapped = F64(factory.shipped) * curve.hazard(age).expm1()
  returned = returns_from(curve, factory, age)
  bill = Bill {
    oven: dollars((F64(factory.shipped) + scrapped) * F64(hours) * factory.oven_price),
    scrap: dollars(scrapped * factory.part_price),
    returns: dollars(returned * factory.return_price),
  }

  Outcome { hours, age, scrapped, returned, bill }
}

// The warranty starts when a part ships, however old the oven has made it.
fn returns_from(curve: Curve, factory: Factory, age: F64) -> F64 {
  F64(factory.shipped) * curve.failing(age, age + F64(factory.warranty_hours))
}

fn dollars(amount: F64) -> Dollars {
  amount.round().to_int() else panic("the limits on the prices keep every bill in range")
}
