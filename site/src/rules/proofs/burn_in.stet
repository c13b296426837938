part of burn_in

// Rounding can hide a difference between two chances of failing, but it can't make one up.
proof fn lower_bill_takes_lower_chance(factory: Factory, chance: F64, other_chance: F64) {
  spec (shipped, price) = (F64(factory.shipped), factory.return_price)
  claim if bill_for_returns(factory, chance) is some(bill)
      and bill_for_returns(factory, other_chance) is some(other)
      and bill < other {
    chance < other_chance
  }

  rounding_keeps_order(shipped * chance * price, shipped * other_chance * price)
  scaling_keeps_order(price, shipped * chance, shipped * other_chance)
  scaling_keeps_order(shipped, chance, other_chance)
}

proof fn rounding_keeps_order(a: F64, b: F64) {
  claim if a.round().to_int() is some(x) and b.round().to_int() is some(y) and x < y { a < b }
}

proof fn scaling_keeps_order(scale: F64, a: F64, b: F64) {
  require 0.0 <= scale <= 1e8

  claim if scale * a < scale * b { a < b }
  claim if a * scale < b * scale { a < b }
}

// A requirement changes neither which lengths are on offer, nor any one length's figures.
pub proof fn requirement_changes_no_figures(curve: Curve, factory: Factory) {
  spec free = Factory { ..factory, required_hours: 0 }
  claim if Plan.new(curve, factory) returns plan {
    if Plan.new(curve, free) returns free_plan { identical(plan.outcomes, free_plan.outcomes) }
  }
}
