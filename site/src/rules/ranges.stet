// Failures that were found at a readout, and may have come at any time since an earlier one.
import ./curve { Curve }
import ./records { Age, Hours, in_hours }

// These parts were working at the age `since`, and had failed by `age`.
pub data Range { since: Hours, age: Age, parts: Int } where 0 <= since < age and parts >= 1

pub fn Range.from(self) -> F64 { in_hours(@since) }

pub fn Range.to(self) -> F64 { in_hours(@age) }

pub fn Range.overlaps(self, from: F64, to: F64) -> Bool { @from() < to and from < @to() }

pub fn Range.lies_in(self, from: F64, to: F64) -> Bool { from <= @from() and @to() <= to }

pub fn Range.covers(self, from: F64, to: F64) -> Bool { @from() <= from and to <= @to() }

pub fn Range.crosses(self, from: F64, to: F64) -> Bool {
  @overlaps(from, to) and not @lies_in(from, to)
}

// The ages that a range has in common with a span that it overlaps.
fn Range.within(self, from: F64, to: F64) -> (F64, F64) { (max(@from(), from), min(@to(), to)) }

// The part-hours that the life table gives these parts in a span that they overlap, and that they
// may not have lived.
pub fn Range.doubtful_hours(self, from: F64, to: F64) -> F64 {
  (low, high) = @within(from, to)
  F64(@parts) * (high - low)
}

// The curve's hazard over the ages that a range has in common with a span, if there are any.
pub fn Range.hazard_in(self, curve: Curve, from: F64, to: F64) -> F64 {
  if not @overlaps(from, to) { return 0.0 }
  (low, high) = @within(from, to)
  curve.hazard(high) - curve.hazard(low)
}

// If these parts failed evenly over their range: how many failed in a span that they overlap, and
// how many of its doubtful hours they didn't live.
pub fn Range.spread_evenly(self, from: F64, to: F64) -> (F64, F64) {
  (low, high) = @within(from, to)
  (before, after) = (@even_share_by(low), @even_share_by(high))
  (F64(@parts) * (after - before), @doubtful_hours(from, to) * (before + after) / 2.0)
}

// What the curve makes of these parts in a span that they overlap: how many of them failed there,
// and the hazard that they met there.
pub fn Range.under(self, curve: Curve, from: F64, to: F64) -> (F64, F64) {
  (low, high) = @within(from, to)
  (entering, leaving) = (@working_at(curve, low), @working_at(curve, high))
  failing = max(entering - leaving, 0.0)
  hazard = curve.hazard(high) - curve.hazard(low)
  met = curve.hazard(low)
    - curve.hazard(from)
    + failing * hazard_until_failure(hazard)
    + leaving * hazard
  (F64(@parts) * failing, F64(@parts) * met)
}

// The share of these parts that were still working at an age in their range. If the curve has no
// failures there at all, it can't say, and they're spread evenly.
fn Range.working_at(self, curve: Curve, age: F64) -> F64 {
  in_all = curve.failing(@from(), @to())
  if in_all == 0.0 { return 1.0 - @even_share_by(age) }
  (curve.hazard(@from()) - curve.hazard(age)).exp() * curve.failing(age, @to()) / in_all
}

fn Range.even_share_by(self, age: F64) -> F64 { (age - @from()) / (@to() - @from()) }

// How much of the hazard between two inspections is met, on average, by a part that fails there.
pub fn hazard_until_failure(hazard: F64) -> F64 {
  if hazard < 1e-6 { hazard / 2.0 } else { 1.0 - hazard / hazard.expm1() }
}
