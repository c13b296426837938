// How much of age and of failure rate the charts show. Rates here are per million hours.
import ../rules/burn_in { Factory }
import ../rules/curve { Curve, million }
import ../rules/drawn_rate
import ../rules/spans { Span }
import ./plot { Axis }
import ./scale { round_up }

pub data Frame { ages: Axis, rates: Axis }

// Makes room for the records, the warranty and the main points of the curve.
pub fn Frame.around(spans: [Span], curve: Curve, factory: Factory) -> Frame {
  var ages = spans.map(span => span.to)
  warranty_end = factory.age_after(factory.oven_limit) + F64(factory.warranty_hours)

  // A warranty that's far longer than the test is cut short, or it would squeeze the records flat.
  ages.push(min(warranty_end, ages.last().map(longest => longest * 8.0) else warranty_end))

  var rates = spans.map(span => drawn_rate.rate(span)).filter(rate => rate > 0.0)
  if curve.random.is_on { rates.push(curve.random.per_million_hours / million) }
  for (is_on, life) in [
    (curve.early.is_on, curve.early.life),
    (curve.wear_out.is_on, curve.wear_out.life),
  ] {
    if not is_on { continue }
    ages.push(life)
    rates.push(curve.rate(life))
  }

  Frame { ages: age_axis(ages), rates: rate_axis(rates.map(rate => rate * million)) }
}

fn age_axis(ages: [F64]) -> Axis {
  Axis { spacing: :cube_root, high: round_up((ages.max() else 1.0) * 1.1) }
}

// The axis covers whole powers of ten, and at least three of them.
fn rate_axis(rates: [F64]) -> Axis {
  low = ((rates.min() else 1.0) / 3.0).log10().floor().clamp(-9.0, 9.0)
  high = ((rates.max() else 1.0) * 2.0).log10().ceil().clamp(low + 3.0, 14.0)
  Axis {
    spacing: :logarithmic,
    low: F64.from_decimal(1, low.to_int_clamped()),
    high: F64.from_decimal(1, high.to_int_clamped()),
  }
}
