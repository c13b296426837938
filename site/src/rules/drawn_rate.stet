// The failure rate that the records themselves show in a span, which is drawn behind the curve.
import ./spans { Span }

// The failures and the part-hours for the rate that's drawn. It mustn't move with the curve, so a
// range's parts are taken to have failed evenly over it.
fn observed(span: Span) -> (F64, F64) {
  shares = span.ranges.map(range => range.spread_evenly(span.from, span.to))
  (
    F64(span.singles()) + shares.sum(share => share.0),
    span.part_hours() - shares.sum(share => share.1),
  )
}

pub fn rate(span: Span) -> F64 {
  (failed, hours) = observed(span)
  failed / hours
}

// The rate's 95% confidence limits, by Byar's approximation to those of a Poisson count.
pub fn limits(span: Span) -> (F64, F64) {
  (failed, hours) = observed(span)

  // The approximation goes below zero for a small share of one failure.
  low = if failed < 1.0 { 0.0 } else { poisson_limit(failed, -1.96) }
  (low / hours, poisson_limit(failed + 1.0, 1.96) / hours)
}

fn poisson_limit(count: F64, deviations: F64) -> F64 {
  count * (1.0 - 1.0 / (9.0 * count) + deviations / (3.0 * count.sqrt())).powi(3)
}
