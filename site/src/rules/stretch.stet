// Weighs the failures that came in a stretch of age against the number that some rate expects.

// The Poisson deviance, whose square root reads as a number of standard deviations.
pub fn deviance(failed: F64, expected: F64) -> F64 {
  surprise = if failed == 0.0 { 0.0 } else { failed * (failed / expected).ln() }
  max(2.0 * (surprise - failed + expected), 0.0)
}
