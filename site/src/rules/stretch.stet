// Weighs the failures that came between two ages against the number that some rate expects.

// The number expected is the hazard that the parts met there. A range that reaches outside these
// ages may be shared out, so `failed` may not be a whole number.
pub data Stretch { from: F64, to: F64, failed: F64, expected: F64 }

// The Poisson deviance, whose square root reads as a number of standard deviations.
pub fn deviance(failed: F64, expected: F64) -> F64 {
  surprise = if failed == 0.0 { 0.0 } else { failed * (failed / expected).ln() }
  max(2.0 * (surprise - failed + expected), 0.0)
}
