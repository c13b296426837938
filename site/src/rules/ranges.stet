// Failures that were found at a readout, and may have come at any time since an earlier one.
import ./records { Age, Hours, in_hours }

// These parts were working at the age `since`, and had failed by `age`.
pub data Range { since: Hours, age: Age, parts: Int }

pub fn Range.from(self) -> F64 { in_hours(@since) }

pub fn Range.to(self) -> F64 { in_hours(@age) }
