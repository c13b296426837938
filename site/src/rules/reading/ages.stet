// Reads a line's first field: an age or a range in the test's own hours, which become hours of use.
import ../heat { Acceleration, hours_of_use }
import ../records { Age, Hours }
import ../thousands { without_thousands_commas }
import ./faults { Fault }

// Only a range has `since`.
pub data Ages { since: Hours? = none, age: Age }

pub fn read_ages(field: Str, acceleration: Acceleration) -> Ages {
  claim if succeeds { not field.has('s') }

  // to_float refuses an S too, but the prover can't reliably show that.
  if field.has('s') { fail Fault.not_an_age }
  if field.to_float() is some(hours) { return Ages { age: age_of(hours, acceleration) } }

  (first, second) = cut_range(field) else fail Fault.not_an_age
  start = without_thousands_commas(first).to_float() else fail Fault.not_an_age
  end = without_thousands_commas(second).to_float() else fail Fault.not_a_range
  (since, age) = (in_use(start, acceleration), age_of(end, acceleration))
  if start < 0.0 { fail Fault.age_range }
  if since >= age { fail Fault.range_order }
  Ages { since, age }
}

// A hyphen that follows an E is an exponent's, as in 1e-3.
fn cut_range(field: Str) -> (Str, Str)? {
  if field.cut_text("–") is (first, some(second)) { return (first, second) }
  for at in 1..field.size {
    if field[at] == '-' and field[at - 1] != 'e' { return (field[..at], field[at + 1..]) }
  }

  none
}

fn age_of(hours: F64, acceleration: Acceleration) -> Age {
  used = in_use(hours, acceleration)
  if used > 100_000_000 and acceleration > 1.0 { fail Fault.heated_too_far }
  Age.of(used) else fail Fault.age_range
}

// The hours are only rounded once they've been multiplied.
fn in_use(hours: F64, acceleration: Acceleration) -> Hours {
  thousandths = (hours_of_use(hours, acceleration) * 1000.0).round()
  Hours.units(thousandths.to_int() else fail Fault.age_range)
}
