// Maps a range of values to pixels and back, and chooses where an axis has its ticks.

// A cube root stretches the first hours of a life without losing zero, as a logarithm would.
pub type Spacing = even | cube_root | logarithmic

// `start` and `end` are the pixels of `low` and `high`.
pub data Scale { spacing: Spacing, low: F64, high: F64, start: F64, end: F64 }

fn Spacing.warp(self, value: F64) -> F64 {
  match self {
    :even => value
    :cube_root => value.cbrt()
    :logarithmic => value.ln()
  }
}

fn Spacing.unwarp(self, warped: F64) -> F64 {
  match self {
    :even => warped
    :cube_root => warped.powi(3)
    :logarithmic => warped.exp()
  }
}

// A value that's off the scale is put a little past its end, where a chart cuts it off.
pub fn Scale.pixel(self, value: F64) -> F64 {
  (low, high) = (@spacing.warp(@low), @spacing.warp(@high))
  share = (@spacing.warp(value) - low) / (high - low)
  @start + share.clamp(-1.0, 2.0) * (@end - @start)
}

pub fn Scale.pixel_within(self, value: F64) -> F64 { @pixel(value.clamp(@low, @high)) }

// A pixel that's past either end gives the value at that end.
pub fn Scale.value(self, pixel: F64) -> F64 { @value_at_share((pixel - @start) / (@end - @start)) }

pub fn Scale.value_at_share(self, share: F64) -> F64 {
  (low, high) = (@spacing.warp(@low), @spacing.warp(@high))
  @spacing.unwarp(low + share.clamp(0.0, 1.0) * (high - low))
}

// Values that are evenly spread on the screen, from one end to the other.
pub fn Scale.samples(self, steps: Size) -> List<F64> {
  List.filled_by(steps + 1, step => @value_at_share(F64(step) / F64(steps)))
}

// Round values that are at least `gap` pixels apart.
pub fn Scale.ticks(self, gap: F64) -> List<F64> {
  if @spacing == :even { return @even_ticks(gap) }

  var ticks: List<F64> = if @low == 0.0 { [0.0] } else { [] }
  digits: List<Int> = if @spacing == :cube_root { [1, 5, 2] } else { [1] }
  for digit in digits {
    for exponent in reverse -15..=15 {
      tick = F64.from_decimal(digit, exponent)
      has_room = ticks.all(other => (@pixel(other) - @pixel(tick)).abs() >= gap)
      if @low <= tick <= @high and has_room { ticks.push(tick) }
    }
  }

  ticks.sorted_by(tick => tick.ordered_bits())
}

fn Scale.even_ticks(self, gap: F64) -> List<F64> {
  step = round_up((@high - @low) * gap / (@end - @start).abs())
  first = (@low / step - 1e-6).ceil().to_int_clamped()
  last = (@high / step + 1e-6).floor().to_int_clamped()
  List.filled_by(max(last - first + 1, 0), index => F64(first + index) * step)
}

// The least of 1, 2, 5, 10, 20, 50 and so on that isn't under this positive value.
pub fn round_up(value: F64) -> F64 {
  exponent = value.log10().floor().to_int_clamped(-300, 300)
  rounded = [1, 2, 5].map(digit => F64.from_decimal(digit, exponent))
  rounded.first_where(it => it >= value) else F64.from_decimal(1, exponent + 1)
}
