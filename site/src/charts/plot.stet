// A plot is a chart's two scales. It turns values into the text of SVG paths.
import ./scale { Scale, Spacing }

// The room that the axes' labels need, in pixels.
const left_margin = 52.0
const right_margin = 16.0
const top_margin = 30.0
const bottom_margin = 40.0

pub data Point { x: F64, y: F64 }
pub data Axis { spacing: Spacing = :even, low: F64 = 0.0, high: F64 }
pub data Plot { width: F64, height: F64, x: Scale, y: Scale }

fn Axis.between(self, start: F64, end: F64) -> Scale {
  Scale { spacing: @spacing, low: @low, high: @high, start, end }
}

pub fn Plot.new(width: F64, height: F64, across: Axis, up: Axis) -> Plot {
  Plot {
    width,
    height,
    x: across.between(left_margin, width - right_margin),
    y: up.between(height - bottom_margin, top_margin),
  }
}

pub fn Plot.left(self) -> F64 { @x.start }

pub fn Plot.right(self) -> F64 { @x.end }

pub fn Plot.top(self) -> F64 { @y.end }

pub fn Plot.bottom(self) -> F64 { @y.start }

pub fn Plot.pixel_within(self, value: Point) -> Point {
  Point { x: @x.pixel_within(value.x), y: @y.pixel_within(value.y) }
}

pub fn Plot.value(self, pixel: Point) -> Point {
  Point { x: @x.value(pixel.x), y: @y.value(pixel.y) }
}

pub fn Plot.line(self, values: [Point]) -> Text {
  if values.is_empty() { return "" }
  "M" + values.map(it => "{@x.pixel(it.x).to_fixed(1)},{@y.pixel(it.y).to_fixed(1)}").join(" ")
}

// The area between two lines, which both run from left to right.
pub fn Plot.band(self, lower: [Point], upper: [Point]) -> Text {
  if upper.is_empty() { "" } else { @line(upper + lower.reversed()) + "Z" }
}

pub fn Plot.box(self, from: Point, to: Point) -> Text {
  @band([from, Point { x: to.x, y: from.y }], [Point { x: from.x, y: to.y }, to])
}

test "a box is drawn in pixels, with larger values higher up" {
  plot = Plot(168.0, 170.0, Axis { high: 10.0 }, Axis { high: 100.0 })
  expect plot.box(Point { x: 1.0, y: 0.0 }, Point { x: 10.0, y: 25.0 })
    == "M62.0,105.0 152.0,105.0 152.0,130.0 62.0,130.0Z"
  expect plot.band([], []) == ""
}
