// Reads a chart back as a person would, by comparing its marks with the labels on its axes.
import test_tabs { BrowserTab, css }
import ./plot { Point }
import ./scale { Scale, Spacing }

fn number(text: Str) -> F64 {
  var plain: Text = text
  for (mark, meaning) in [
    (",", ""), ("$", ""), ("%", ""), ("k", "e3"), ("M", "e6"), ("B", "e9"), ("T", "e12"),
  ] {
    plain = plain.replace(mark, meaning)
  }

  plain.to_float() else panic("a chart has something else where a number should be")
}

// Builds a scale from where an axis has its first and last labels.
fn axis(tab: BrowserTab, chart: Str, side: Str, spacing: Spacing) -> Scale {
  labels = tab.texts(css("{chart} .tick.{side}"))
  (low, high) = (labels[0], labels[labels.size - 1])
  pixels = [low, high].map(label => {
    number(tab.attribute(css("{chart} .tick.{side}", text: label), side) else "")
  })

  // A label beside an axis is written 4 pixels below its line.
  drop = if side == "y" { 4.0 } else { 0.0 }
  Scale {
    spacing,
    low: number(low),
    high: number(high),
    start: pixels[0] - drop,
    end: pixels[1] - drop,
  }
}

pub data Axes { x: Scale, y: Scale }

pub fn axes(tab: BrowserTab, chart: Str, x: Spacing = :even, y: Spacing = :even) -> Axes {
  Axes { x: axis(tab, chart, "x", x), y: axis(tab, chart, "y", y) }
}

pub fn Axes.pixel(self, x: F64, y: F64) -> Point { Point { x: @x.pixel(x), y: @y.pixel(y) } }

// The corners of the one path that the selector matches, in pixels.
pub fn corners(tab: BrowserTab, selector: Str) -> List<Point> {
  path = tab.attribute(css(selector), "d") else panic("that isn't a path")
  path.replace("M", " ").replace("Z", "").words().list().map(pair => {
    (x, y) = pair.cut(',')
    Point { x: number(x), y: number(y else "") }
  })
}

pub fn is_at(point: Point, wanted: Point) -> Bool {
  (point.x - wanted.x).hypot(point.y - wanted.y) < 0.6
}

// Whether the path comes within a pixel of the point.
pub fn passes(path: [Point], point: Point) -> Bool {
  for index in 1..path.size {
    (from, to) = (path[index - 1], path[index])
    (dx, dy) = (to.x - from.x, to.y - from.y)
    along = ((point.x - from.x) * dx + (point.y - from.y) * dy) / max(dx * dx + dy * dy, 1e-9)
    share = along.clamp(0.0, 1.0)
    if is_at(Point { x: from.x + share * dx, y: from.y + share * dy }, point) { return true }
  }

  false
}

// Presses a grip on the rate chart, and drags it to an age and a rate without letting go.
pub fn pull(tab: BrowserTab, grip: Str, age: F64, rate: F64) {
  to = axes(tab, "#rate-chart", :cube_root, :logarithmic).pixel(age, rate)
  tab.hover(grip)
  tab.pointer_down()
  tab.point_at(css("#rate-chart"), to.x, to.y)
}

pub fn is_about(text: Str, wanted: F64) -> Bool { number(text).is_near(wanted, wanted * 0.03) }
