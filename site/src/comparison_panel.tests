import test_tabs { css, open_tab }
import ./page_helpers { axes, corners, passes }

with test_tabs

// The figures in this file were worked out in Python, from the first example's records and
// settings.
test "the chart draws the curve's survival, the records' estimate, and where survivors left" {
  tab = open_tab("/")
  chart = axes(tab, "#survival-chart", :cube_root)
  implied = corners(tab, "#survival-chart path.curve")
  estimate = corners(tab, "#survival-chart path.estimate")
  for (age, by_curve, by_records) in [
    (1000.0, 94.36, 94.0), (50_000.0, 61.45, 56.84), (72_000.0, 18.72, 15.2),
  ] {
    expect passes(implied, chart.pixel(age, by_curve))
      and passes(estimate, chart.pixel(age, by_records))
  }

  marks = tab.attribute(css("path.survivors"), "d") else ""
  expect marks.split('M').list()[1..].map(mark => Text(mark.cut(',').0))
    == [2000.0, 12_000.0, 36_000.0, 72_000.0].map(age => chart.x.pixel(age).to_fixed(1))
}

test "the readout follows the pointer, and doesn't speak for ages that weren't tested" {
  tab = open_tab("/")
  expect tab.texts(css("#comparison dd")) == ["26,280 h", "88%", "85.7%", "340"]

  tab.point_at(
    css("#survival-chart"),
    axes(tab, "#survival-chart", :cube_root).x.pixel(90_000.0),
    90.0,
  )
  expect tab.texts(css("#comparison dd"))[2..] == ["Not tested", "0"]

  tab.hover(css("h1"))
  expect tab.texts(css("#comparison dd"))[0] == "26,280 h"
}
