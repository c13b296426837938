import test_tabs { css, open_tab }
import ./page_helpers { axes, corners, passes }

with test_tabs

// The rates were worked out separately from the first example's settings.
test "the page opens on a bathtub" {
  tab = open_tab("/")
  chart = axes(tab, "#rate-chart", :cube_root, :logarithmic)
  line = corners(tab, "#rate-chart path.curve")
  for (age, rate) in [(10.0, 440.2), (250.0, 60.68), (10_000.0, 1.725), (65_000.0, 63.04)] {
    expect passes(line, chart.pixel(age, rate))
  }

  expect passes(corners(tab, "#rate-chart .layer.random"), chart.pixel(500.0, 1.5))
}
