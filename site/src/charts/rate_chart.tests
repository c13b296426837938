import test_tabs { css, open_tab }
import ../page_helpers { use_records }
import ./chart_helpers { axes, corners, passes }

with test_tabs

// That's 10 failures in 100,000 hours on test, for which the exact limits are 4.8 and 18.4.
test "the records' rate counts the survivors' hours, and has its 95% range" {
  tab = open_tab("/")
  use_records(tab, "500 S 180\n1000 F 10")
  chart = axes(tab, "#rate-chart", :cube_root, :logarithmic)
  expect passes(corners(tab, "path.observed"), chart.pixel(300.0, 100.0))
  range = corners(tab, "path.observed-range")
  expect passes(range, chart.pixel(300.0, 48.0)) and passes(range, chart.pixel(300.0, 184.0))
}

test "each wall has its own color, and a cause that's off has no dots" {
  tab = open_tab("/")
  chart = axes(tab, "#rate-chart", :cube_root, :logarithmic)
  (early, worn) = (corners(tab, "path.layer.early"), corners(tab, "path.layer.wear_out"))
  expect passes(early, chart.pixel(250.0, 60.68))
    and not passes(early, chart.pixel(65_000.0, 63.04))
  expect passes(worn, chart.pixel(65_000.0, 63.04))

  expect tab.count(css(".grip.wear_out")) == 2
  tab.click("Wear-out")
  expect tab.count(css(".grip.wear_out")) == 0
}

// That's 50 failures, in the 500 hours of 50 survivors and half as many of the others.
test "the records' rate has failures inside their range, and none before it" {
  tab = open_tab("/")
  use_records(tab, "500-1000 F 50\n1000 S 50")
  chart = axes(tab, "#rate-chart", :cube_root, :logarithmic)
  expect tab.count(css("path.observed")) == 2
  line = corners(tab, "path.observed:has(+ .curve)")
  expect passes(line, chart.pixel(600.0, 1333.0)) and not passes(line, chart.pixel(400.0, 1333.0))
  expect tab.count(css("path[d*=NaN], path[d*=nan], path[d*=inf]")) == 0
}
