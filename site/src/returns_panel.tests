import test_tabs { css, open_tab }
import ./charts/chart_helpers { axes, corners, passes }
import ./page_helpers { enter }

with test_tabs

// The figures were worked out in Python, from the first example's settings.
test "a long burn-in prevents early returns, and adds late ones" {
  tab = open_tab("/")
  tab.type("Time in the oven", "100")

  // The 383.1 random failures take up the rounding, to make the 756 returns that are shown above.
  expect tab.texts(css(".by-cause li")) == [
    "Early failures 600 → 7 593 prevented",
    "Random failures 362 → 384 22 added",
    "Wear-out 240 → 365 125 added",
  ]

  widths = [".early .kept", ".early .prevented", ".wear_out .kept", ".wear_out .added"].map(
    part => {
      600.0 * tab.bounding_box(css(".by-cause {part}")).width
        / tab.bounding_box(css(".early .bar")).width
    }
  )
  expect widths.map(width => width.round()) == [7.0, 593.0, 240.0, 125.0]

  chart = axes(tab, "#returns-chart")
  prevented = corners(tab, ".period:first-of-type .prevented")
  expect passes(prevented, chart.pixel(1000.0, 621.2))
    and passes(prevented, chart.pixel(1000.0, 39.4))
  expect passes(corners(tab, ".period:last-of-type .before"), chart.pixel(25_000.0, 98.6))

  worn = corners(tab, ".period:last-of-type .wear_out")
  expect passes(worn, chart.pixel(25_000.0, 30.6)) and passes(worn, chart.pixel(25_000.0, 127.7))
  expect tab.count(css(".period:last-of-type .prevented")) == 0
}

test "no burn-in prevents nothing, and no failures leave nothing to return" {
  tab = open_tab("/")
  tab.type("Time in the oven", "0")
  expect tab.texts(css(".difference")) == ["no change", "no change", "no change"]
  expect tab.count(css(".period .prevented")) == 0

  for cause in ["Early failures", "Random failures", "Wear-out"] { tab.click(cause) }
  expect tab.texts(css(".by-cause .counts")) == ["0 → 0", "0 → 0", "0 → 0"]
}

test "returns are put down to the right cause when wear-out is steep" {
  tab = open_tab("/")
  enter(tab, "Wear-out life", "5000")
  enter(tab, "Wear shape", "8")
  enter(tab, "Warranty", "87600")
  enter(tab, "Parts shipped", "1000000")
  tab.type("Time in the oven", "0")
  expect tab.texts(css(".by-cause .counts"))
    == ["59,880 → 59,880", "6,645 → 6,645", "933,475 → 933,475"]
}
