import test_tabs { css, open_tab }
import ./charts/chart_helpers { axes, corners, passes }
import ./page_helpers { effects, enter, use_records, verdict }

with test_tabs

const agrees = "The curve agrees with the records, to within chance."

const fields: List<Text> = [
  "Weak parts", "Their life", "Early shape", "Per million hours", "Wear-out life", "Wear shape",
]

test "each number shapes its own part of the curve" {
  tab = open_tab("/")
  numbers: List<Text> = ["10", "100", "0.5", "5", "40,000", "3"]
  for index, field in fields { enter(tab, field, numbers[index]) }
  expect fields.map(field => tab.value(field)) == numbers

  chart = axes(tab, "#rate-chart", :cube_root, :logarithmic)
  line = corners(tab, "#rate-chart path.curve")
  expect passes(line, chart.pixel(100.0, 198.8)) and passes(line, chart.pixel(40_000.0, 80.0))
}

test "a number that's out of range or isn't one changes nothing" {
  tab = open_tab("/")
  for slip in ["1.5", "-1", "soon", ""] {
    enter(tab, "Early shape", slip)
    tab.click(css("h1"))
    expect tab.value("Early shape") == "0.65" and tab.is_disabled("Undo")
  }
}

test "without early failures the curve is too low, and they come back as they were" {
  tab = open_tab("/")
  expect verdict(tab) == agrees
  tab.click("Early failures")

  // About 760 parts ran for 893 hours, and 1.5 random failures in a million hours makes that 1.02.
  expect verdict(tab) == "Too low from 0 to 893 h: 48 failed, and the curve expects 1."
  expect tab.is_disabled("Weak parts")
  tab.click("Early failures")
  expect tab.value("Weak parts") == "6" and verdict(tab) == agrees
}

test "a fit mends a bad curve, and a second fit adds no step" {
  tab = open_tab("/")
  enter(tab, "Wear-out life", "500")
  expect verdict(tab).contains("Too high") and verdict(tab).contains("expects far more")
  tab.click("Fit to the records")
  expect fields.map(field => tab.value(field)) == ["6.59", "279", "0.605", "2.1", "64,000", "3.95"]
  expect verdict(tab) == agrees

  tab.click("Fit to the records")
  expect tab.is_visible("This is already the fitted curve.")
  tab.click("Undo")
  expect tab.value("Wear-out life") == "500"
}

test "a fit says which causes it has left out" {
  tab = open_tab("/")
  use_records(tab, "100 F\n350 F\n600 F\n900 F\n1000 S 8", fits: false)
  tab.click("Fit to the records")
  expect tab.value("Per million hours") == "402"
  expect tab.is_visible(
    "The records show too little sign of early failures or wear-out, so the fit has none."
  )
  expect effects(tab)[1] == "Life used up 200 h but nothing wears out"
}
