import random
import test_tabs { BrowserTab, css, open_tab }
import ./charts/chart_helpers { axes, corners, passes }
import ./page_helpers {
  choose_example, counts, enter, headline, survival_figures, use_records, verdict,
}

with test_tabs

// The figures in this file were worked out in Python, from the first example's records and
// settings.
test "the chart draws the curve's survival, the records' estimate, and where survivors left" {
  tab = open_tab("/")
  chart = axes(tab, "#survival-chart", :cube_root)
  implied = corners(tab, "#survival-chart path.curve")
  estimate = corners(tab, "#survival-chart path.estimate")
  for (age, by_curve, by_records) in [
    (1000.0, 94.36, 94.0), (50_000.0, 61.45, 56.84), (72_000.0, 18.72, 15.2),
  ] {
    expect passes(implied, chart.pixel(age, by_curve))
      and passes(estimate, chart.pixel(age, by_records))
  }

  marks = tab.attribute(css("path.survivors"), "d") else ""
  expect marks.split('M').list()[1..].map(mark => Text(mark.cut(',').0))
    == [2000.0, 12_000.0, 36_000.0, 72_000.0].map(age => chart.x.pixel(age).to_fixed(1))
}

test "the readout follows the pointer, and doesn't speak for ages that weren't tested" {
  tab = open_tab("/")
  expect survival_figures(tab) == ["26,280 h", "88%", "85.7%", "340"]

  tab.point_at(
    css("#survival-chart"),
    axes(tab, "#survival-chart", :cube_root).x.pixel(90_000.0),
    90.0,
  )
  expect survival_figures(tab)[2..] == ["Not tested", "0"]

  tab.hover(css("h1"))
  expect survival_figures(tab)[0] == "26,280 h"
}

// With 3 failures among 10 parts, the estimate is 70%, and its limits are 32.9% and 89.2%.
test "the records' estimate drops at a failure and not at a survivor, inside its 95% range" {
  tab = open_tab("/")
  use_records(tab, "5000 S 4\n10000 F 3\n30000 S 7")
  chart = axes(tab, "#survival-chart", :cube_root)
  estimate = corners(tab, "path.estimate")
  expect passes(estimate, chart.pixel(9000.0, 100.0))
    and passes(estimate, chart.pixel(20_000.0, 70.0))
  range = corners(tab, "path.estimate-range")
  expect passes(range, chart.pixel(20_000.0, 32.87)) and passes(range, chart.pixel(20_000.0, 89.19))
}

// A steady rate puts about a fortieth of the wide range's 10 failures in the first 24 hours.
test "the verdict says when its count has a share of a wider range" {
  (wide, failed) = each(("", "20"), ("0-1000 F 10\n", "about 20"))
  tab = open_tab("/")
  use_records(tab, "0-24 F 20\n{wide}1000 S 930")
  tab.click("Early failures")
  if not tab.is_checked("Random failures") { tab.click("Random failures") }
  enter(tab, "Per million hours", "10")
  expect verdict(tab) == "Too low from 0 to 24 h: {failed} failed, and the curve expects under 1."
}

fn make_steady(tab: BrowserTab, per_million_hours: Str) {
  for (cause, is_on) in [
    ("Early failures", false), ("Random failures", true), ("Wear-out", false),
  ] {
    if tab.is_checked(cause) != is_on { tab.click(cause) }
  }

  enter(tab, "Per million hours", per_million_hours)
}

test "a steady curve is too low for failures that all came on the first day" {
  tab = open_tab("/")
  use_records(tab, "20 F\n24 F 15\n2000 S 215", acceleration: "25")
  make_steady(tab, "1.49")
  expect verdict(tab) == "Too low from 0 to 600 h: 16 failed, and the curve expects under 1."
}

test "a small lot that was read early can rule out a curve that a large one allows" {
  text = "0-48 F 12\n48 S 188\n0-1000 F 228\n1000 S 1772"
  tab = open_tab("/")
  use_records(tab, text, acceleration: "25", fits: false)
  expect verdict(tab).contains("agrees") and tab.value("Weak parts") == "6"

  make_steady(tab, "5.07")
  expect verdict(tab) == "Too low from 0 to 1,200 h: 12 failed, and the curve expects 1."

  use_records(tab, "0-48 F 1\n48 S 199\n0-1000 F 228\n1000 S 1772", acceleration: "25")
  expect verdict(tab).contains("agrees") and headline(tab).starts_with("Don't burn in")
}

test "it still can beside more large lots than are told apart" {
  large = List.filled_by(50, lot => "0-{976 + lot} F 228\n{976 + lot} S 1772")
  tab = open_tab("/")
  use_records(tab, "0-48 F 12\n48 S 188\n{large.join("\n")}", acceleration: "25", fits: false)
  expect counts(tab) == ["100,200", "11,412", "88,788"]

  make_steady(tab, "4.85")
  expect verdict(tab) == "Too low from 0 to 1,200 h: 12 failed, and the curve expects 1."
}

test "only records with a range get the note that their survival steps down at readouts" {
  (panel, note) = (css("#comparison"), "their survival only steps down at readouts.")
  tab = open_tab("/")
  expect not tab.has_text(panel, note)
  choose_example(tab, "Motor drives")
  expect tab.has_text(panel, note) and survival_figures(tab)[1..3] == ["85.1%", "88.8%"]

  use_records(tab, "5 F\n100-600 F 2\n1000 S 9")
  expect tab.has_text(panel, note)
  use_records(tab, "5 F\n600 F 2\n600 S 9")
  expect not tab.has_text(panel, note)
}

const flattering = "Where the records have ranges, their survival only steps down at readouts. In between it's too high, so a good curve can look too low."
const too_low = "Here a range runs past other failures, so their survival can also be too low, even at a readout, and a good curve can look too high."

fn notes(tab: BrowserTab) -> List<Text> { tab.texts(css("#comparison > small")) }

// Of the only 1,000 parts that were tested for 1,000 hours, 94% still worked.
test "the note says that the records' survival can be too low, if a range runs past a failure" {
  tab = open_tab("/")
  expect notes(tab) == []
  choose_example(tab, "Motor drives")
  expect notes(tab) == [flattering]

  enter(tab, "Warranty", "1000")
  use_records(tab, "0-48 F 500\n48 S 9500\n0-1000 F 60\n1000 S 940")
  expect survival_figures(tab)[1..3] == ["94%", "89.7%"]
  expect notes(tab) == ["{flattering} {too_low}"]
}

// Every lot has lost just 1% by 24 hours, 5% by 48, 8% by 168 and 10% by 1,000, whenever it's read.
test "whenever the records' survival is below the truth, the note says that it can be" {
  set_time_limit(120s)
  var rng = random.new(1), understated = 0, plain = 0
  tab = open_tab("/")
  enter(tab, "Warranty", "1000")
  for _ in 0..16 {
    var text = ""
    for lot in 0..1 + rng.below(3) {
      hundreds = 1 + rng.below(100)
      var from = 0, lost = 0
      for (to, percent) in [(24, 1), (48, 5), (168, 8), (1000, 10)] {
        if rng.below(2) == 0 and to < 1000 { continue }
        text.add("{from}-{to} F {(percent - lost) * hundreds}\n")
        (from, lost) = (to, percent)
        if lot > 0 and rng.below(2) == 0 { break }
      }

      text.add("{from} S {(100 - lost) * hundreds}\n")
    }

    use_records(tab, text)
    shown = survival_figures(tab)[2].trim_suffix("%").to_float() else panic("no share")
    if notes(tab) == [flattering] { plain += 1 }
    if shown < 90.0 {
      understated += 1
      expect notes(tab) == ["{flattering} {too_low}"]
    }
  }

  expect understated >= 3 and plain >= 3
}
