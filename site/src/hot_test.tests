// Takes the records of hot tests, with readouts, the whole way through the page.
import test_tabs { BrowserTab, css, open_tab }
import ./page_helpers {
  advice, advised_hours, badges, choose_example, counts, effect_figures, enter, findings,
  table_column, use_records, verdict,
}

with test_tabs

const factor = "The test aged parts"

fn setting(tab: BrowserTab, label: Str) -> F64 {
  tab.value(label).replace(",", "").to_float() else panic("that field has no number")
}

// All that the panels say and draw.
fn answers(tab: BrowserTab) -> (List<Text>, List<Text?>) {
  lines = ["#rate-chart path.curve", "#survival-chart path.curve", "path.estimate"]
  (tab.texts(css(".panel")), lines.map(line => tab.attribute(css(line), "d")))
}

test "readouts of a hot test give the table, curve and advice that their hours of use do" {
  tab = open_tab("/")
  use_records(
    tab,
    "0-24 F 11\n24-48 F 2\n48-168 F 1\n168-500 F 2\n500-1000 F 6\n1000 S 209",
    acceleration: "25",
  )
  expect counts(tab) == ["231", "22", "209"]
  expect table_column(tab, 1) == ["600", "1,200", "4,200", "12,500", "25,000"]
  expect table_column(tab, 2) == ["231", "220", "218", "217", "215"]
  expect table_column(tab, 5) == ["95.2%", "94.4%", "93.9%", "93.1%", "90.5%"]
  expect verdict(tab).contains("agrees") and not tab.is_checked("Wear-out")
  expect 5.0 <= setting(tab, "Weak parts") <= 6.0 and 39 <= advised_hours(tab) <= 49
  expect badges(tab) == ["Aged 25× faster"]

  hot = answers(tab)
  tab.click("Undo")
  use_records(
    tab,
    "0-600 F 11\n600-1200 F 2\n1200-4200 F 1\n4200-12500 F 2\n12500-25000 F 6\n25000 S 209",
  )
  expect answers(tab) == hot and badges(tab) == []
}

test "README.md's example runs as shown" {
  tab = open_tab("/")
  use_records(
    tab,
    "0-24 F 11\n24-48 F 2\n48-168 F 1\n168-500 F 2\n500-1000 F 6\n1000 S 209",
    acceleration: "25",
  )
  expect counts(tab) == ["231", "22", "209"]
  expect advice(tab) == "Burn in for 44 hours That's $182,062 cheaper than no burn-in."

  tab.click("Go to the cheapest")
  expect effect_figures(tab) == ["583", "1,100 h", "463", "$254,876"]
}

test "weak parts that were all gone by the first readout get a cautious life, until one is typed" {
  tab = open_tab("/")
  use_records(tab, "0-24 F 12\n1000 S 219", acceleration: "25")
  expect 150.0 <= setting(tab, "Their life") <= 175.0 and 24 <= advised_hours(tab) <= 32
  expect tab.has_text(css("#burn-in"), "An earlier readout would make this advice surer.")
  enter(tab, "Their life", "20")
  tab.reload()
  expect tab.value("Their life") == "20"
}

test "a hot test's readouts can show both walls of the tub" {
  tab = open_tab("/")
  use_records(
    tab,
    "0-24 F 12\n24-48 F 2\n168-500 F 2\n500-750 F 15\n750-1000 F 50\n1000 S 150",
    acceleration: "25",
  )
  expect tab.is_checked("Early failures") and tab.is_checked("Wear-out")
  expect 28_000.0 <= setting(tab, "Wear-out life") <= 32_000.0
}

test "so can three lots that were each read once" {
  tab = open_tab("/")
  use_records(
    tab,
    "0-48 F 120\n48 S 1880\n0-500 F 160\n500 S 1840\n0-1000 F 900\n1000 S 1100",
    acceleration: "25",
  )
  expect tab.is_checked("Early failures") and tab.is_checked("Wear-out")
  expect not tab.is_checked("Random failures") and verdict(tab).contains("agrees")
  expect advised_hours(tab) == 3
}

test "the test's factor is kept and undone with its records, and leaves the oven's alone" {
  tab = open_tab("/")
  use_records(tab, "10.001 F\n1000 S 9", acceleration: "77.6")
  expect table_column(tab, 1) == ["776.078", "77,600"] and tab.value("Heat ages a part") == "25"
  before = answers(tab)

  tab.reload()
  tab.click("Paste your records")
  expect tab.value(factor) == "1"
  tab.click("Cancel")
  tab.click("Edit")
  expect tab.value("Lifetimes") == "10.001 F\n1000 S 9" and tab.value(factor) == "77.6"
  tab.type(factor, "2")
  tab.click("Use these records")
  expect table_column(tab, 1) == ["20.002", "2,000"] and answers(tab) != before

  tab.click("Undo")
  expect answers(tab) == before and badges(tab) == ["Aged 77.6× faster"]
}

test "records can't be used with a factor that's out of range, or that takes an age too far" {
  tab = open_tab("/")
  tab.click("Paste your records")
  tab.paste("Lifetimes", "5000000 S")
  out_of_range = "{factor}: Enter a number from 1 to 10,000."
  for (text, said) in [
    ("25", "Line 1: Multiplied by the test's factor, this age passes 100,000,000 hours."),
    ("0.9", out_of_range),
    ("10001", out_of_range),
    ("2,5", out_of_range),
    ("", out_of_range),
  ] {
    enter(tab, factor, text)
    expect findings(tab) == [said] and tab.is_disabled("Use these records")
  }

  enter(tab, factor, "20")
  expect table_column(tab, 1) == ["100,000,000"]
}

test "a study that was saved before tests had a factor opens with a factor of 1" {
  tab = open_tab("/")
  tab.store(
    :local,
    "study",
    `{"title":"Relays","records":"120 F\n500 S 9","curve":{"early":{"is_on":true,"percent":9,`
      + `"life":250,"shape":0.65},"random":{"is_on":true,"per_million_hours":1.5},"wear_out":`
      + `{"is_on":true,"life":65000,"shape":4}},"factory":{"warranty_hours":26280,`
      + `"acceleration":25,"oven_limit":168,"shipped":10000,"oven_price":0.05,"part_price":40,`
      + `"return_price":450},"burn_in_hours":8}`,
    is_heard: false,
  )
  tab.reload()
  expect table_column(tab, 1) == ["120", "500"] and tab.value("Weak parts") == "9"
  tab.click("Edit")
  expect tab.value(factor) == "1"
}

test "the fifth example has ranges and heat, and the first takes its factor away again" {
  tab = open_tab("/")
  choose_example(tab, "Motor drives")
  expect badges(tab) == ["Aged 40× faster"]
  expect table_column(tab, 1).last() == "40,000" and verdict(tab).contains("agrees")
  tab.click("Edit")
  expect tab.value("Lifetimes").starts_with("0-12 F") and tab.value(factor) == "40"
  tab.click("Cancel")

  choose_example(tab, "Power supplies")
  expect badges(tab) == [] and table_column(tab, 1)[0] == "1"
}
