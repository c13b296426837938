import json
import test_tabs { BrowserTab, css, open_tab }
import ./page_helpers { advice, caveats, choose_example, counts, enter, headline, use_records }
import ./rules/study { Study }

with test_tabs

const mending = "These records need mending. Press Edit to see which lines."

// Opens a study that was saved when these records were still accepted.
fn open_saved(records: Str) -> BrowserTab {
  tab = open_tab("/")
  enter(tab, "Weak parts", "9")
  enter(tab, "Cost of a return", "999")
  save_records(tab, records)
  tab
}

fn save_records(tab: BrowserTab, records: Str) {
  var study = json.decode<Study>(tab.stored(:local, "study") else panic("nothing was saved"))
  study.records = records
  tab.store(:local, "study", json.encode(study), is_heard: false)
  tab.reload()
}

test "a saved study whose records are now refused opens, and can be mended" {
  tab = open_saved("20 F\n150 F\n1000 1\n1000 0")
  expect counts(tab) == [] and tab.is_visible(mending)
  expect not tab.screen().contains("agrees")
  expect tab.value("Weak parts") == "9" and tab.value("Cost of a return") == "999"

  tab.click("Edit")
  expect tab.value("Lifetimes") == "20 F\n150 F\n1000 1\n1000 0"
  expect tab.texts(css(".findings strong")) == ["Line 3:", "Line 4:"]
  tab.type("Lifetimes", "20 F\n150 F\n1000 S\n1000 S")
  tab.click("Use these records")
  expect counts(tab) == ["4", "2", "2"] and tab.screen().contains("agrees")
  expect not tab.screen().contains("mend")

  tab.click("Undo")
  expect tab.is_visible(mending)
}

test "a saved study whose ages are serial numbers keeps its text, curve and advice" {
  tab = open_saved("1,F\n2,S")
  before = advice(tab)
  save_records(tab, "Unit,State\n1,F\n2,S")
  expect tab.is_visible(mending) and advice(tab) == before
  expect tab.value("Weak parts") == "9" and tab.value("Cost of a return") == "999"
  expect tab.is_checked("Early failures") and tab.is_checked("Wear-out")
  tab.click("Edit")
  expect tab.value("Lifetimes") == "Unit,State\n1,F\n2,S"
}

test "nothing on the page depends on the readable lines of records that need mending" {
  tab = open_saved("20 F\n150 F\n1000 1")
  for drawn in [".tally", ".agreement", ".observed", ".estimate", ".readout", "table"] {
    expect tab.count(css(drawn)) == 0
  }

  expect tab.is_disabled("Fit to the records")
  expect caveats(tab)
    == ["These figures come from your curve, which can't be checked until the records are mended."]

  (screen, curve) = (tab.screen(), tab.attribute(css("#rate-chart path.curve"), "d"))
  for records in ["900000 S 40\n1000 0", "Days,State\n5,F", "Hours,State,Serial\n9,F\n9,S,7"] {
    save_records(tab, records)
    expect tab.screen() == screen and tab.attribute(css("#rate-chart path.curve"), "d") == curve
  }
}

test "Undo brings back the records that an example replaced, after an arrow key has been held" {
  set_time_limit(240s)
  tab = open_tab("/")
  use_records(tab, "120 F\n500 S 9")
  choose_example(tab, "Motor drives")
  tab.click("Replace")
  tab.type("Time in the oven", "54")
  tab.focus("Time in the oven")
  for (key, hours) in [("right", "168"), ("left", "54")] {
    for _ in 0..114 { tab.press(key) }
    expect tab.value("Time in the oven") == hours
  }

  for _ in 0..114 * 2 + 2 { tab.press("ctrl+z") }
  expect counts(tab) == ["10", "1", "9"]
}

test "the question before an example replaces the records says all that ends Undo" {
  tab = open_tab("/")
  use_records(tab, "120 F\n500 S 9")
  choose_example(tab, "Motor drives")
  expect tab.is_visible(
    "Undo brings your records back, but only until this page is closed or reloaded, or you change something in another tab."
  )
}

test "an example replaces the whole study, in one step" {
  tab = open_tab("/")
  enter(tab, "Cost of a return", "999")
  choose_example(tab, "Cooling fans")
  expect counts(tab)[0] == "120" and tab.value("Cost of a return") == "90"
  expect headline(tab) == "Don't burn in"
  tab.click("Undo")
  expect tab.value("Cost of a return") == "999"
}

test "an example asks before it replaces a person's own records" {
  tab = open_tab("/")
  use_records(tab, "10 F\n20 S")
  for (answer, parts) in [("Cancel", "2"), ("Replace", "120")] {
    choose_example(tab, "Cooling fans")
    tab.click(answer)
    expect counts(tab)[0] == parts
  }
}
