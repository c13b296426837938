import test_tabs { BrowserTab, css, open_tab }
import ./page_helpers { enter }

with test_tabs

const mending = "These records need mending. Press Edit to see which lines."

// Opens a study that was saved when these records were still accepted.
fn open_saved(records: Str) -> BrowserTab {
  tab = open_tab("/")
  tab.click("Edit")
  tab.type("Lifetimes", "77 F")
  tab.click("Fit the curve to them")
  tab.click("Use these records")
  enter(tab, "Weak parts", "9")
  enter(tab, "Cost of a return", "999")
  saved = tab.stored(:local, "study") else panic("the study was just saved")
  tab.store(:local, "study", saved.replace("77 F", records.replace("\n", `\n`)), is_heard: false)
  tab.reload()
  tab
}

test "a saved study whose records are now refused opens, and can be mended" {
  tab = open_saved("20 F\n150 F\n1000 1\n1000 0")
  expect tab.texts(css(".tally strong")) == [] and tab.is_visible(mending)
  expect not tab.screen().contains("agrees")
  expect tab.value("Weak parts") == "9" and tab.value("Cost of a return") == "999"

  tab.click("Edit")
  expect tab.value("Lifetimes") == "20 F\n150 F\n1000 1\n1000 0"
  expect tab.texts(css(".findings strong")) == ["Line 3:", "Line 4:"]
  tab.type("Lifetimes", "20 F\n150 F\n1000 S\n1000 S")
  tab.click("Use these records")
  expect tab.texts(css(".tally strong")) == ["4", "2", "2"] and tab.screen().contains("agrees")
  expect not tab.screen().contains("mend")

  tab.click("Undo")
  expect tab.is_visible(mending)
}
