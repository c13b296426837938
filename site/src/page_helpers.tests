// The steps that several page tests take. Those on a chart are in charts/chart_helpers.tests.
import test_tabs { BrowserTab }

pub fn enter(tab: BrowserTab, field: Str, text: Str) {
  tab.type(field, text)
  tab.press("enter")
}

// Pastes records and uses them. What isn't given stays as the paste box offers it.
pub fn use_records(tab: BrowserTab, text: Str, acceleration: Str? = none, fits: Bool = true) {
  tab.click("Paste your records")
  tab.paste("Lifetimes", text)
  if acceleration is some(factor) { tab.type("The test aged parts", factor) }
  if not fits { tab.click("Fit the curve to them") }
  tab.click("Use these records")
}

pub fn choose_example(tab: BrowserTab, title: Str) {
  tab.click("Examples")
  tab.click(title)
}
