// The steps that several page tests take, and the ways that they read the page back. Those for the
// charts' lines and dots are in charts/chart_helpers.tests.
import test_tabs { BrowserTab, css }

pub fn enter(tab: BrowserTab, field: Str, text: Str) {
  tab.type(field, text)
  tab.press("enter")
}

// Pastes records and uses them. What isn't given stays as the paste box offers it.
pub fn use_records(tab: BrowserTab, text: Str, acceleration: Str? = none, fits: Bool = true) {
  tab.click("Paste your records")
  tab.paste("Lifetimes", text)
  if acceleration is some(factor) { tab.type("The test aged parts", factor) }
  if not fits { tab.click("Fit the curve to them") }
  tab.click("Use these records")
}

pub fn choose_example(tab: BrowserTab, title: Str) {
  tab.click("Examples")
  tab.click(title)
}

fn only_text(tab: BrowserTab, selector: Str) -> Text {
  [text] = tab.texts(css(selector)) else panic("the page should have just one of these")
  text
}

// The parts that were tested, that failed, and that are still working.
pub fn counts(tab: BrowserTab) -> List<Text> { tab.texts(css(".tally strong")) }

// What's shown beside the records' name.
pub fn badges(tab: BrowserTab) -> List<Text> { tab.texts(css(".records-bar .badge")) }

// What the paste box says about its text.
pub fn findings(tab: BrowserTab) -> List<Text> { tab.texts(css(".findings p")) }

// Whether the curve agrees with the records.
pub fn verdict(tab: BrowserTab) -> Text { only_text(tab, ".agreement") }

// An age, the curve's survival there, the records' survival, and the parts at risk.
pub fn survival_figures(tab: BrowserTab) -> List<Text> { tab.texts(css("#comparison dd")) }

// The advice in full, which is its headline and then its reasons.
pub fn advice(tab: BrowserTab) -> Text { only_text(tab, ".advice p") }

pub fn headline(tab: BrowserTab) -> Text { only_text(tab, ".advice strong") }

pub fn advised_hours(tab: BrowserTab) -> Int {
  hours = headline(tab).trim_prefix("Burn in for ").trim_suffix(" hours").to_int()
  hours else panic("no burn-in is advised")
}

// The labels on the cost chart that mark the cheapest length.
pub fn cheapest_labels(tab: BrowserTab) -> List<Text> { tab.texts(css(".cheapest text")) }

// The chosen length's scrap, life used up, returns and cost, each with its title and its note.
pub fn effects(tab: BrowserTab) -> List<Text> { tab.texts(css(".effects > div")) }

pub fn effect_figures(tab: BrowserTab) -> List<Text> { tab.texts(css(".effects .figure")) }

pub fn caveats(tab: BrowserTab) -> List<Text> { tab.texts(css(".caveat")) }

// This fails the test if the page has no caveat at all.
pub fn has_caveat(tab: BrowserTab, words: Str) -> Bool { tab.has_text(css(".caveat"), words) }

// The life table's columns count from 1.
pub fn table_column(tab: BrowserTab, number: Int) -> List<Text> {
  tab.texts(css("#life-table td:nth-child({number})"))
}
