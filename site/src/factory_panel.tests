import test_tabs { css, open_tab, wait }
import ./page_helpers { advice, caveats, effect_figures, enter, headline }

with test_tabs

// The figures were worked out in Python.
test "every fact about the factory goes into the costs" {
  tab = open_tab("/")
  for (field, text) in [
    ("Warranty", "8760"),
    ("Parts shipped", "50000"),
    ("Heat ages a part", "10"),
    ("Longest burn-in", "300"),
    ("Cost of the oven", "0.2"),
    ("Cost of a scrapped part", "75"),
    ("Cost of a return", "900"),
  ] {
    enter(tab, field, text)
  }

  expect effect_figures(tab) == ["1,193", "80 h", "2,528", "$2,446,883"]
  expect headline(tab) == "Burn in for 49 hours"
  expect tab.attribute("Time in the oven", "max") == "300"
}

test "the page says when the oven's limit or the records' end holds the advice back" {
  tab = open_tab("/")
  enter(tab, "Longest burn-in", "5")
  expect caveats(tab)
    == ["The cheapest is the longest that you allow. A longer burn-in might save more."]
  expect tab.value("Time in the oven") == "5"

  // Nine parts in ten now come back whatever the oven does, so no burn-in pays.
  enter(tab, "Warranty", "80000")
  expect caveats(tab) == [
    "The records end at 72,000 h, before the warranty does. Returns after that are the curve's guess.",
  ]
}

test "the longest burn-in can be a single hour" {
  tab = open_tab("/")
  enter(tab, "Longest burn-in", "1")
  expect advice(tab) == "Burn in for 1 hour That's $43,521 cheaper than no burn-in."
  expect effect_figures(tab) == ["125", "25 h", "1,093", "$497,203"]
  expect tab.texts(css("#returns header small")) == ["After 1 h in the oven"]
}

test "a price below zero is refused, and a price of zero is not" {
  tab = open_tab("/")
  enter(tab, "Cost of a return", "-5")
  tab.click(css("h1"))
  expect tab.value("Cost of a return") == "450"
    and tab.has_text(css("body"), "Cost of a return: enter a number from 0 to 10,000,000.")
  enter(tab, "Cost of a return", "0")
  expect headline(tab) == "Burn-in doesn't pay"
}

test "a decimal comma in a price is refused, and a thousands comma is read" {
  (text, price) = each(("1,5e3", "450"), ("1,5", "450"), ("1,500", "1,500"), ("1.5e3", "1,500"))
  tab = open_tab("/")
  enter(tab, "Cost of a return", text)
  tab.click(css("h1"))
  expect tab.value("Cost of a return") == price
  expect tab.has_text(css("body"), "Cost of a return: enter a number") == (price == "450")
}

test "a field's tip shows for the keyboard too" {
  tab = open_tab("/")
  tab.press_in("Warranty", "tab")
  wait(1s)
  expect tab.is_visible("Each part that's scrapped is made up by another.")
}
