import test_tabs { BrowserTab, css, open_tab }
import ./page_helpers { badges, headline, table_column }

with test_tabs

const for_oven = "From temperatures, for the oven"
const for_test = "From temperatures, for the test"

fn type_all(tab: BrowserTab, in_use: Str, hot: Str, energy: Str) {
  tab.type("Temperature in use", in_use)
  tab.type("Hot temperature", hot)
  tab.type("Activation energy", energy)
}

fn offered(tab: BrowserTab) -> List<Text> {
  ["Temperature in use", "Hot temperature", "Activation energy"].map(label => tab.value(label))
}

test "temperatures fill one field alone, and the other is offered the same part" {
  tab = open_tab("/")
  tab.click(for_oven)
  expect offered(tab) == ["", "", ""] and tab.is_disabled("Use this factor")
  type_all(tab, "55", "105", "0.7")
  tab.click("Use this factor")
  expect tab.value("Heat ages a part") == "26.4" and badges(tab) == []
  expect headline(tab) == "Burn in for 34 hours"

  tab.reload()
  tab.click("Paste your records")
  tab.paste("Lifetimes", "10 F\n1000 S 9")
  tab.click(for_test)
  expect offered(tab) == ["55", "", "0.7"]
  tab.type("Hot temperature", "125")
  tab.press("enter")
  expect tab.value("The test aged parts") == "77.6"
  tab.click("Use these records")
  expect table_column(tab, 1) == ["776", "77,600"]
  expect tab.value("Heat ages a part") == "26.4"

  tab.click(for_oven)
  tab.type("Hot temperature", "55")
  tab.click("Use this factor")
  expect tab.value("Heat ages a part") == "1"
  expect badges(tab) == ["Aged 77.6× faster"]
  tab.click("Undo")
  expect tab.value("Heat ages a part") == "26.4"
}

test "the dialog asks for all three numbers, and for a point in any decimals" {
  tab = open_tab("/")
  tab.click(for_oven)
  type_all(tab, "55", "125", "")
  expect tab.is_visible("Give all three, and Arrhenius's law gives the factor.")
  tab.type("Activation energy", "0,7")
  expect tab.is_visible("Each has to be a number, with a point for any decimals, as in 0.7.")
}

test "temperatures that are refused leave the field as it was, and aren't remembered" {
  (button, field, before) =
    each((for_oven, "Heat ages a part", "25"), (for_test, "The test aged parts", "1"))
  tab = open_tab("/")
  if button == for_test { tab.click("Edit") }
  for (in_use, hot, energy, reason) in [
    ("55", "40", "0.7", "under 1"),
    ("25", "200", "1.1", "over 10,000"),
    ("55", "105", "0", "more than 0"),
    ("−274", "105", "0.7", "absolute zero"),
    ("55", "105", "0,7", "has to be a number"),
  ] {
    tab.click(button)
    expect offered(tab) == ["", "", ""]
    type_all(tab, in_use, hot, energy)
    tab.press("enter")
    expect tab.has_text(css(".temperatures-dialog .worse"), reason)
    expect tab.is_disabled("Use this factor")
    tab.press("escape")
    expect tab.value(field) == before and tab.is_focused(button)
  }
}

test "the paste box's temperatures are remembered with its records, and not if it's canceled" {
  (button, remembered) = each(("Use these records", "-10,,0.45"), ("Cancel", ",,"))
  tab = open_tab("/")
  tab.click("Edit")
  tab.click(for_test)
  type_all(tab, "-10", "30", "0.45")
  tab.click("Use this factor")
  tab.click(for_test)
  expect offered(tab) == ["-10", "", "0.45"]
  tab.click("Back")
  tab.click(button)
  tab.click(for_oven)
  expect offered(tab).join(",") == remembered
}
