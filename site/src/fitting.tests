// Takes pasted records through the fit, to the curve and the advice that the page shows.
import test_tabs { open_tab }
import ./page_helpers {
  advised_hours, cheapest_labels, counts, has_caveat, headline, survival_figures, use_records,
}

with test_tabs

test "pasting records of nothing but wear-out takes back the advice to burn in" {
  tab = open_tab("/")
  expect headline(tab) == "Burn in for 35 hours"
  use_records(tab, "500 S 30\n21000 F\n29000 F\n34000 F\n37000 F\n39000 F 2\n40000 S 9")
  expect tab.is_checked("Wear-out") and headline(tab) == "Don't burn in"
  expect cheapest_labels(tab) == ["Cheapest: none"]
}

// These are the failures to expect of 10,000 parts with a Weibull life of 20,000 hours and shape
// 1.3.
test "parts that only wear out get no burn-in when their failures were found at inspections" {
  tab = open_tab("/")
  use_records(
    tab,
    "500 F 82\n1000 F 119\n2000 F 288\n4000 F 672\n8000 F 1459\n16000 F 2648\n32000 F 3147\n"
      + "32000 S 1585",
  )
  expect headline(tab) == "Don't burn in"
}

test "failures found at the last inspection aren't taken for every part's wearing out" {
  tab = open_tab("/")
  use_records(tab, "24 F 8\n168 F 3\n500 F 1\n1000 F 2\n1000 S 217")
  expect tab.is_checked("Early failures") and not tab.is_checked("Wear-out")
  expect headline(tab).starts_with("Burn in for")
}

test "a few late failures aren't taken for every part's wearing out" {
  tab = open_tab("/")
  for (text, least, most) in [
    ("24 F 8\n168 F 3\n500 F 1\n1000 F 2\n1008 S 217", 7, 12),
    ("24 F 8\n168 F 3\n500 F 1\n1000 F 2\n1001 S 217", 7, 12),
    ("3 F\n9 F\n14 F\n20 F\n60 F\n130 F\n410 F\n960 F\n992 F\n1000 S 222", 4, 8),
    ("24 F 3\n168 F 2\n500 F\n1000 S 225", 23, 23),
  ] {
    use_records(tab, text)
    expect tab.is_checked("Early failures") and not tab.is_checked("Wear-out")
    expect least <= advised_hours(tab) <= most
  }
}

test "records in which nothing failed are drawn, but not fitted" {
  tab = open_tab("/")
  use_records(tab, "30000+ 5")
  expect counts(tab) == ["5", "0", "5"] and tab.is_disabled("Fit to the records")
  expect survival_figures(tab) == ["26,280 h", "93.6%", "100%", "5"]
  expect has_caveat(tab, "No part in the records failed")
}

test "records in which nothing failed don't get the last study's burn-in" {
  tab = open_tab("/")
  use_records(tab, "1000 S 231")
  expect counts(tab) == ["231", "0", "231"] and headline(tab) == "Don't burn in"
  expect not tab.is_checked("Early failures") and tab.value("Weak parts") == "6"
  expect tab.is_checked("Random failures") and tab.value("Per million hours") == "1.5"
  expect tab.is_checked("Wear-out") and tab.value("Wear-out life") == "65,000"
  expect has_caveat(tab, "The curve is only a guess.")

  tab.click("Undo")
  expect counts(tab) == ["800", "211", "589"] and tab.is_checked("Early failures")
  tab.click("Redo")
  tab.click("Early failures")
  expect headline(tab) == "Burn in for 35 hours"
}

test "without a fit, records in which nothing failed leave the curve and its advice alone" {
  tab = open_tab("/")
  use_records(tab, "1000 S 231", fits: false)
  expect counts(tab) == ["231", "0", "231"] and headline(tab) == "Burn in for 35 hours"
}
