import test_tabs { BrowserTab, css, open_tab }
import ./page_helpers { counts, findings, headline, table_column, use_records }

with test_tabs

test "pasted records are counted, fitted and kept, and Undo brings the last ones back" {
  tab = open_tab("/")
  tab.click("Paste your records")
  expect findings(tab) == ["No parts yet."] and tab.is_disabled("Use these records")
  tab.paste("Lifetimes", "Hours\tResult\tParts\n100\tF\n350\tF\n600\tF\n900\tF\n1,000\tS\t8\n")
  tab.type("Name", "Relays")
  expect findings(tab) == ["12 parts: 4 failed, 8 still working."]
  tab.click("Use these records")

  // That's 4 failures in 9,950 hours on test.
  expect counts(tab) == ["12", "4", "8"] and tab.is_visible("Relays")
  failed_width = tab.bounding_box(css(".meter span")).width
  expect (failed_width * 3.0).is_near(tab.bounding_box(css(".meter")).width, 1.0)
  expect tab.value("Per million hours") == "402" and not tab.is_checked("Early failures")
  expect headline(tab) == "Don't burn in"
  expect counts(open_tab("/")) == ["12", "4", "8"]

  tab.click("Undo")
  expect counts(tab) == ["800", "211", "589"] and tab.value("Weak parts") == "6"
}

test "the help explains ranges and heat, and gives the limits of what's read when it's asked" {
  tab = open_tab("/")
  tab.click("Paste your records")
  expect tab.is_visible("worked at 24 hours, and had failed by 168")
  expect tab.has_text(css(".records-help"), "At 25×, its 24 hours count as 600 hours of use.")
  expect not tab.screen().contains("With no heading")

  tab.click("Limits")
  expect tab.screen().contains("With no heading")
  for limit in [
    "With no heading, the columns are taken as age, F or S, and parts.",
    "An age alone is a failure.",
    "A # and a space begin a remark, which is ignored",
    "A heading has to call the ages Hours",
    "Write decimals with a point.",
    "Failures that only share an age are taken as exact, which can hide weak parts or invent them",
    "A fit can also miss slight wear-out, or a change inside a wide range.",
    "flatters survival between readouts",
    "If it runs past other failures, survival can also be too low.",
    "Lots are taken to be alike. Two readouts can show weak parts, but not how long they last.",
    "Undo brings them back, but only until this page is closed or reloaded, or you change something in another tab.",
  ] {
    expect tab.has_text(css(".records-help"), limit)
  }
}

test "records with a bad line can't be used until it's mended" {
  tab = open_tab("/")
  tab.click("Paste your records")
  tab.paste("Lifetimes", "10 F\n20 maybe\n30 S")
  expect findings(tab) == ["Line 2: After the age, write F for failed or S for still working."]
  tab.press_in("Name", "enter")
  expect tab.is_disabled("Use these records")

  tab.type("Lifetimes", "1 a\n2 b\n3 c\n4 d\n5 e")
  expect findings(tab).last() == "And 2 more lines."
  tab.type("Lifetimes", "10 F\n20 S")
  tab.click("Use these records")
  expect counts(tab) == ["2", "1", "1"]
}

test "the first three bad lines are pointed out, and the rest are counted" {
  tab = open_tab("/")
  tab.click("Paste your records")
  tab.paste("Lifetimes", "1 a\n2 b\n3 c\n4 d")
  expect findings(tab).map(it => Text(it.cut(':').0))
    == ["Line 1", "Line 2", "Line 3", "And 1 more line."]
}

test "records with no name, or a name of only spaces, are titled Your records" {
  tab = open_tab("/")
  tab.click("Paste your records")
  tab.paste("Lifetimes", "10 F\n20 S")
  tab.type("Name", each("", "   "))
  tab.click("Use these records")
  expect tab.texts(css(".records-bar h2")) == ["Your records"]
}

const column_order = "The heading doesn't fit this line. The columns have to be put in this order: the age in hours, F or S, and the number of parts, headed Parts."

test "a column that isn't a number of parts is refused, and the study stays as it was" {
  grouped = "Number in State,State F or S,State End Time (hr)\n3,F,24\n2,F,168\n1,F,500\n225,S,1000"
  tab = open_tab("/")
  tab.click("Paste your records")
  for text in [
    grouped.replace(",", "\t"),
    Text(grouped),
    "Hours,State,Temperature\n120,F,125\n1000,S,125",
    "Unit,Result,Hours\n1,F,120\n2,S,1000\n3,S,1000",
    "Hours,Serial\n1000+,4712",
  ] {
    tab.type("Lifetimes", text)
    expect findings(tab)[0] == "Line 2: {column_order}" and tab.is_disabled("Use these records")
    tab.press_in("Name", "enter")
    expect counts(tab) == ["800", "211", "589"]
  }

  tab.type("Lifetimes", "Hours,Count\n1000+,4712")
  expect findings(tab) == ["4,712 parts: 0 failed, 4,712 still working."]
}

test "a 1 or a 0 is refused unless its column's heading says that 1 is a failure" {
  unclear = "A 1 or a 0 could mean either thing here. Write F for failed or S for still working."
  tab = open_tab("/")
  tab.click("Paste your records")
  for heading in [
    "Hours,Censored status", "Hours,Status", "Hours,Working status", "Hours,No failure",
    "# hours, censored", "",
  ] {
    tab.type("Lifetimes", "{heading}\n20,0\n150,0\n1000,1\n1000,1\n1000,1")
    expect findings(tab)
      == ["Line 2: {unclear}", "Line 3: {unclear}", "Line 4: {unclear}", "And 2 more lines."]
    expect tab.is_disabled("Use these records")
  }
}

test "1 is a failure and 0 a survivor under a heading that says so" {
  tab = open_tab("/")
  use_records(tab, "{each("time,event", "Hours;FAILED")}\n20,1\n150,1\n1000,0\n1000,0\n1000,0")
  expect counts(tab) == ["5", "2", "3"]
  expect table_column(tab, 5) == ["80%", "60%", "60%"]
}

// Types a text into the paste box. Gives the line that's said to be at fault first, or else the
// counts.
fn outcome_of(tab: BrowserTab, text: Str) -> Text {
  tab.type("Lifetimes", text)
  first = findings(tab)[0]
  if tab.is_disabled("Use these records") { first.cut(':').0 } else { first }
}

test "a table of readouts is refused, and isn't counted as groups of parts" {
  tab = open_tab("/")
  tab.click("Paste your records")
  for (text, said) in [
    ("Hours,Failed,Number\n24,1,231\n168,0,230\n500,1,230", "Line 2"),
    ("Hours,Failure,Count\n24,1,3\n1000,0,200", "Line 2"),
    ("Hours,Event,Count\n24,1,3\n1000,0,200", "203 parts: 3 failed, 200 still working."),
    ("Hours,Failed,Count\n24,F,3\n1000,S,200", "203 parts: 3 failed, 200 still working."),
    ("Hours,Failed\n20,1\n1000,0", "2 parts: 1 failed, 1 still working."),
  ] {
    expect outcome_of(tab, text) == said
  }
}

test "a # hides no part and no heading, unless it begins a remark" {
  tab = open_tab("/")
  tab.click("Paste your records")
  for (text, said) in [
    ("120,F\n#N/A,F\n500,S", "Line 2"),
    ("120,F\n500,S,#REF!", "Line 2"),
    ("#,Result,Hours\n1,F,120\n2,S,5000", "Line 1"),
    ("#\tResult\tHours\n1\tF\t120\n2\tS\t5000", "Line 1"),
    ("120\n500 # still working", "Line 1"),
    ("# failed\n120\n# still working\n1000", "Line 2"),
    ("# lot 7\n120 F # cracked, see #12\n500 S 3\n#", "4 parts: 1 failed, 3 still working."),
  ] {
    expect outcome_of(tab, text) == said
  }

  tab.type("Lifetimes", "120 F #cracked")
  expect tab.has_text(css(".findings"), "To write a remark, put a space after the #.")
}

test "ages are only read under a title that says they're ages" {
  tab = open_tab("/")
  tab.click("Paste your records")
  for text in [
    "Unit,State\n1,F\n2,S", "Serial,State\n1001,F", "Good\n1000\n1000", "lost,Failed\n120,F\n500,S",
  ] {
    expect outcome_of(tab, text) == "Line 1"
    expect tab.has_text(css(".findings"), "The ages' column has to be headed Hours.")
  }

  expect outcome_of(tab, "Hours (thousands),State\n1,F") == "Line 2"
  for heading in [
    "Time,State",
    "AGE,Result",
    "Life (h),State",
    "State End Time (hr),State F or S",
  ] {
    expect outcome_of(tab, "{heading}\n120,F\n500,S") == "2 parts: 1 failed, 1 still working."
  }

  expect outcome_of(tab, "Life in hours\n120\n300") == "2 parts: 2 failed, 0 still working."
}

test "a decimal comma in the records is refused, and a thousands comma beside a tab is read" {
  tab = open_tab("/")
  tab.click("Paste your records")
  expect outcome_of(tab, "Hours;Failed;Parts\n20,0;1;") == "Line 2"
  expect outcome_of(tab, "1,5e3\tF") == "Line 1"
  expect outcome_of(tab, "1,500\tF") == "1 part: 1 failed, 0 still working."
  tab.click("Use these records")
  expect table_column(tab, 1) == ["1,500"]
}

test "what may be a survivor is pointed out, and isn't counted as a failure" {
  tab = open_tab("/")
  tab.click("Paste your records")
  tab.type("Lifetimes", "120\n+5000")
  expect findings(tab) == [
    "Line 2: A + means still working, and goes after the age, as in 5000+. Move it, or take it out.",
  ]

  tab.type("Lifetimes", "F,S\n120,\n,5000")
  expect tab.texts(css(".findings strong")) == ["Line 2:", "Line 3:"]
  expect tab.is_disabled("Use these records")
}

test "ages in days or minutes are refused, whether they're typed or come from a file" {
  refusal = "Line 2: Ages have to be in hours. Convert them, and change the heading to Hours."
  tab = open_tab("/")
  tab.add_file("days.csv", "text/csv", "Days,State\r\n5,F\r\n40,S\r\n".bytes)
  tab.click("Edit")
  tab.type("Lifetimes", "Time (minutes),State\n90,F\n6000,S")
  expect findings(tab)[0] == refusal and tab.is_disabled("Use these records")
  tab.type("Lifetimes", "Running hours,State\n120,F\n960,S")
  expect findings(tab) == ["2 parts: 1 failed, 1 still working."]
  tab.type(css("input[type=file]"), "days.csv")
  expect findings(tab)[0] == refusal and tab.is_disabled("Use these records")
}

test "an edit that's canceled leaves nothing behind, and one without a fit keeps the curve" {
  tab = open_tab("/")
  tab.click("Edit")
  tab.type("Lifetimes", "5 F")
  tab.click("Cancel")
  expect tab.is_disabled("Undo")

  tab.click("Edit")
  expect findings(tab) == ["800 parts: 211 failed, 589 still working."]
  tab.type("Lifetimes", "5 F")
  tab.click("Fit the curve to them")
  tab.click("Use these records")
  expect counts(tab) == ["1", "1", "0"] and tab.value("Weak parts") == "6"
}

test "a file can be opened or dropped, and one that isn't text is refused" {
  tab = open_tab("/")
  tab.add_file("test.csv", "text/csv", "time,event\r\n5,1\r\n9,0\r\n9,0\r\n".bytes)
  tab.add_file("test.xlsx", "application/zip", [0xff, 0xfe, 0xfd])
  tab.click("Paste your records")
  tab.type(css("input[type=file]"), "test.csv")
  expect findings(tab) == ["3 parts: 1 failed, 2 still working."]
  tab.drop_files(css(".drop-zone"), ["test.xlsx"])
  expect findings(tab) == [
    "That file isn't plain text. Save it as CSV in UTF-8.",
    "3 parts: 1 failed, 2 still working.",
  ]
}

// Tab indents in that field, so Escape is the keyboard's only way out of it.
test "records can be typed and used with only a keyboard" {
  tab = open_tab("/")
  tab.press_in("Paste your records", "enter")
  tab.type("Lifetimes", "10 F\n20 S")
  tab.press("escape")
  expect tab.value("Lifetimes") == "10 F\n20 S"
  for _ in 0..5 {
    if not tab.is_focused("Use these records") { tab.press("tab") }
  }

  tab.press("enter")
  expect counts(tab) == ["2", "1", "1"]
}

const controls: List<Text> = [
  "Name",
  "The test aged parts",
  "Lifetimes",
  "Open a file",
  "Fit the curve to them",
  "Cancel",
  "Use these records",
]

test "wherever Escape is pressed, and however often, what's typed stays until it's given up" {
  set_time_limit(120s)
  tab = open_tab("/")
  tab.click("Edit")
  (field, text) =
    each(("Lifetimes", "10 F\n20 S"), ("Name", "Relays"), ("The test aged parts", "25"))
  tab.type(field, text)
  for control in controls {
    for presses in 1..=4 {
      tab.focus(control)
      for _ in 0..presses { tab.press("escape") }
      if tab.is_visible("Keep editing") { tab.click("Keep editing") }
      expect tab.value(field) == text
    }
  }

  tab.press_in("Name", "escape")
  tab.click("Discard")
  expect tab.count(css("dialog")) == 0 and tab.is_disabled("Undo")
}

test "a reload or Escape asks first only if something has been typed" {
  tab = open_tab("/")
  tab.click("Edit")
  tab.press_in("Name", "escape")
  expect tab.count(css("dialog")) == 0
  tab.click("Edit")
  tab.reload()
  use_records(tab, "10 F\n20 S")
  tab.reload()
  expect tab.browser_messages() == []

  tab.click("Edit")
  tab.type("Lifetimes", "5 F")
  tab.reload()
  expect tab.browser_messages() == ["Leave site?"]
}

test "a range is one failure at its end, and one that's unclear is refused" {
  tab = open_tab("/")
  tab.click("Paste your records")
  for text in [
    "168-24 F", "24-24 F", "24-168 S", "24-168+", "24-168", "24 - 168 F", "-24 F", "24- F",
    "2027-01-09 F", "0 F",
  ] {
    expect outcome_of(tab, text) == "Line 1"
  }

  expect outcome_of(tab, "Days,State\n1-7,F") == "Line 2"
  expect outcome_of(tab, "Hours,Failed\n0-24,1\n1000,0") == "2 parts: 1 failed, 1 still working."
  tab.click("Cancel")
  for (text, age) in [("24–168,failed", "168"), ("1,000-1,500\tF", "1,500"), ("1e-3 F", "0.001")] {
    use_records(tab, text)
    expect counts(tab) == ["1", "1", "0"]
    expect table_column(tab, 1) == [age]
  }
}
