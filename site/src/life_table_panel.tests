import test_tabs { css, open_tab }
import ./page_helpers { counts, enter, table_column, use_records }

with test_tabs

test "survivors are listed as at risk until they leave, and never as failed" {
  tab = open_tab("/")
  use_records(tab, "900 S 5\n100 F\n200 S 3\n200 F\n300.5 F 2")
  enter(tab, "Per million hours", "1000")

  // The records give 11/12, then 10/11 of that, then 5/7 of that. The curve gives exp(-age/1000).
  expect tab.texts(css("#life-table tbody tr")) == [
    "100 12 1 0 91.7% 90.5%",
    "200 11 1 3 83.3% 81.9%",
    "300.5 7 2 0 59.5% 74%",
    "900 5 0 5 59.5% 40.7%",
  ]
}

test "grouped records give the same table under a heading that names their parts, or under none" {
  heading = each(`State End Time (hr),State F or S,"Number of Parts"`, "hours result qty", "")
  tab = open_tab("/")
  use_records(tab, "{heading}\n24,F,3\n168,F,2\n500,F,1\n1000,S,225")
  expect counts(tab) == ["231", "6", "225"]
  expect table_column(tab, 2) == ["231", "228", "226", "225"]
}

test "Failed and Survived are shown in full, also while the table is sorted by them" {
  tab = open_tab("/")
  tab.resize(each(1280, 390), 800)
  labels = css("#life-table th span")
  expect tab.texts(labels)[2..4] == ["Failed", "Survived"]
    and not tab.overflows_horizontally(labels)
  for column in ["Failed", "Survived"] {
    tab.click(column)
    expect not tab.overflows_horizontally(labels)
  }
}

test "no heading or figure is cut off, at any width, in any order and with the longest numbers" {
  set_time_limit(120s)
  tab = open_tab("/")
  tab.resize(each(340, 390, 1024, 1280), 800)
  contents = css("#life-table :is(th, th span, td)")
  for records in ["5 F\n9 S", "0.001 F 1000000000\n99999999.999 S 1000000000"] {
    use_records(tab, records)
    for column in tab.texts(css("#life-table th button")) {
      for _ in 0..2 {
        tab.click(column)
        expect not tab.overflows_horizontally(contents)
      }
    }
  }
}

test "a laptop shows every heading without scrolling, and a phone those up to Survived" {
  (width, last) = each((1280, "Curve"), (390, "Survived"))
  tab = open_tab("/")
  tab.resize(width, 800)
  frame = tab.bounding_box(css("#life-table .data-table"))
  label = tab.bounding_box(css("#life-table th span", text: last))
  expect label.x + label.width <= frame.x + frame.width
}
