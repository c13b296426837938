import test_tabs { css, open_tab }
import ./page_helpers { enter, use_records }

with test_tabs

test "survivors are listed as at risk until they leave, and never as failed" {
  tab = open_tab("/")
  use_records(tab, "900 S 5\n100 F\n200 S 3\n200 F\n300.5 F 2")
  enter(tab, "Per million hours", "1000")

  // The records give 11/12, then 10/11 of that, then 5/7 of that. The curve gives exp(-age/1000).
  expect tab.texts(css("#life-table tbody tr")) == [
    "100 12 1 0 91.7% 90.5%",
    "200 11 1 3 83.3% 81.9%",
    "300.5 7 2 0 59.5% 74%",
    "900 5 0 5 59.5% 40.7%",
  ]
}

test "grouped records give the same table under a heading that names their parts, or under none" {
  heading = each(`State End Time (hr),State F or S,"Number of Parts"`, "hours result qty", "")
  tab = open_tab("/")
  use_records(tab, "{heading}\n24,F,3\n168,F,2\n500,F,1\n1000,S,225")
  expect tab.texts(css(".tally strong")) == ["231", "6", "225"]
  expect tab.texts(css("#life-table td:nth-child(2)")) == ["231", "228", "226", "225"]
}

test "Failed and Survived are shown in full, also while the table is sorted by them" {
  tab = open_tab("/")
  tab.resize(each(1280, 390), 800)
  labels = css("#life-table th span")
  expect tab.texts(labels)[2..4] == ["Failed", "Survived"]
    and not tab.overflows_horizontally(labels)
  for column in ["Failed", "Survived"] {
    tab.click(column)
    expect not tab.overflows_horizontally(labels)
  }
}
