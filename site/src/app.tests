import test_tabs { css, open_tab }
import ./charts/chart_helpers { axes, corners, passes, pull }
import ./page_helpers { choose_example, counts, enter, use_records, verdict }

with test_tabs

// The rates were worked out separately from the first example's settings.
test "the page opens on a bathtub" {
  tab = open_tab("/")
  chart = axes(tab, "#rate-chart", :cube_root, :logarithmic)
  line = corners(tab, "#rate-chart path.curve")
  for (age, rate) in [(10.0, 440.2), (250.0, 60.68), (10_000.0, 1.725), (65_000.0, 63.04)] {
    expect passes(line, chart.pixel(age, rate))
  }

  expect passes(corners(tab, "#rate-chart .layer.random"), chart.pixel(500.0, 1.5))
}

test "changes can be undone and redone, and outlast a reload" {
  tab = open_tab("/")
  enter(tab, "Weak parts", "9")
  tab.click("Wear-out")
  tab.press("ctrl+z")
  expect tab.is_checked("Wear-out") and tab.value("Weak parts") == "9"
  tab.click("Undo")
  expect tab.value("Weak parts") == "6" and tab.is_disabled("Undo")
  tab.press("ctrl+shift+z")
  tab.reload()
  expect tab.value("Weak parts") == "9" and tab.is_checked("Wear-out")
}

test "a change after Undo leaves nothing to redo" {
  tab = open_tab("/")
  enter(tab, "Weak parts", "9")
  tab.click("Undo")
  enter(tab, "Wear shape", "5")
  expect tab.is_disabled("Redo") and tab.value("Weak parts") == "6"
}

test "two tabs share the study, and neither can undo the other's work" {
  (first, second) = (open_tab("/"), open_tab("/"))
  enter(first, "Weak parts", "9")
  enter(second, "Wear shape", "5")
  expect first.value("Wear shape") == "5" and second.value("Weak parts") == "9"
  expect first.is_disabled("Undo")
}

test "the page still works if nothing can be saved" {
  tab = open_tab("/")
  tab.set_storage_full(true)
  enter(tab, "Weak parts", "9")
  enter(tab, "Wear shape", "5")
  expect tab.value("Weak parts") == "9" and tab.value("Wear shape") == "5"
}

test "every example fits a phone and a small laptop" {
  tab = open_tab("/")
  tab.resize(each(340, 1024), 800)
  for example in [
    "Laser diodes", "Sensor chips", "Cooling fans", "Motor drives", "Power supplies",
  ] {
    choose_example(tab, example)
    expect not tab.overflows_horizontally(css("html"))
      and not tab.overflows_horizontally(css(".panel"))
  }
}

test "on a laptop, the slider and the returns that it prevents are both on the first screen" {
  bars = open_tab("/").bounding_box(css(".by-cause"))
  expect bars.y + bars.height < 800.0
}

test "odd records still give six panels with real numbers in them" {
  tab = open_tab("/")
  use_records(
    tab,
    each(
      "0.001",
      "100000000 F 1000000000",
      "7 F 50",
      "0.001 F\n100000000 S 1000000000",
      "0-0.001 F",
      "0-100000000 F 1000000000",
      "0-0.001 F 9\n99999999.999-100000000 F 1000000000",
    ),
  )

  // This takes the dot by its lower left, since the early failures' dot may overlap its middle.
  tab.point_at("Move the burn-in along the curve", 12.0, 24.0)
  tab.pointer_down()
  tab.point_at(css("#rate-chart"), 300.0, 100.0)
  tab.pointer_up()
  expect tab.count(css(".panel")) == 6 and tab.count(css(".chart > svg")) == 4
  expect tab.count(css("path[d*=NaN], path[d*=nan], path[d*=inf]")) == 0
  expect not tab.screen().contains("NaN") and not tab.overflows_horizontally(css(".panel"))
}

test "a saved study that's damaged gives way to the first example" {
  tab = open_tab("/")
  enter(tab, "Weak parts", "9")
  tab.store(
    :local,
    "study",
    (tab.stored(:local, "study") else "").replace(`"percent":9`, `"percent":900`),
  )
  tab.reload()
  expect tab.value("Weak parts") == "6"
}

test "ten thousand lines are all counted, and the curve can still be dragged" {
  set_time_limit(120s)
  tab = open_tab("/")
  lines =
    List.filled_by(10_000, index => "{index * 7 + 1} {if index % 4 == 0 { "F" } else { "S" }}")
  use_records(tab, lines.join("\n"))
  expect counts(tab) == ["10,000", "2,500", "7,500"]
  pull(tab, "Move the wear-out life", 20_000.0, 10.0)
  expect verdict(tab).contains("Too high")
}

test "ten thousand different ranges are all counted and fitted" {
  set_time_limit(120s)
  tab = open_tab("/")
  lines = List.filled_by(10_000, index => "{index * 7}-{index * 7 + 1 + index % 50} F")
  use_records(tab, "{lines.join("\n")}\n71000 S 990000")
  expect counts(tab) == ["1,000,000", "10,000", "990,000"]
  expect verdict(tab).contains("agrees") and tab.value("Per million hours") == "0.142"
}

test "random use never breaks the page" {
  set_time_limit(120s)
  open_tab("/").run_random_steps(80)
}

test "every tip is on something that the keyboard can reach" {
  tab = open_tab("/")
  expect tab.count(css("[data-tip]")) >= 20
  expect tab.count(css("[data-tip]:not(button, input):not(:has([data-tip]))")) == 0
}
