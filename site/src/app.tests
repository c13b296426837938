import test_tabs { css, open_tab }
import ./page_helpers { axes, corners, enter, passes }

with test_tabs

// The rates were worked out separately from the first example's settings.
test "the page opens on a bathtub" {
  tab = open_tab("/")
  chart = axes(tab, "#rate-chart", :cube_root, :logarithmic)
  line = corners(tab, "#rate-chart path.curve")
  for (age, rate) in [(10.0, 440.2), (250.0, 60.68), (10_000.0, 1.725), (65_000.0, 63.04)] {
    expect passes(line, chart.pixel(age, rate))
  }

  expect passes(corners(tab, "#rate-chart .layer.random"), chart.pixel(500.0, 1.5))
}

test "changes can be undone and redone, and outlast a reload" {
  tab = open_tab("/")
  enter(tab, "Weak parts", "9")
  tab.click("Wear-out")
  tab.press("ctrl+z")
  expect tab.is_checked("Wear-out") and tab.value("Weak parts") == "9"
  tab.click("Undo")
  expect tab.value("Weak parts") == "6" and tab.is_disabled("Undo")
  tab.press("ctrl+shift+z")
  tab.reload()
  expect tab.value("Weak parts") == "9" and tab.is_checked("Wear-out")
}

test "two tabs share the study, and neither can undo the other's work" {
  (first, second) = (open_tab("/"), open_tab("/"))
  enter(first, "Weak parts", "9")
  enter(second, "Wear shape", "5")
  expect first.value("Wear shape") == "5" and second.value("Weak parts") == "9"
  expect first.is_disabled("Undo")
}

test "the page still works if nothing can be saved" {
  tab = open_tab("/")
  tab.set_storage_full(true)
  enter(tab, "Weak parts", "9")
  enter(tab, "Wear shape", "5")
  expect tab.value("Weak parts") == "9" and tab.value("Wear shape") == "5"
}

test "every example fits a phone and a small laptop" {
  tab = open_tab("/")
  tab.resize(each(340, 1024), 800)
  for example in ["Laser diodes", "Sensor chips", "Cooling fans", "Power supplies"] {
    tab.click("Examples")
    tab.click(example)
    expect not tab.overflows_horizontally(css("html"))
      and not tab.overflows_horizontally(css(".panel"))
  }
}

test "on a laptop, the slider and the returns that it prevents are both on the first screen" {
  bars = open_tab("/").bounding_box(css(".by-cause"))
  expect bars.y + bars.height < 800.0
}
