import test_tabs { BrowserTab, css, open_tab }
import ./chart_helpers { axes, pull }

with test_tabs

const dot = "Move the burn-in along the curve"

fn right_edge(tab: BrowserTab, stage: Str) -> F64 {
  ["x", "width"].sum(name => (tab.attribute(css("{stage} rect"), name) else "").to_float() else 0.0)
}

test "dragging the shipping age sets the hours in the oven, and the warranty follows" {
  tab = open_tab("/")
  pull(tab, dot, 500.0, 1.0)
  tab.pointer_up()
  expect tab.value("Time in the oven") == "20"

  ages = axes(tab, "#rate-chart", :cube_root, :logarithmic).x
  expect right_edge(tab, ".stage.oven").is_near(ages.pixel(500.0), 0.1)
  expect right_edge(tab, ".stage.warranty").is_near(ages.pixel(26_780.0), 0.1)
}

test "an arrow key moves either of the burn-in's dots by an hour, even near zero" {
  tab = open_tab("/")
  tab.type("Time in the oven", "0")
  tab.focus(each(dot, "Move the burn-in along its cost"))
  for (key, hours) in [
    ("left", "0"), ("right", "1"), ("right", "2"), ("left", "1"), ("left", "0"),
  ] {
    tab.press(key)
    expect tab.value("Time in the oven") == hours
  }
}
