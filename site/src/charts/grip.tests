import test_tabs { BrowserTab, css, open_tab }
import ../page_helpers { effect_figures, enter, verdict }
import ./chart_helpers { is_about, pull }

with test_tabs

const early = "Move the early failures"
const floor = "Move the random failures"
const wear_life = "Move the wear-out life"

test "the curve follows a drag as it goes, and the whole drag is one step" {
  tab = open_tab("/")
  pull(tab, early, 2000.0, 30.0)
  expect is_about(tab.value("Their life"), 2000.0) and is_about(tab.value("Weak parts"), 21.2)
  expect verdict(tab).contains("Too high")

  tab.point_at(css("#rate-chart"), 200.0, 120.0)
  tab.pointer_up()
  tab.click("Undo")
  expect tab.value("Their life") == "250" and tab.is_disabled("Undo")
}

test "each of the other dots moves its own number" {
  (grip, field, age, wanted) = each(
    (floor, "Per million hours", 100.0, 8.0),
    (wear_life, "Wear-out life", 40_000.0, 40_000.0),
    ("Move the start of wear-out", "Wear shape", 6500.0, 2.0),
  )
  tab = open_tab("/")
  pull(tab, grip, age, 8.0)
  tab.pointer_up()
  tab.reload()
  expect is_about(tab.value(field), wanted)
}

test "Escape or Undo in the middle of a drag puts the curve back" {
  tab = open_tab("/")
  enter(tab, "Weak parts", "7")
  pull(tab, floor, 5000.0, 50.0)
  tab.press(each("escape", "ctrl+z"))
  tab.point_at(css("#rate-chart"), 200.0, 120.0)
  tab.pointer_up()
  expect tab.value("Per million hours") == "1.5" and tab.value("Weak parts") == "7"
}

test "a press that doesn't move, or a pointer that only passes over, changes nothing" {
  tab = open_tab("/")
  tab.click(early)
  tab.hover(floor)
  expect tab.is_disabled("Undo")
}

test "a touch that's interrupted is dropped, and one that ends is kept" {
  tab = open_tab("/")
  tab.finger_down(floor, 18.0, 18.0)
  tab.finger_move(css("#rate-chart"), 300.0, 100.0)
  expect tab.value("Per million hours") != "1.5"
  tab.cancel_touch()
  expect tab.value("Per million hours") == "1.5"

  tab.finger_down(floor, 18.0, 18.0)
  tab.finger_move(css("#rate-chart"), 300.0, 100.0)
  tab.finger_up()
  expect tab.value("Per million hours") != "1.5" and tab.is_enabled("Undo")
}

test "another tab's change in the middle of a drag isn't erased" {
  (first, second) = (open_tab("/"), open_tab("/"))
  pull(first, floor, 5000.0, 50.0)
  enter(second, "Wear shape", "5")
  first.pointer_up()
  expect first.value("Wear shape") == "5" and second.value("Wear shape") == "5"
}

test "the arrow keys move a dot, but only along its own direction" {
  tab = open_tab("/")
  tab.press_in(wear_life, "up")
  expect tab.is_disabled("Undo")
  tab.press("right")
  life = tab.value("Wear-out life").replace(",", "").to_int() else 0
  expect 65_000 < life < 68_000
}

test "a dot that's dragged off the chart stops at its edge, and can be dragged back" {
  tab = open_tab("/")
  tab.hover(early)
  tab.pointer_down()
  tab.point_at(css("#rate-chart"), 0.0, -20.0)
  tab.pointer_up()
  pull(tab, early, 500.0, 30.0)
  tab.pointer_up()
  expect is_about(tab.value("Their life"), 500.0)
}

test "the axes hold still during a drag, and make room afterward" {
  tab = open_tab("/")
  pull(tab, wear_life, 100_000.0, 10.0)
  expect tab.texts(css("#rate-chart .tick.x")).last() == "100k"
  tab.pointer_up()
  expect tab.texts(css("#rate-chart .tick.x")).last() == "200k"
}

test "a dot can be dragged straight after a number is typed, and each is a step" {
  tab = open_tab("/")
  tab.type("Weak parts", "7")
  pull(tab, floor, 5000.0, 50.0)
  tab.pointer_up()
  expect is_about(tab.value("Per million hours"), 50.0) and tab.value("Weak parts") == "7"
  tab.click("Undo")
  expect tab.value("Per million hours") == "1.5" and tab.value("Weak parts") == "7"
}

const draggable: List<Text> = [
  early, floor, wear_life, "Move the start of wear-out", "Move the burn-in along the curve",
  "Move the burn-in along its cost", "Time in the oven",
]

// Presses a control, and moves up and to the right without letting go.
fn start_drag(tab: BrowserTab, control: Str) {
  tab.hover(control)
  tab.pointer_down()
  tab.point_at(control, 60.0, -10.0)
}

test "every drag ends the same, whether or not Enter was pressed after typing" {
  set_time_limit(120s)
  control = draggable[each(0..7)]
  endings = [true, false].map(presses_enter => {
    tab = open_tab("/", browser: "enter {presses_enter}")
    tab.type("Weak parts", "6.01")
    if presses_enter { tab.press("enter") }
    start_drag(tab, control)
    tab.pointer_up()
    dragged = effect_figures(tab)
    tab.click("Undo")
    expect effect_figures(tab) != dragged and tab.value("Weak parts") == "6.01"
    dragged
  })

  expect endings[0] == endings[1]
}

test "Escape or Undo drops every drag for good" {
  set_time_limit(120s)
  key = each("escape", "ctrl+z")
  tab = open_tab("/")
  before = effect_figures(tab)
  for control in draggable {
    start_drag(tab, control)
    expect effect_figures(tab) != before
    tab.press(key)
    tab.point_at(control, 90.0, -20.0)
    tab.pointer_up()
    expect effect_figures(tab) == before and tab.is_disabled("Undo")
  }
}
