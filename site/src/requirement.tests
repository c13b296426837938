// Takes a customer's required burn-in the whole way through the page.
// The figures for the first example are the owner's.
import test_tabs { BrowserTab, css, open_tab }
import ./charts/chart_helpers { axes, corners, passes }
import ./charts/plot { Point }
import ./page_helpers {
  advice, caveats, cheapest_labels, choose_example, effect_figures, enter, has_caveat, use_records,
}

with test_tabs

const required = "Required burn-in"
const longest = "Longest burn-in"
const slider = "Time in the oven"
const go = "Go to the cheapest"

fn requiring(hours: Str) -> BrowserTab {
  tab = open_tab("/")
  enter(tab, required, hours)
  tab
}

fn mark(tab: BrowserTab) -> Point {
  pixels = ["cx", "cy"].map(name => {
    (tab.attribute(css(".cheapest circle"), name) else "").to_float() else panic("there's no mark")
  })

  Point { x: pixels[0], y: pixels[1] }
}

fn compliance(tab: BrowserTab) -> List<Text> { tab.texts(css(".compliance")) }

fn is_shaded_up_to(tab: BrowserTab, hours: F64) -> Bool {
  scale = axes(tab, "#cost-chart").x
  edges = corners(tab, "path.shortfall").map(corner => corner.x)
  edges[0].is_near(scale.pixel(0.0), 0.1) and edges[1].is_near(scale.pixel(hours), 0.1)
}

test "the advice, the mark and the button follow a requirement, and the slider doesn't" {
  tab = requiring("48")
  expect advice(tab)
    == "Burn in for 48 hours That's $164,458 cheaper than no burn-in. The requirement costs $3,602. Without it, the cheapest would be 35 hours."
  expect cheapest_labels(tab) == ["Cheapest: 48 h"] and tab.value(slider) == "8"
  expect compliance(tab) == ["Short of the 48 h requirement."]
  expect mark(tab).x.is_near(axes(tab, "#cost-chart").x.pixel(48.0), 0.1)

  tab.click(go)
  expect tab.value(slider) == "48" and tab.is_disabled(go)
  expect effect_figures(tab) == ["616", "1,200 h", "725", "$376,266"]
}

test "a length that falls short is shaded, and can be chosen, with its usual figures" {
  tab = requiring("48")
  tab.type(slider, "24")
  figures = effect_figures(tab)
  expect figures == ["536", "600 h", "762", "$376,901"] and is_shaded_up_to(tab, 48.0)
  for (hours, said) in [
    ("47", "Short of"), ("48", "Meets"), ("0", "Short of"), ("24", "Short of"),
  ] {
    tab.type(slider, hours)
    expect compliance(tab) == ["{said} the 48 h requirement."]
  }

  enter(tab, required, "0")
  expect effect_figures(tab) == figures
  expect tab.count(css(".compliance, .shortfall")) == 0
}

test "the cost chart holds still as the length passes the requirement, even on a phone" {
  tab = requiring("48")
  tab.resize(each(340, 1280), 800)
  gap = tab.bounding_box(css(".effects")).y - tab.bounding_box(slider).y
  tab.type(slider, "48")
  expect (tab.bounding_box(css(".effects")).y - tab.bounding_box(slider).y).is_near(gap, 0.5)
  expect not tab.overflows_horizontally(css(".panel"))
}

test "a requirement adds no cost until it passes the cheapest length" {
  tab = open_tab("/")
  for hours in ["24", "35"] {
    enter(tab, required, hours)
    expect advice(tab)
      == "Burn in for 35 hours That's $168,060 cheaper than no burn-in. The requirement adds no cost."
  }

  enter(tab, required, "36")
  expect advice(tab)
    == "Burn in for 36 hours That's $168,032 cheaper than no burn-in. The requirement costs $28. Without it, the cheapest would be 35 hours."

  enter(tab, required, "48")
  enter(tab, "Heat ages a part", "10")
  expect advice(tab)
    == "Burn in for 62 hours That's $144,892 cheaper than no burn-in. The requirement adds no cost."
}

test "a required burn-in that doesn't pay is dearer than none" {
  tab = open_tab("/")
  enter(tab, "Cost of a return", "40")
  enter(tab, required, "48")
  expect advice(tab)
    == "Burn in for 48 hours That's $31,057 dearer than no burn-in. The requirement costs $31,057. Without it, the cheapest would be no burn-in."
  enter(tab, required, "0")
  expect advice(tab) == "Burn-in doesn't pay No length that's on offer saves more than it costs."
}

// The figures for 24 hours are those of the test in burn_in_panel.tests that has no requirement.
test "where the rate only rises, a required burn-in is marked and priced, but not recommended" {
  tab = requiring("24")
  tab.click("Early failures")
  expect advice(tab)
    == "Only the requirement calls for 24 hours That's $22,993 dearer than no burn-in. The requirement costs $22,993. Without it, the cheapest would be no burn-in. The failure rate never falls, so the oven can't prevent a return."
  expect cheapest_labels(tab) == ["Cheapest: 24 h"]
  tab.click(go)
  expect tab.value(slider) == "24"
}

test "nor is one recommended that saves nothing on returns" {
  tab = requiring("48")
  for price in ["Cost of the oven", "Cost of a scrapped part", "Cost of a return"] {
    enter(tab, price, "0")
  }

  expect advice(tab)
    == "Only the requirement calls for 48 hours That costs the same as no burn-in. The requirement adds no cost. A burn-in of this length saves nothing on returns."
}

test "a longer burn-in might save more only if the limit would be cheapest anyway" {
  tab = requiring("168")
  expect advice(tab)
    == "Burn in for 168 hours That's $44,080 cheaper than no burn-in. The requirement costs $123,980. Without it, the cheapest would be 35 hours."
  expect not tab.has_text(css("#burn-in"), "might save more")

  enter(tab, required, "20")
  enter(tab, longest, "20")
  expect caveats(tab)
    == ["The cheapest is the longest that you allow. A longer burn-in might save more."]
}

test "a requirement that would scrap nearly everything can't be met" {
  tab = requiring("100")
  enter(tab, "Heat ages a part", "1,000")
  expect advice(tab)
    == "The requirement can't be met A burn-in of 100 hours or more would scrap over 99% of the parts."
  expect caveats(tab) == ["More than 94 h in the oven would scrap over 99% of the parts."]
  expect tab.count(css(".cheapest")) == 0 and tab.is_disabled(go)
  expect is_shaded_up_to(tab, 94.0)

  enter(tab, required, "94")
  expect cheapest_labels(tab) == ["Cheapest: 94 h"] and not tab.is_disabled(go)
}

test "the mark stays on the line of costs, however dear the requirement is" {
  tab = requiring("48")
  enter(tab, "Heat ages a part", "1,000")
  expect passes(corners(tab, "#cost-chart path.curve"), mark(tab))
}

// 48 hours age a part by 1,200, so its warranty ends at 27,480.
test "the records have to cover the required burn-in as well as the warranty" {
  (hours, is_short) = each((27_400, true), (27_500, false))
  tab = requiring("48")
  use_records(tab, "{hours} S 5")
  expect has_caveat(tab, "before the warranty does") == is_short
}

test "a requirement outlasts a reload and a paste, and an example takes it away until Undo" {
  tab = requiring("48")
  tab.reload()
  expect tab.value(required) == "48"
  use_records(tab, "0-600 F 12\n25000 S 219")
  expect tab.value(required) == "48" and advice(tab).starts_with("Burn in for 48 hours")

  choose_example(tab, "Motor drives")
  tab.click("Replace")
  expect tab.value(required) == "0" and advice(tab).starts_with("Burn in for 54 hours")
  tab.click("Undo")
  expect tab.value(required) == "48"
}

test "the requirement can't pass the longest burn-in, from either field" {
  (field, text, range) = each(
    (required, "169", "0 to 168"),
    (required, "-1", "0 to 168"),
    (required, "47.5", "0 to 168"),
    (longest, "167", "168 to 1,000"),
  )

  tab = requiring("168")
  enter(tab, field, text)
  expect tab.is_visible(
    "{field}: enter a whole number from {range}. The required burn-in can't exceed the longest burn-in."
  )
  expect tab.value(required) == "168" and tab.value(longest) == "168"
  tab.click("Undo")
  expect tab.value(required) == "0" and tab.is_disabled("Undo")
}

test "each of the two fields makes room for the other, in any tab" {
  (first, second) = (requiring("48"), open_tab("/"))
  enter(second, longest, "48")
  enter(first, required, "49")
  expect second.value(required) == "48" and first.value(longest) == "48"
  enter(second, longest, "1000")
  enter(first, required, "1000")
  expect second.value(required) == "1,000"
}

test "a study that was saved before there were requirements opens with none" {
  tab = open_tab("/")
  tab.store(
    :local,
    "study",
    `{"title":"Relays","records":"120 F\n500 S 9","test_acceleration":2,"curve":{"early":`
      + `{"is_on":true,"percent":9,"life":250,"shape":0.65},"random":{"is_on":true,`
      + `"per_million_hours":1.5},"wear_out":{"is_on":true,"life":65000,"shape":4}},"factory":`
      + `{"warranty_hours":26280,"acceleration":25,"oven_limit":72,"shipped":10000,`
      + `"oven_price":0.05,"part_price":40,"return_price":450},"burn_in_hours":8,"aging":null}`,
    is_heard: false,
  )
  tab.reload()
  expect tab.value(required) == "0" and tab.value(longest) == "72"
}
