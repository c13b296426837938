import random
import test_tabs { BrowserTab, css, open_tab }
import ./charts/chart_helpers { axes, corners, passes }
import ./page_helpers {
  advice, caveats, cheapest_labels, choose_example, effect_figures, effects, enter, has_caveat,
  headline, use_records,
}

with test_tabs

const slider = "Time in the oven"

// The figures in this file were worked out in Python, from the first example's settings.
test "the slider shows scrap, life used up, returns and cost" {
  tab = open_tab("/")
  tab.type(slider, "100")
  expect effects(tab) == [
    "Scrapped 671 6.29% of those built",
    "Life used up 2,500 h 3.85% of wear-out life",
    "Warranty returns 756 446 fewer",
    "Total cost $420,180 $120,544 less",
  ]
  expect tab.texts(css("#burn-in .legend li"))
    == ["Returns $339,998", "Scrap $26,828", "Oven time $53,354"]

  tab.type(slider, "0")
  expect effect_figures(tab) == ["0", "0 h", "1,202", "$540,724"]
  tab.click("Undo")
  expect tab.value(slider) == "100"
}

test "the cheapest length is advised, marked and a click away" {
  tab = open_tab("/")
  expect advice(tab) == "Burn in for 35 hours That's $168,060 cheaper than no burn-in."
  expect cheapest_labels(tab) == ["Cheapest: 35 h"] and caveats(tab) == []

  chart = axes(tab, "#cost-chart")
  mark = (tab.attribute(css(".cheapest circle"), "cx") else "").to_float() else 0.0
  expect mark.is_near(chart.x.pixel(35.0), 0.1)

  tab.click("Go to the cheapest")
  expect tab.value(slider) == "35" and tab.is_disabled("Go to the cheapest")
  expect effects(tab)[3] == "Total cost $372,664 $168,060 less"
}

test "the cost chart stacks returns, scrap and oven time" {
  tab = open_tab("/")
  chart = axes(tab, "#cost-chart")
  for (mark, cost) in [
    (".returns", 339_998.0), (".scrap", 366_826.0), (".oven", 420_180.0), (".curve", 420_180.0),
  ] {
    expect passes(corners(tab, "#cost-chart path{mark}"), chart.pixel(100.0, cost))
  }
}

test "the dot on the cost chart drags the length, and stops at the ends" {
  tab = open_tab("/")
  chart = axes(tab, "#cost-chart")
  tab.hover("Move the burn-in along its cost")
  tab.pointer_down()
  tab.point_at(css("#cost-chart"), chart.x.pixel(60.0), 100.0)
  expect tab.value(slider) == "60"
  tab.point_at(css("#cost-chart"), -200.0, 100.0)
  tab.pointer_up()
  expect tab.value(slider) == "0"
}

test "once the rate only rises, burn-in is advised against and is seen to cost more" {
  tab = open_tab("/")
  tab.click("Early failures")
  tab.type(slider, "24")
  expect advice(tab).starts_with("Don't burn in")
  expect cheapest_labels(tab) == ["Cheapest: none"]
  expect effects(tab)[2..] == ["Warranty returns 664 24 more", "Total cost $310,997 $22,993 more"]
  expect caveats(tab)
    == ["These figures come from your curve, which doesn't agree with the records."]
}

test "with very few weak parts, burn-in doesn't pay" {
  tab = open_tab("/")
  enter(tab, "Weak parts", "0.01")
  expect advice(tab).starts_with("Burn-in doesn't pay")
}

test "a length that would scrap nearly everything isn't offered, and comes back when it can be" {
  tab = open_tab("/")
  tab.type(slider, "100")
  enter(tab, "Wear-out life", "1000")
  expect tab.value(slider) == "58"
  expect tab.is_visible("More than 58 h in the oven would scrap over 99% of the parts.")
  enter(tab, "Wear-out life", "65000")
  expect tab.value(slider) == "100"
}

test "a slide is one step, and one that's interrupted leaves nothing unsaved on show" {
  tab = open_tab("/")
  tab.point_at(slider, 60.0, 8.0)
  tab.pointer_down()
  tab.point_at(slider, 120.0, 8.0)
  tab.point_at(slider, 180.0, 8.0)
  tab.pointer_up()
  expect tab.value(slider) != "8"
  tab.click("Undo")
  expect tab.value(slider) == "8" and tab.is_disabled("Undo")

  tab.finger_down(slider, 60.0, 8.0)
  tab.finger_move(slider, 180.0, 8.0)
  tab.cancel_touch()
  shown = tab.texts(css(".length output"))
  tab.reload()
  expect tab.texts(css(".length output")) == shown
}

// The advised 35 hours age a part by 875, so its warranty ends at 27,155.
test "the records have to cover the burn-in as well as the warranty" {
  (hours, is_short) = each((27_100, true), (27_200, false))
  tab = open_tab("/")
  use_records(tab, "{hours} S 5")
  tab.click("Early failures")
  expect has_caveat(tab, "before the warranty does") == is_short
}

test "Escape drops a slide, even if the pointer moves again before it's let go" {
  tab = open_tab("/")
  tab.point_at(slider, 60.0, 8.0)
  tab.pointer_down()
  tab.point_at(slider, 120.0, 8.0)
  tab.press("escape")
  tab.point_at(slider, 130.0, 8.0)
  tab.pointer_up()
  expect tab.value(slider) == "8" and tab.texts(css(".length output")) == ["8 h"]
  tab.press_in(slider, "right")
  expect tab.texts(css(".length output")) == ["9 h"]
}

test "an earlier readout is asked for only where a burn-in rests on a range from 0" {
  note = "The first failures came at some time in the first 600 h of use. An earlier readout would make this advice surer."
  tab = open_tab("/")
  use_records(tab, "0-600 F 12\n30000 S 219")
  expect caveats(tab) == [note]
  enter(tab, "Cost of a return", "0")
  expect caveats(tab) == []

  tab.click("Undo")
  use_records(tab, "100-600 F 12\n30000 S 219")
  expect headline(tab).starts_with("Burn in for") and caveats(tab) == []
}

fn warns_of_shared_ages(tab: BrowserTab) -> Bool {
  tab.texts(css(".advice + .caveat")) == [
    "Several failures share a single age. Those ages are taken as exact, so this advice can be wrong if they were readouts. Write a readout as a range from the one before, as in 24-48 F 3.",
  ]
}

// Both lots have the failures to expect of a rate that only rises.
test "readouts that are written as single ages get a caution, and as ranges get no burn-in" {
  tab = open_tab("/")
  enter(tab, "Warranty", "8760")
  use_records(
    tab,
    "48 F 42\n1000 F 856\n1000 S 1102\n48 F 4\n168 F 12\n500 F 33\n1000 F 41\n1000 S 110",
    acceleration: "25",
  )
  expect warns_of_shared_ages(tab)

  use_records(
    tab,
    "0-48 F 42\n48-1000 F 856\n1000 S 1102\n"
      + "0-48 F 4\n48-168 F 12\n168-500 F 33\n500-1000 F 41\n1000 S 110",
    acceleration: "25",
  )
  expect not warns_of_shared_ages(tab) and advice(tab).starts_with("Don't burn in")
}

test "the caution takes three failures at one age, which are a tenth of them all" {
  tab = open_tab("/")
  for example in [
    "Laser diodes", "Sensor chips", "Cooling fans", "Motor drives", "Power supplies",
  ] {
    choose_example(tab, example)
    expect not warns_of_shared_ages(tab)
  }

  for (text, warns) in [
    ("24 F\n24 F 2\n100-500 F 27\n1000 S 200", true),
    ("24 F\n24 F 2\n100-500 F 28\n1000 S 200", false),
    ("24 F 2\n500 F\n1000 S 228", false),
  ] {
    use_records(tab, text, acceleration: "25")
    expect warns_of_shared_ages(tab) == warns
  }
}

// There are so few ages that single ages, ranges' ends and survivors often share one.
test "whatever the advice, it has the caution just when enough failures share a single age" {
  set_time_limit(120s)
  var rng = random.new(1), cautions = 0, advices = Set<Text>()
  tab = open_tab("/")
  for round in 0..16 {
    lines = List.filled_by(2 + rng.below(5), _ => {
      kind = ["F", "F", "S", "range"][rng.below(4)]
      ([24, 48, 1000][rng.below(3)], kind, 1 + rng.below(if kind == "F" { 3 } else { 30 }))
    })

    text = lines.map(((age, kind, parts)) => {
      if kind == "range" { "0-{age} F {parts}" } else { "{age} {kind} {parts}" }
    })

    use_records(tab, "{text.join("\n")}\n30000 S 200")
    if rng.below(2) == 0 { tab.click("Early failures") }
    enter(tab, "Required burn-in", if round % 3 == 0 { "5" } else { "0" })

    failures = lines.sum(((_, kind, parts)) => if kind == "S" { 0 } else { parts })
    is_due = [24, 48, 1000].any(shared => {
      sharing =
        lines.sum(((age, kind, parts)) => if kind == "F" and age == shared { parts } else { 0 })
      sharing >= 3 and F64(sharing) >= F64(failures) / 10.0
    })

    expect warns_of_shared_ages(tab) == is_due
    if is_due {
      cautions += 1
      advices.add(advice(tab).first_bytes(5))
    }
  }

  expect 4 <= cautions <= 12 and advices.size >= 3
}
