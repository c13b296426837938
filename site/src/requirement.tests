// Takes a customer's required burn-in the whole way through the page. The figures are the owner's.
import test_tabs { BrowserTab, css, open_tab }
import ./page_helpers { enter }

with test_tabs

const required = "Required burn-in"
const longest = "Longest burn-in"

fn requiring(hours: Str) -> BrowserTab {
  tab = open_tab("/")
  enter(tab, required, hours)
  tab
}

test "the requirement can't pass the longest burn-in, from either field" {
  (field, text, range) = each(
    (required, "169", "0 to 168"),
    (required, "-1", "0 to 168"),
    (required, "47.5", "0 to 168"),
    (longest, "167", "168 to 1,000"),
  )

  tab = requiring("168")
  enter(tab, field, text)
  expect tab.is_visible(
    "{field}: enter a whole number from {range}. The required burn-in can't exceed the longest burn-in."
  )
  expect tab.value(required) == "168" and tab.value(longest) == "168"
  tab.click("Undo")
  expect tab.value(required) == "0" and tab.is_disabled("Undo")
}

test "each of the two fields makes room for the other, in any tab" {
  (first, second) = (requiring("48"), open_tab("/"))
  enter(second, longest, "48")
  enter(first, required, "49")
  expect second.value(required) == "48" and first.value(longest) == "48"
  enter(second, longest, "1000")
  enter(first, required, "1000")
  expect second.value(required) == "1,000"
}

test "a study that was saved before there were requirements opens with none" {
  tab = open_tab("/")
  tab.store(
    :local,
    "study",
    `{"title":"Relays","records":"120 F\n500 S 9","test_acceleration":2,"curve":{"early":`
      + `{"is_on":true,"percent":9,"life":250,"shape":0.65},"random":{"is_on":true,`
      + `"per_million_hours":1.5},"wear_out":{"is_on":true,"life":65000,"shape":4}},"factory":`
      + `{"warranty_hours":26280,"acceleration":25,"oven_limit":72,"shipped":10000,`
      + `"oven_price":0.05,"part_price":40,"return_price":450},"burn_in_hours":8,"aging":null}`,
    is_heard: false,
  )
  tab.reload()
  expect tab.value(required) == "0" and tab.value(longest) == "72"
}
