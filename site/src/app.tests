import test_tabs { BrowserTab, css, open_tab }
import ./helpers/filling_in { type_answer }
import ./helpers/reading_back { listed, match_of }

with test_tabs

test "the example in README.md works as shown" {
  tab = open_tab("/")
  type_answer(tab, "The particles move faster so there are more collisions with the walls")
  expect listed(tab).starts_with("401 ") and match_of(tab, 401) == "68%"
  expect tab.texts(css(".open :is(.mark, h3)")) == ["2/3", "Answer 401"]
  expect tab.texts(css(".side-above :is(h3, button, .phrase.decides-above)")) == [
    "Gains MP2 More frequent hits",
    "402",
    "there are more collisions per second with the walls",
  ]
  expect tab.texts(css(".open li.decides-above :is(.verdict, .deciding, .reason)")) == [
    "withheld",
    "Deciding",
    "“More collisions” has no sense of rate. It needs “often” or “per second”.",
  ]
}

// This needs a layout, so a test that uses it runs in Chromium.
fn click_at(tab: BrowserTab, target: Str, x: F64) {
  tab.point_at(target, x, 14.0)
  tab.pointer_down()
  tab.pointer_up()
}

test "a click anywhere on a row opens it" {
  tab = open_tab("/")
  click_at(tab, css("tr:has(#answer-103)"), 600.0)
  expect tab.texts(css(".open h3")) == ["Answer 103"]
}

test "the search keeps its caret while the address changes, and one Back undoes it" {
  tab = open_tab("/")
  click_at(tab, "Search", 100.0)
  for key in ["j", "l", "s", "left", "left", "o", "o"] { tab.press(key) }
  expect tab.value("Search") == "jools" and listed(tab) == "116"
  tab.back()
  expect tab.value("Search") == "" and tab.count(css("tbody tr")) == 112
}

test "after any clicks and typing, the total is still the number of rows" {
  set_time_limit(5m)
  tab = open_tab(each("/?only=q6", "/?only=missing_unit&answer=505"))
  tab.resize(each(390, 1400), 900)
  for _ in 0..5 {
    tab.run_random_steps(10)
    expect tab.texts(css(".total b")) == ["{tab.count(css("tbody tr"))}"]
  }
}
