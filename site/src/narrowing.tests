// What the search lists on the page.
import test_tabs { BrowserTab, open_tab }
import ./helpers/filling_in { keep, type_answer }
import ./helpers/reading_back { listed, match_of }

with test_tabs

fn searched(tab: BrowserTab, query: Str) -> Text {
  tab.type("Search", "")
  tab.paste("Search", query)
  listed(tab)
}

test "her numbers are found and matched, whether her spaces are inside one or between several" {
  set_time_limit(3m)
  halvings = "480 240 120 60 so 18/3 = 6 hours"
  tab = open_tab("/?only=me")
  keep(tab, halvings, question: 6)
  keep(tab, "E = 50 400 J")
  keep(tab, "E = 504 000 J")
  tab.click("Clear all")
  for query in ["240", "480 240"] { expect searched(tab, query) == "601 602 603 614 9001" }
  expect searched(tab, "50400") == "104 120 9002"
  expect searched(tab, "400") == "9002"
  expect searched(tab, "504") == "108 504"

  tab.click("Clear all")
  for (typed, id) in [
    (halvings, 9001),
    ("480, 240, 120, 60 so 18/3 = 6 hours", 9001),
    ("E = 50400 J", 9002),
  ] {
    type_answer(tab, typed)
    expect match_of(tab, id) == "100%"
  }
}
