// What the search lists on the page.
import test_tabs { BrowserTab, css, open_tab }
import ./views/filling_in { keep_typed, typed_answer }
import ./views/reading_back { listed }

with test_tabs

fn searched(tab: BrowserTab, query: Str) -> Text {
  tab.type("Search", "")
  tab.paste("Search", query)
  listed(tab)
}

fn match_of(tab: BrowserTab, id: Int, typed: Str) -> Text {
  tab.type(typed_answer, "")
  tab.paste(typed_answer, typed)
  tab.texts(css("tr:has(#answer-{id}) .likeness")).join("")
}

test "her numbers are found and matched, whether her spaces are inside one or between several" {
  set_time_limit(3m)
  halvings = "480 240 120 60 so 18/3 = 6 hours"
  tab = open_tab("/?only=me")
  keep_typed(tab, halvings, question: 6)
  keep_typed(tab, "E = 50 400 J")
  keep_typed(tab, "E = 504 000 J")
  tab.click("Clear all")
  for query in ["240", "480 240"] { expect searched(tab, query) == "601 602 603 614 9001" }
  expect searched(tab, "50400") == "104 120 9002"
  expect searched(tab, "400") == "9002"
  expect searched(tab, "504") == "108 504"

  tab.click("Clear all")
  expect match_of(tab, 9001, halvings) == "100%"
  expect match_of(tab, 9001, "480, 240, 120, 60 so 18/3 = 6 hours") == "100%"
  expect match_of(tab, 9002, "E = 50400 J") == "100%"
}
