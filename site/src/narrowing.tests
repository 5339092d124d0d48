// The search on the page. What it finds in one answer is tested in rules/search.tests.
import test_tabs { BrowserTab, css, open_tab }
import ./helpers/filling_in { keep, mark, type_answer }
import ./helpers/reading_back { facet, listed, match_of }

with test_tabs

fn searched(tab: BrowserTab, query: Str) -> Text {
  tab.type("Search", "")
  tab.paste("Search", query)
  listed(tab)
}

test "the counts allow for the search" {
  tab = open_tab("/")
  tab.type("Search", "parachute")
  expect listed(tab) == "217"
  expect tab.count(css(".filtered-out")) == 2
  tab.type("Search", "630000 ")
  expect tab.value("Search") == "630000 " and listed(tab) == "103 110"
  tab.click("Missing unit, 1 answer")
  expect listed(tab) == "110"
  tab.click("Remove “630000”")
  expect tab.value("Search") == "" and tab.texts(css(".chosen")) == ["Missing unit"]
}

test "a number that's typed with its gap lists and counts just the answers that have it" {
  tab = open_tab("/")
  tab.type("Search", "50 400")
  expect listed(tab) == "104 120"
  tab.click("Arithmetic, 1 answer")
  expect listed(tab) == "104"
}

test "a search for a slip lists the answers that its facet does" {
  set_time_limit(2m)
  (slip, size) = each(("Missing unit", 18), ("Error carried forward", 33), ("Contradiction", 5))
  tab = open_tab("/")
  tab.click(facet(slip))
  tagged = listed(tab)
  tab.back()
  tab.paste("Search", slip.lower_ascii())
  expect listed(tab) == tagged and tab.count(css("tbody tr")) == size
}

test "the counts allow for a search for a slip" {
  tab = open_tab("/?search=missing+unit")
  tab.click("Q3 Charge flow, 6 answers")
  expect listed(tab) == "304 306 310 311 312 318"
}

test "any search survives a reload, and is cleared with the facets" {
  tab = open_tab("/?only=q1")
  tab.type("Search", "a+b &only=q2 #% Δθ")
  tab.reload()
  expect tab.texts(css(".chosen")) == ["Q1 Heating water", "“a+b &only=q2 #% Δθ”"]
  tab.click("Clear all")
  expect tab.value("Search") == "" and tab.count(css("tbody tr")) == 112
}

test "her numbers are found and matched, whether her spaces are inside one or between several" {
  set_time_limit(3m)
  halvings = "480 240 120 60 so 18/3 = 6 hours"
  tab = open_tab("/?only=me")
  keep(tab, halvings, question: 6)
  keep(tab, "E = 50 400 J")
  keep(tab, "E = 504 000 J")
  tab.click("Clear all")
  for query in ["240", "480 240"] { expect searched(tab, query) == "601 602 603 614 9001" }
  expect searched(tab, "50400") == "104 120 9002"
  expect searched(tab, "400") == "9002"
  expect searched(tab, "504") == "108 504"

  tab.click("Clear all")
  for (typed, id) in [
    (halvings, 9001),
    ("480, 240, 120, 60 so 18/3 = 6 hours", 9001),
    ("E = 50400 J", 9002),
  ] {
    type_answer(tab, typed)
    expect match_of(tab, id) == "100%"
  }
}

test "her spaced digits are read both ways in a reason, and before a power of ten" {
  set_time_limit(3m)
  tab = open_tab("/?only=q6")
  type_answer(tab, "1 500 × 10⁻³ hours")
  mark(tab, "", "+++", question: 6)
  tab.type("MP2 reason", "Halves 960 777 333.")
  for button in ["Keep", "Clear all"] { tab.click(button) }
  for query in ["777", "333 960", "960777333", "1.5 hours"] {
    expect searched(tab, query) == "9001"
  }

  for query in ["77", "960777"] { expect searched(tab, query) == "" }

  tab.click("Clear all")
  for (typed, percent) in [("1.5 hours", "100%"), ("1, 0.5 hours", "100%"), ("1500 hours", "33%")] {
    type_answer(tab, typed)
    expect match_of(tab, 9001) == percent
  }
}
