import test_tabs { BrowserTab, css, open_tab }
import ../helpers/filling_in { explain, mark, typed_answer }
import ../helpers/reading_back { cross, facet, listed, tick }
import ../rules/choices { all_facets, token }

with test_tabs

test "she narrows by question, slip and point, and widens again" {
  tab = open_tab("/")
  tab.click(facet("Q1 Heating water"))
  tab.click(facet("Missing unit"))
  expect listed(tab) == "101 104 105 107 110"
  tab.click(facet("Q1 MP3 given"))
  expect listed(tab) == "101 105 110"
  tab.click(facet("Q1 MP3 withheld"))
  expect listed(tab) == "104 107"
  expect tab.texts(css(".total")) == ["2 of 112 answers"]
  expect tab.texts(css(".chosen")) == ["Q1 Heating water", "Missing unit", "Q1 MP3 withheld"]
  expect tab.count(css(".facet[aria-pressed=true]")) == 3

  tab.click(facet("Q6 Half-life"))
  expect listed(tab) == "603 612"
  tab.click("Remove Missing unit")
  expect tab.texts(css(".total")) == ["15 of 112 answers"]
  tab.click(facet("Q6 Half-life"))
  expect tab.texts(css(".total")) == ["112 of 112 answers"]
}

test "every count is the number of rows that choosing it gives" {
  set_time_limit(5m)
  tab = open_tab(
    each(
      "/",
      "/?only=q3.q3-mp2-given.mark-3",
      "/?only=carried_forward&answer=501",
      "/?only=mark-2&search=unit",
      "/?search=missing+unit+5.04+x+10%5E5",
    )
  )
  check_every_count(tab)
}

test "with her answers too, every count is the number of rows that choosing it gives" {
  set_time_limit(5m)
  tab = open_tab(each("/?only=q1.wrong_unit", "/?only=me"))
  for points in ["++++", "+++-"] {
    mark(tab, "80 N", points)
    explain(tab, "MP4", "Wrong unit", "N")
    tab.click("Keep")
  }

  check_every_count(tab)
}

fn check_every_count(tab: BrowserTab) {
  present_size = "{tab.count(css("tbody tr"))}"
  expect tab.texts(css(".facet[aria-pressed=true] .count"))
    == List.filled(tab.count(css(".facet[aria-pressed=true]")), present_size)

  var tried = 0
  for choice in all_facets(pack.questions) {
    target = ".facet[aria-pressed=false][aria-label^=\"{facet_name(choice)},\"]"
    if tab.count(css(target)) == 0 { continue }
    promised = tab.texts(css("{target} .count"))
    tab.click(css(target))
    expect promised == ["{listed(tab).words().list().size}"]
    tab.back()
    tried += 1
  }

  expect tried > 25 and tried == tab.count(css(".facet[aria-pressed=false]"))
}

test "neighbors are shown even when the filters hide them" {
  tab = open_tab("/?answer=401")
  expect tab.count(css(".filtered-out")) == 0
  tab.click(facet("2 marks"))
  expect tab.texts(css(".paper button")) == ["403", "402"]
  expect tab.count(css(".filtered-out")) == 2 and tab.count(css(".open .filtered-out")) == 0
  tab.click("Open answer 402")
  expect tab.count(css(".open .filtered-out")) == 1
  expect tab.texts(css(".chosen")) == ["2 marks"]
}

test "no facet changes an answer's neighbors, or what's highlighted" {
  set_time_limit(5m)
  tab = open_tab("/?answer=314")
  drawn = css(".sheets h3, .sheets button, .decides-below, .decides-above")
  unfiltered = tab.texts(drawn)
  expect unfiltered.has("306") and unfiltered.has("318")
  for choice in all_facets(pack.questions) {
    tab.visit("/?answer=314&only={token(choice)}")
    expect tab.texts(css(".chosen")) == [facet_name(choice)]
    expect tab.texts(drawn) == unfiltered
  }
}

test "a search or a typed answer doesn't change the neighbors, and the keys still reach them" {
  tab = open_tab("/?only=left_out")
  tab.type(typed_answer, "Q = 5 × 5 = 25 C")
  tab.click("Answer 314")
  tab.type("Search", each("314", "zebra"))
  expect tab.texts(css(".paper button")) == ["306", "318"]
  expect tab.count(css(".dot")) == 20
  tab.press_in("Open answer 306", "right")
  expect tab.texts(css(".open h3")) == ["Answer 318"]
}

test "the points on offer are the chosen question's, or else the open answer's" {
  tab = open_tab("/?answer=601")
  expect tab.texts(css(".points .count")) == ["9", "6", "8", "7", "8", "7"]
  tab.click(facet("Q4 Gas pressure"))
  expect tab.texts(css(".points .count")) == ["11", "7", "9", "9", "8", "10"]
}

test "a point's tick lists the answers that were given it, and its cross lists the rest" {
  tab = open_tab("/?only=q1.missing_unit")
  tab.click(css(".points .point:nth-of-type(3) .facet.given:has({tick})"))
  expect listed(tab) == "101 105 110"
  tab.click(css(".points .point:nth-of-type(3) .facet.withheld:has({cross})"))
  expect listed(tab) == "104 107"
}

test "an empty table says so, and offers a way out" {
  tab = open_tab("/?only=q5.mark-1")
  expect tab.is_visible("No sample answer matches all of these filters.")
  expect tab.count(css(".paper")) == 0
  tab.click("Show every answer")
  expect tab.count(css("tbody tr")) == 112 and tab.count(css(".paper")) == 3
}

test "a reload keeps her place, and clearing the filters keeps the open answer" {
  tab = open_tab("/")
  tab.click(facet("Contradiction"))
  tab.click("Answer 319")
  tab.reload()
  expect listed(tab) == "212 216 220 319 415"
  tab.click("Clear all")
  expect tab.count(css("tbody tr")) == 112 and tab.texts(css(".open h3")) == ["Answer 319"]
}
