import test_tabs { css, wait }
import ../helpers/devices { open_phone }
import ../helpers/filling_in { typed_answer }
import ../helpers/reading_back { facet, listed }

with test_tabs

test "on a phone she filters, opens an answer and comes back" {
  tab = open_phone("/")
  expect tab.count(css(".facet")) == 0 and tab.count(css(".paper")) == 0
  tab.click("Filters")
  tab.click(facet("Contradiction"))
  tab.click("Show 5 answers")
  tab.click("Answer 220")
  tab.press("right")
  expect tab.texts(css(".open h3")) == ["Answer 219"]
  tab.click("Back to the table")
  expect tab.count(css("dialog")) == 0 and listed(tab) == "212 216 220 319 415"
}

test "on a phone a tap shows the mark scheme, which stays shown for another question" {
  set_time_limit(2m)
  tab = open_phone("/")
  tab.tap("Answer 104")
  wait(1s)
  tab.tap("Mark scheme")
  expect tab.count(css(".scheme dd")) == 4
  expect tab.texts(css(".scheme dd")).last() == "J, or a multiple that suits their value"
  tab.tap("Back to the table")
  tab.tap("Answer 302")
  expect tab.texts(css(".scheme dd")).last() == "C, or a unit of charge that suits their value"
}

test "the search key brings up the facets" {
  tab = open_phone(each("/", "/?answer=101"))
  tab.press("/")
  expect tab.is_focused("Search")
}

test "the open answer stays when the window grows" {
  tab = open_phone("/?answer=220")
  tab.resize(1400, 900)
  expect tab.count(css("dialog")) == 0 and tab.texts(css(".open h3")) == ["Answer 220"]
}

test "the page fits, and the table keeps its place while an answer is open" {
  tab = open_phone("/?only=q5")
  expect not tab.overflows_horizontally(css("html"))
  tab.click("Answer 518")
  wait(1s)
  paper = tab.bounding_box(css("#open-answer"))
  expect paper.x >= 0.0 and paper.x + paper.width <= 390.0
  tab.click("Back to the table")
  expect tab.bounding_box(css("#answer-518")).overlaps(tab.bounding_box(css("#answers")))
}

test "the down arrow in the sort menu doesn't open an answer" {
  tab = open_phone("/?only=q6")
  tab.press_in("Sort by", "down")
  expect tab.address() == "/?only=q6"
}

test "no field's keys open an answer or the help, or drop a facet" {
  set_time_limit(2m)
  field = each("Sort by", typed_answer, "Search")
  tab = open_phone("/?only=q6")
  expect tab.count(css("input, select, textarea")) == 2
  if field == "Search" { tab.click("Filters") }
  covers = tab.count(css("dialog"))
  for key in keys.commands.map(command => Text(command.keys)) + ["up", "down"] {
    tab.press_in(field, key)
    expect (key, tab.count(css("dialog"))) == (key, covers)
    expect tab.is_focused(field) and tab.address().contains("only=q6")
  }
}

// Presses Tab all round the comparison, and returns the sheets that came fully into view.
fn sheets_by_tab(id: Int) -> List<Text> {
  tab = open_phone("/?answer={id}&search={id}")
  var seen = Set<Text>()
  for _ in 0..12 {
    tab.press("tab")
    wait(1s)
    for label in ["One mark less", "Open answer", "One mark more"] {
      sheet = tab.bounding_box(css("article[aria-label=\"{label}\"]"))
      if sheet.x >= 0.0 and sheet.x + sheet.width <= 390.0 { seen.add(label) }
    }
  }

  seen.keys().sorted()
}

test "in a narrow window, the keyboard can reach the words that say there's no neighbor" {
  set_time_limit(2m)
  expect sheets_by_tab(504).has("One mark less")
}

test "the Tab key brings all three sheets into view, whichever neighbors there are" {
  set_time_limit(3m)

  // These have both neighbors, just the lower, just the higher, and neither.
  expect sheets_by_tab(each(501, 502, 504, 505))
    == ["One mark less", "One mark more", "Open answer"]
}
