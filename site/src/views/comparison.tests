import test_tabs { BrowserTab, css, open_tab, wait }

with test_tabs

test "the top row is shown until she opens another, and Back retraces her steps" {
  tab = open_tab("/")
  expect tab.texts(css(".open h3")) == ["Answer 101"]
  tab.click("Answer 401")
  expect tab.texts(css(".question h2")) == ["Q4 Gas pressure"]
  tab.click("Open answer 402")
  expect tab.texts(css(".open h3")) == ["Answer 402"]
  expect tab.texts(css("tbody [aria-current]")) == ["402"]
  tab.click("Answer 402")
  tab.back()
  expect tab.texts(css(".open h3")) == ["Answer 401"]
}

test "an answer has its words, and each point with its reason" {
  tab = open_tab("/?answer=601")
  expect tab.has_text(css(".question"), "A detector beside a radioactive source")
  expect tab.texts(css(".open .phrase")) == [
    "500 − 20 = 480, 80 − 20 = 60",
    "480 → 240 → 120 → 60 is 4 half-lives",
    "18 ÷ 4 = 4.5 hours",
  ]
  expect tab.texts(css(".open sup")) == ["✓1", "✗2", "✓3"]
  expect tab.texts(css(".open .point b")) == ["MP1 Background", "MP2 Halvings", "MP3 Half-life"]
  expect tab.texts(css(".open .verdict")) == ["given", "withheld", "given"]
  expect tab.texts(css(".open .reason")) == [
    "The background is taken from both readings.",
    "The readings are counted, and not the steps between them.",
    "4.5 hours follows from their four half-lives.",
  ]
  expect tab.texts(css(".open .slip")) == ["Wrong method", "Error carried forward"]
  expect tab.texts(css(".open .slip.costly")) == ["Wrong method"]
}

test "the deciding point is highlighted on both sides of each boundary" {
  tab = open_tab("/?answer=401")
  expect tab.texts(css(".eyebrow")).map(text => text.lower_ascii())
    == ["one mark less · senior team", "open answer", "one mark more · senior team"]
  expect tab.texts(css("li:has(.deciding) b")).map(text => Text(text.first_bytes(3)))
    == ["MP1", "MP1", "MP2", "MP2"]
  expect tab.texts(css(".paper .mark")) == ["1/3", "2/3", "3/3"]
  expect tab.texts(css(".paper h3"))
    == ["Loses MP1 Faster particles", "Answer 401", "Gains MP2 More frequent hits"]
  expect tab.texts(css(".phrase.decides-below"))
    == ["The particles move more", "The particles move faster"]
  expect tab.texts(css(".phrase.decides-above")) == [
    "there are more collisions with the walls",
    "there are more collisions per second with the walls",
  ]
  expect tab.texts(css(".decides-below .verdict")) == ["withheld", "given"]
  expect tab.texts(css(".decides-above b")) == ["MP2 More frequent hits", "MP2 More frequent hits"]
}

test "every answer's mark is its ticks, and its neighbors are one away in its question" {
  set_time_limit(5m)
  number = each(1..7)
  tab = open_tab("/?only=q{number}")
  ids = tab.texts(css("tbody .row-link"))
  marks = tab.texts(css("tbody .mark b"))
  expect ids.size >= 15

  for row, id in ids {
    tab.click("Answer {id}")
    given = tab.texts(css(".open .verdict")).count(verdict => verdict == "given")
    expect marks[row] == "{given}" and tab.texts(css(".open .mark b")) == ["{given}"]
    expect tab.texts(css(".open sup")).count(tick => tick.starts_with("✓")) == given
    expect tab.count(css("tr:has([aria-current]) .pip.given")) == given

    for (side, mark) in [("below", given - 1), ("above", given + 1)] {
      if not marks.has("{mark}") {
        expect tab.is_visible(css(".absent.side-{side}"))
        continue
      }

      place = ids.find(tab.texts(css(".side-{side} button"))[0]) else panic("another question's")
      expect marks[place] == "{mark}" and tab.count(css(".side-{side} li.given")) == mark
    }
  }
}

test "the page says when there's no neighbor, and why" {
  tab = open_tab("/?answer=102")
  expect tab.texts(css(".absent h3")) == ["No answer with one mark more"]
  expect tab.texts(css(".absent p")) == ["This answer has full marks, so there’s none to gain."]
  tab.click("Answer 505")
  expect tab.texts(css(".absent p")) == [
    "This answer scored nothing, so there’s no mark to lose.",
    "No sample answer to Q5 scored 1 out of 5.",
  ]
}

test "an address that names no answer shows the top row" {
  tab = open_tab("/?answer={each("999", "x", "")}")
  expect tab.texts(css(".open h3")) == ["Answer 101"]
}

// She has read down to the last point of answer 501, in a window that's too short for all of it.
fn scrolled_down(width: Int, height: Int, shows_scheme: Bool = false) -> BrowserTab {
  tab = open_tab("/?only=q5&answer=501")
  tab.resize(width, height)
  if shows_scheme { tab.press_in("Mark scheme", "enter") }
  wait(1s)
  tab.scroll_by(css(".open li:last-child"), 0.0, 1000.0)
  wait(1s)
  tab
}

test "an answer that she opens shows its words, though she had scrolled down the last one" {
  set_time_limit(2m)
  tab = scrolled_down(1024, 600)
  tab.press("j")
  wait(1s)
  table = tab.bounding_box(css("#answers"))
  expect tab.bounding_box(css(".open .script")).y > table.y + table.height
}

test "however the answer changes, its heading and words are in view, in either layout" {
  set_time_limit(3m)
  (width, height) = each((1024, 600), (640, 360))
  pane = ":has(> .comparison)"
  tab = scrolled_down(width, height, shows_scheme: each(false, true))
  for key in ["j", "k", "left", "right", "back"] {
    if key == "back" { tab.back() } else { tab.press(key) }
    wait(1s)
    for part in [".open .mark", ".open h3", ".open .script"] {
      is_in_view = tab.bounding_box(css(part)).overlaps(tab.bounding_box(css(pane)))
      expect (key, part, is_in_view) == (key, part, true)
    }

    tab.scroll_by(css(".open li:last-child"), 0.0, 1000.0)
    wait(1s)
  }
}
