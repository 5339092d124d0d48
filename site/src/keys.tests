import test_tabs { BrowserTab, css, open_tab, role, wait }
import ./helpers/filling_in { mark, typed_answer, words_field }
import ./helpers/reading_back { decided, listed }
import ./rules/line_breaks { unbroken }

with test_tabs

// Presses each key in turn, and returns the answer that's shown after each.
fn trail(tab: BrowserTab, keys: Str) -> Text {
  var ids = List<Text>()
  for key in keys.words() {
    tab.press(key)
    ids.push(tab.texts(css(".open h3")).join("").replace("Answer ", ""))
  }

  ids.join(" ")
}

test "the keys go through the rows in order, and stop at the ends" {
  tab = open_tab("/?only=q2.contradiction")
  expect trail(tab, "k j down j up") == "212 216 220 220 216"
  expect tab.is_focused("Answer 216")
  tab.click(css("th button", text: "Answer"))
  expect trail(tab, "j") == "212"
}

test "the arrows climb the marks, and stop where there's no neighbor" {
  expect trail(open_tab("/?answer=403"), "right right right left") == "401 402 402 401"
}

test "from an answer that the filters hide, the next row is the top one" {
  expect trail(open_tab("/?only=q2&answer=403"), "j") == "201"
}

test "with no rows the keys do nothing, until the filters are cleared" {
  expect trail(open_tab("/?only=q5.mark-1"), "j k left right c").trim() == "101"
}

test "a field keeps its own keys" {
  (key, field) = each(("/", "Search"), ("t", typed_answer))
  tab = open_tab("/?answer=403")
  tab.press(key)
  expect tab.is_focused(field) and tab.value(field) == ""
  expect trail(tab, "right") == "403"
}

test "in a narrow window with an answer open, T takes her to the typed answer" {
  set_time_limit(2m)
  tab = open_tab("/?only=q2.loose_wording")
  tab.resize(960, 900)
  tab.tap("Answer 204")  // A touch needs Chromium, where a dialog holds the focus.
  tab.press("t")
  words = "accelerates until drag equals weight"
  for char in words.chars {
    tab.press(if char == ' ' { "space" } else { "{char}" })
  }

  expect tab.value(typed_answer) == words and tab.count(css("tbody tr")) == 8
  expect listed(tab).starts_with("202 ") and tab.texts(css(".likeness"))[0] == "25%"
}

test "whatever is open, at any width, a field's key takes her there and loses nothing" {
  set_time_limit(5m)
  (key, field) = each(("t", typed_answer), ("/", "Search"))
  tab = open_tab("/?only=q6")
  tab.resize(each(390, 1400), 800)
  mark(tab, "6 hours", "+-", question: 6)

  // She starts from the form, and opens the table, an answer or the facets, in each order.
  for keys in ["", "escape", "j", "/ tab", "j / tab", "escape / tab j"] {
    for opener in keys.words() { tab.press(opener) }
    for typed in [key, "c"] { tab.press(typed) }
    expect (keys, tab.is_focused(field), tab.value(field)) == (keys, true, "c")
    for step in ["backspace", "tab", "m"] { tab.press(step) }
    expect tab.address().replace("search=&", "") == "/?answer=form&only=q6"  // It was emptied.
    expect decided(tab) == "+-." and tab.value(words_field) == "6 hours"
  }
}

test "the help opens and closes, and the page behind it stays as it is" {
  tab = open_tab("/")
  tab.press("?")
  expect tab.is_visible("How to read this page") and trail(tab, "j") == "101"
  tab.press("escape")
  expect not tab.is_visible("How to read this page")
  tab.click("Help")
  tab.click("Close")
  expect not tab.is_visible("How to read this page")
}

test "the table scrolls to the open answer, and back to the top when it's sorted" {
  tab = open_tab("/?answer=510")
  expect tab.bounding_box(css("#answer-510")).overlaps(tab.bounding_box(css("#answers")))
  tab.click(css("th button", text: "Mark"))
  expect tab.bounding_box(css("#answer-107")).overlaps(tab.bounding_box(css("#answers")))
}

test "the keys bring all of a tall row's words into view" {
  set_time_limit(2m)
  tab = open_tab("/?search=drag")
  tab.resize(1024, 680)
  for key in "j j j j j k k k k".words() {
    tab.press(key)
    wait(1s)
    (table, header) = (tab.bounding_box(css("#answers")), tab.bounding_box(css("th:first-child")))
    words = tab.bounding_box(css("tr:has([aria-current]) .words"))
    expect words.y >= header.y + header.height and words.y + words.height <= table.y + table.height
  }
}

test "Back restores a search that was removed with a key" {
  tab = open_tab("/?answer=103")
  tab.press("j")
  tab.type("Search", "drag")
  tab.press_in("Remove “drag”", "enter")
  tab.back()
  expect tab.value("Search") == "drag"
}

test "whatever key she presses after a search, Back undoes just that" {
  set_time_limit(3m)
  tab = open_tab("/?only=q2")
  tab.tap("Answer 201")  // A touch needs Chromium, where Escape empties a search field.
  for (target, key) in [
    ("Search", "escape"),
    ("Remove “drag”", "enter"),
    ("Remove Q2 Terminal velocity", "enter"),
    ("Clear all", "enter"),
    ("Help", "c"),
    ("Help", "j"),
    ("Help", "left"),
  ] {
    tab.type("Search", "drag")
    searched = tab.address()
    tab.press_in(target, key)
    expect tab.address() != searched
    tab.back()
    expect tab.address() == searched
    tab.back()
  }
}

// Presses Tab until it has been all round the page, and returns the tooltips that appeared.
fn tips_by_tab(tab: BrowserTab) -> List<Text> {
  var tips = List<Text>()
  tab.focus("Help")
  for _ in 0..tab.count(css(`:is(button, input, [tabindex]):not([tabindex="-1"])`)) {
    tab.press("tab")
    wait(1s)
    tips.extend(tab.texts(role(:tooltip)))
  }

  tips
}

test "the mark scheme can be read without a mouse" {
  set_time_limit(2m)
  expect tips_by_tab(open_tab("/?only=q4")).has("Mark scheme: They hit the walls more often")
}

// The help says what a slip's tooltip does, and a dot's answer can be opened from the table.
test "the Tab key brings up every tooltip, apart from those of the slips and the dots" {
  set_time_limit(3m)
  tab = open_tab("/?answer={each(505, 601)}")
  unseen = tips_by_tab(tab).map(tip => ":not([data-tip=\"{unbroken(tip)}\"])").join("")
  expect tab.texts(css("[data-tip]:not(.slip, .dot){unseen}")) == []
}
