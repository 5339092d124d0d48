// An edit of an answer that another tab keeps again in the meantime.
import test_tabs { BrowserTab, css, open_tab, role }
import ./views/filling_in { decide, decided, keep_typed, words_field }

with test_tabs

const joules = "1.5 x 4200 x 80 = 504000 J"
const hours = "18/3 = 6 hours"

// Returns two tabs, each of which is editing 9001.
fn edit_in_two_tabs() -> (BrowserTab, BrowserTab) {
  first = open_tab("/?only=me")
  keep_typed(first, joules)
  first.click("Edit")
  second = open_tab("/?only=me")
  second.click("Edit")
  (first, second)
}

fn says_changed(tab: BrowserTab) -> Bool { tab.has_text(css(".marking"), "9001 has changed") }

fn is_asking(tab: BrowserTab) -> Bool { tab.is_visible("Replace the newer version of 9001?") }

// The question, the mark and the words in 9001's row.
fn row(tab: BrowserTab) -> List<Text> { tab.texts(css("tbody :is(.topic b, .mark, .words)")) }

test "Keep asks before it undoes a ruling that another tab has kept" {
  set_time_limit(2m)
  (first, second) = edit_in_two_tabs()
  expect not says_changed(first)
  decide(second, "...-")
  second.type("MP4 reason", "Unit crossed out.")
  second.click("Keep")
  expect says_changed(first) and decided(first) == "++++"

  first.click("Keep")
  expect is_asking(first)
  first.click("Cancel")
  expect row(second) == ["Q1", "3/4", joules]
  expect says_changed(first) and decided(first) == "++++" and first.value(words_field) == joules
  for button in ["Keep", "Replace it"] { first.click(button) }
  expect row(second) == ["Q1", "4/4", joules]

  first.click("Edit")
  first.reload()
  expect first.value(words_field) == joules and not says_changed(first)
  first.click("Keep")
  expect not is_asking(first) and first.texts(css(".open h3")) == ["Answer 9001 Mine"]
}

test "a reload doesn't put an edit's rulings on the words that another tab has kept" {
  set_time_limit(2m)
  (first, second) = edit_in_two_tabs()
  second.type("Question answered", "Q6 Half-life")
  second.type(words_field, hours)
  decide(second, "+++")
  second.click("Keep")
  first.reload()
  expect first.value(words_field) == "" and says_changed(first)
  expect first.value("Question answered") == "1" and decided(first) == "++++"
  first.click("Keep")
  expect first.texts(role(:alert)) == ["Not kept. The words need a letter or a digit."]
  expect not is_asking(first) and row(second) == ["Q6", "3/3", hours]
}
