// An edit of an answer that another tab keeps again in the meantime.
import test_tabs { BrowserTab, css, open_tab, role }
import ./helpers/filling_in { decide, explain, keep, mark, words_field }
import ./helpers/reading_back { all_stored, decided, hers }

with test_tabs

const joules = "1.5 x 4200 x 80 = 504000 J"
const hours = "18/3 = 6 hours"

// Returns two tabs, each of which is editing 9001.
fn edit_in_two_tabs() -> (BrowserTab, BrowserTab) {
  first = open_tab("/?only=me")
  keep(first, joules)
  first.click("Edit")
  second = open_tab("/?only=me")
  second.click("Edit")
  (first, second)
}

fn says_changed(tab: BrowserTab) -> Bool { tab.has_text(css(".marking"), "9001 has changed") }

fn is_asking(tab: BrowserTab) -> Bool { tab.is_visible("Replace the newer version of 9001?") }

// The question, the mark and the words in the table's one row.
fn row(tab: BrowserTab) -> List<Text> { tab.texts(css("tbody :is(.topic b, .mark, .words)")) }

test "Keep asks before it undoes a ruling that another tab has kept" {
  set_time_limit(2m)
  (first, second) = edit_in_two_tabs()
  expect not says_changed(first)
  decide(second, "...-")
  second.type("MP4 reason", "Unit crossed out.")
  second.click("Keep")
  expect says_changed(first) and decided(first) == "++++"

  first.click("Keep")
  expect is_asking(first)
  first.click("Cancel")
  expect row(second) == ["Q1", "3/4", joules]
  expect says_changed(first) and decided(first) == "++++" and first.value(words_field) == joules
  for button in ["Keep", "Replace it"] { first.click(button) }
  expect row(second) == ["Q1", "4/4", joules] and first.is_focused(css("#open-heading"))

  first.click("Edit")
  first.reload()
  expect first.value(words_field) == joules and not says_changed(first)
  first.click("Keep")
  expect not is_asking(first) and first.texts(css(".open h3")) == ["Answer 9001 Mine"]
}

test "a reload doesn't put an edit's rulings on the words that another tab has kept" {
  set_time_limit(2m)
  (first, second) = edit_in_two_tabs()
  second.type("Question answered", "Q6 Half-life")
  second.type(words_field, hours)
  decide(second, "+++")
  second.click("Keep")
  first.reload()
  expect first.value(words_field) == "" and says_changed(first)
  expect first.value("Question answered") == "1" and decided(first) == "++++"
  first.click("Keep")
  expect first.texts(role(:alert)) == ["Not kept. The words need a letter or a digit."]
  expect not is_asking(first) and row(second) == ["Q6", "3/3", hours]
}

test "Edit offers the newer version in place of a form that's stale" {
  set_time_limit(2m)
  (first, second) = edit_in_two_tabs()
  first.type("MP1 reason", "first")
  keep_again(second, :reason, "second")
  for button in ["Answer 9001", "Edit", "Discard it"] { first.click(button) }
  expect first.value("MP1 reason") == "second" and not says_changed(first)
}

test "an answer hasn't changed just because another has put it out of step" {
  set_time_limit(2m)
  (first, second) = (open_tab("/?only=me"), open_tab("/?only=me"))
  mark(first, "504000 J or W", "++++")
  explain(first, "MP4", "Contradiction", "J is first.")
  for button in ["Keep", "Edit"] { first.click(button) }
  mark(second, "504000 W or J", "+++-")
  explain(second, "MP4", "Contradiction", "Two units.")
  second.click("Keep")

  // The first edit began while it was in step, and the second begins while it isn't.
  for _ in 0..2 {
    expect first.texts(css(".actions .warning")) == ["Out of step on MP4."]
    first.click("Keep")
    expect not is_asking(first) and first.texts(css(".open h3")) == ["Answer 9001 Mine"]
    first.click("Edit")
  }
}

test "an answer that's deleted while she's asked about it is kept as a new one" {
  set_time_limit(2m)
  (first, second) = edit_in_two_tabs()
  for tab in [second, first] { tab.click("Keep") }
  expect is_asking(first)
  for button in ["Delete 9001", "Delete"] { second.click(button) }
  first.click("Replace it")
  expect not is_asking(first) and hers(first) == "9002" and row(first) == ["Q1", "4/4", joules]
}

const key = "borderline/answer/9001"

// What the other tab changes. Even a Keep that changes nothing makes a newer version.
type Change = reason | words | nothing

fn keep_again(tab: BrowserTab, change: Change, text: Str) {
  if tab.count(css(".draft")) == 0 { tab.click("Edit") }
  if change == :reason { tab.type("MP1 reason", text) }
  if change == :words { tab.type(words_field, text) }
  tab.click("Keep")
}

// What happens to her form between Edit and Keep.
type Event = other_keeps | reload | put_aside | changes_question

test "whatever was kept since Edit, and whenever, it stays until she says yes to replacing it" {
  set_time_limit(5m)
  change = each(Change.all)
  events: List<Event> = each(
    [:reload, :other_keeps, :put_aside],
    [:other_keeps, :reload, :reload],
    [:other_keeps, :changes_question],
  )

  (first, second) = edit_in_two_tabs()
  for event in events {
    match event {
      :other_keeps => keep_again(second, change, "second")
      :reload => first.reload()
      :put_aside => for button in ["Answer 9001", "Back to the form"] { first.click(button) }
      :changes_question => first.type("Question answered", "Q3 Charge flow")
    }
  }

  expect first.value(words_field) == if events[1] == :reload { "" } else { joules }
  first.type(words_field, "hers")
  decide(first, "++++")
  var newest = first.stored(:local, key)
  first.click("Keep")
  expect first.stored(:local, key) == newest and says_changed(first)

  // Her yes is only for the version that she was asked about.
  keep_again(second, change, "third")
  newest = first.stored(:local, key)
  first.click("Replace it")
  expect first.stored(:local, key) == newest and not all_stored(first).contains("hers")
  first.click("Replace it")
  expect row(second)[1..] == ["4/4", "hers"]
}

// This is how an answer was stored before each Keep had a version.
fn stored_of_old(words: Str) -> Text {
  rulings = List.filled(3, `{"is_given":true,"reason":"Fine."}`).join(",")
  `{"question":6,"words":"WORDS","rulings":[RULINGS]}`
    .replace("WORDS", words)
    .replace("RULINGS", rulings)
}

test "Keep goes by what's stored, even if this tab hasn't heard of it, or an old page wrote it" {
  set_time_limit(2m)
  tab = open_tab("/?only=me")
  tab.store(:local, key, stored_of_old("one"))
  tab.click("Edit")
  tab.reload()
  expect tab.value(words_field) == "one" and not says_changed(tab)
  tab.store(:local, key, stored_of_old("two"), is_heard: each(false, true))
  tab.click("Keep")
  expect tab.stored(:local, key) == stored_of_old("two") and is_asking(tab) and says_changed(tab)
}

test "an answer with no version can be edited across a reload, and its number isn't used again" {
  set_time_limit(2m)
  tab = open_tab("/?only=me")
  tab.store(:local, "borderline/answer/9007", stored_of_old(hours))
  for button in ["Edit", "Withhold MP3"] { tab.click(button) }
  tab.reload()
  expect tab.value(words_field) == hours and not tab.has_text(css(".marking"), "has changed")
  tab.click("Keep")
  expect tab.texts(css(".open :is(.mark, h3)")) == ["2/3", "Answer 9007 Mine"]
  keep(tab, joules)
  expect hers(tab) == "9007 9008"
}
