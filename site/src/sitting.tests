// A sitting of her own marking, from the first answer to deleting them all. Each stage is a
// function that goes on from the one before, so that a test can take it by mouse or by touch.
import test_tabs { BrowserTab, css, open_tab, role }
import ./helpers/devices { open_phone, touch }
import ./helpers/filling_in { explain, keep, mark, typed_answer, words_field }
import ./helpers/reading_back { all_stored, count_for, decided, facet, listed }

with test_tabs

const newtons = "100 - 20 = 80; 1.5 x 4200 x 80 = 504000 N"

fn is_refused_twice(tab: BrowserTab, press: fn(Str)) {
  tab.paste(typed_answer, newtons)
  for button in ["Mark this answer", "Give MP1", "Give MP2", "Give MP3", "Keep"] { press(button) }
  expect tab.texts(role(:alert)) == ["Not kept. MP4 is undecided."]

  press("Withhold MP4")
  tab.type("MP4 slip", "Wrong unit")
  expect tab.texts(css(".outcome > span"))
    == ["3/4", "104 is below (MP3 decides). 102 is above (MP4 decides)."]
  expect tab.count(css(".out-of-step")) == 0
  press("Keep")
  expect tab.texts(role(:alert)) == ["Not kept. MP4 needs a reason."]

  if tab.count(css(".cover")) > 0 { press("Back to the table") }
  press("Answer 115")
  expect tab.texts(css(".open h3")) == ["Answer 115"]
  press("Back to the form")
  expect decided(tab) == "+++-"
  expect tab.value(words_field) == newtons and tab.value("MP4 slip") == "wrong_unit"
  expect not all_stored(tab).contains("504000")
}

fn is_kept_out_of_step(tab: BrowserTab, press: fn(Str)) {
  press("Give MP4")
  tab.type("MP4 slip", "Missing unit")
  expect tab.count(css(".out-of-step")) == 0
  explain(tab, "MP4", "Wrong unit", "Only a scribble.")
  expect tab.texts(css(".out-of-step button")) == ["114", "115", "118"]

  press("Keep")
  expect tab.texts(css(".open :is(.mark, h3)")) == ["4/4", "Answer 9001 Mine"]
  expect tab.texts(css(".side-below button")) == ["101"]
  expect tab.texts(css(".absent h3")) == ["No answer with one mark more"]
  expect tab.texts(css(".open .reason"))[0] == "The rise of 80 °C is shown."
  expect tab.texts(css(".out-of-step button")) == ["114", "115", "118"]
}

fn is_counted_and_found(tab: BrowserTab) {
  tab.visit("/")
  expect tab.count(css("tbody tr")) == 113
  names = ["Q1 Heating water", "Wrong unit", "4 marks", "Senior team", "Me", "Out of step"]
  expect names.map(name => count_for(tab, name)) == ["21", "10", "19", "112", "1", "1"]

  tab.paste("Search", "scribble")
  expect listed(tab) == "9001"
  tab.type("Search", "5.04 x 10^5")
  expect listed(tab) == "101 102 104 105 108 109 115 116 9001"
  tab.visit("/?only=q1.wrong_unit")
  expect listed(tab) == "114 115 118 9001"
  expect tab.texts(css("th:last-child"))
    == ["Wrong unit: cost a point in 3, let through in 0 (senior team’s rows only)"]
}

fn is_nobodys_neighbor(tab: BrowserTab) {
  tab.visit("/")
  mark(tab, "mgh = 29400", "+----", question: 5)
  for number in 2..=5 { tab.paste("MP{number} reason", "Stops here.") }
  tab.click("Keep")
  expect tab.texts(css(".open :is(.mark, h3)")) == ["1/5", "Answer 9002 Mine"]
  expect tab.texts(css(".paper:not(.open) button")) == ["505", "518"]

  tab.click(facet("Q5 Roller coaster"))
  tab.click(facet("1 mark"))
  expect listed(tab) == "9002"
  tab.click("Open answer 505")
  expect tab.count(css(".absent")) == 2 and tab.count(css(".heap:nth-of-type(2) .dot")) == 0
}

fn disagrees_with_herself(tab: BrowserTab) {
  tab.visit("/")
  mark(tab, "1.5 x 4200 x 80 = 504000 J or W", "++++")
  explain(tab, "MP4", "Contradiction", "J comes first.")
  tab.click("Keep")
  expect tab.texts(css(".open h3")) == ["Answer 9003 Mine"] and tab.count(css(".out-of-step")) == 0

  mark(tab, "1.5 x 4200 x 80 = 504000 W or J", "+++-")
  explain(tab, "MP4", "Contradiction", "Two units.")
  tab.click("Keep")
  expect tab.texts(css(".open h3, .out-of-step button")) == ["Answer 9004 Mine", "9003 Mine"]
  expect tab.texts(css(".side-above button")) == ["102"]
  tab.click(css(".out-of-step button"))
  expect tab.texts(css(".open h3, .out-of-step button")) == ["Answer 9003 Mine", "9004 Mine"]
  tab.click(facet("Out of step"))
  expect listed(tab) == "9001 9003 9004"
}

fn edits_and_deletes(tab: BrowserTab) {
  tab.visit("/?answer=9003")
  for button in ["Edit", "Withhold MP4", "Keep"] { tab.click(button) }
  expect tab.texts(css(".open :is(.mark, h3)")) == ["3/4", "Answer 9003 Mine"]
  tab.click(facet("Out of step"))
  expect listed(tab) == "9001"

  tab.visit("/?answer=9004")
  tab.click("Delete 9004")
  tab.click("Delete")
  tab.visit("/?answer=9004")
  expect tab.texts(css(".open h3")) == ["Answer 101"]
}

fn uses_a_second_tab(first: BrowserTab, second: BrowserTab) {
  keep(second, "[1 80] <b>J</b>")
  expect second.texts(css(".open :is(h3, .script)")) == ["Answer 9005 Mine", "[1 80] <b>J</b>"]
  expect second.count(css(".open .script :is(b, sup)")) == 0
  expect first.texts(css("#words-9005")) == ["[1 80] <b>J</b>"]

  second.set_storage_full(true)
  keep(second, "one too many")
  expect second.has_text(role(:alert), "wasn’t saved") and second.count(css("tbody tr")) == 116
  expect second.value(words_field) == "one too many"
    and second.texts(css(".outcome .mark")) == ["4/4"]
}

fn deletes_them_all(tab: BrowserTab) {
  tab.set_storage_full(false)
  expect ["scribble", "J or W"].all(words => all_stored(tab).contains(words))
  for button in ["Discard", "Delete all", "Delete"] { tab.click(button) }
  expect tab.count(css("tbody tr")) == 112
  expect count_for(tab, "Me") == "0" and count_for(tab, "Out of step") == "0"
  expect not ["scribble", "J or W"].any(words => all_stored(tab).contains(words))
  keep(tab, "afresh")
  expect tab.texts(css(".open h3")) == ["Answer 9006 Mine"]
}

test "she marks, keeps, finds, edits and deletes her answers" {
  set_time_limit(5m)
  tab = open_tab("/")
  tab.click(facet("Q1 Heating water"))
  is_refused_twice(tab, target => tab.click(target))
  is_kept_out_of_step(tab, target => tab.click(target))
  is_counted_and_found(tab)
  is_nobodys_neighbor(tab)
  disagrees_with_herself(tab)
  edits_and_deletes(tab)
  second = open_tab("/")
  uses_a_second_tab(tab, second)
  deletes_them_all(second)
}

test "she marks and keeps an answer by touch, on a phone" {
  set_time_limit(5m)
  tab = open_phone("/", has_touch: true)
  for target in ["Filters", facet("Q1 Heating water"), "Show 20 answers"] { touch(tab, target) }
  is_refused_twice(tab, target => touch(tab, target))
  is_kept_out_of_step(tab, target => touch(tab, target))
}

// Presses Tab until the target has the focus, and then presses the keys.
fn tab_to(tab: BrowserTab, target: Str, keys: Str) {
  for _ in 0..40 {
    if tab.is_focused(target) { break }
    tab.press("tab")
  }

  expect tab.is_focused(target)
  for key in keys.words() { tab.press(key) }
}

test "she marks, keeps and deletes an answer with only the keyboard" {
  set_time_limit(5m)
  tab = open_tab("/?only=q6")
  tab.resize(each(390, 1400), 800)
  expect not tab.overflows_horizontally(css("html"))  // This moves the test to Chromium.
  for key in "t 6 escape m".words() { tab.press(key) }
  for button in ["Give MP1", "Give MP2", "Withhold MP3"] { tab_to(tab, button, "space") }
  tab_to(tab, "MP3 slip", "down")
  tab_to(tab, "MP3 reason", "n o")
  tab_to(tab, css(".side-above button"), "enter")
  expect tab.texts(css(".open .mark")) == ["3/3"]
  tab.press("m")
  tab_to(tab, "Keep", "enter")
  expect tab.texts(css(".open :is(.mark, .script, .slip, .withheld .reason)"))
    == ["2/3", "6", "Missing unit", "no"]
  tab_to(tab, "Delete 9001", "enter")
  tab_to(tab, "Delete", "enter")
  expect tab.count(css(".mine")) == 0
}
