// What a reload does to the form. test/tabs.mjs tries a copied tab, and a page that Back wakes.
import test_tabs { BrowserTab, css, open_blank_tab, open_tab }
import ./helpers/devices { open_phone, touch }
import ./helpers/filling_in { decide, explain, keep, mark, typed_answer, words_field }
import ./helpers/reading_back { all_stored, count_for, decided, facet, stored_besides_form }

with test_tabs

fn has_form(tab: BrowserTab) -> Bool { tab.count(css(".marking, #back-to-form")) > 0 }

fn notice(tab: BrowserTab) -> Text { tab.texts(css(".brought-back")).join("") }

test "a reload brings back all but the candidate's words, which were never stored, and says so" {
  tab = open_tab("/?only=q1")
  tab.paste(typed_answer, "secret")
  tab.click("Mark this answer")
  tab.paste(words_field, " hidden")
  decide(tab, "+.-")
  explain(tab, "MP2", "Rounding", "Hm")
  expect notice(tab) == "" and not ["secret", "hidden"].any(word => all_stored(tab).contains(word))

  tab.reload()
  expect decided(tab) == "+.-." and tab.value("MP2 slip") == "rounding"
  expect tab.value("MP2 reason") == "Hm" and tab.value(words_field) + tab.value(typed_answer) == ""
  expect notice(tab)
    == "This form was brought back, without the candidate’s words. Only Keep saves those."
}

test "an edit comes back with the words that were kept, and not those that she was typing" {
  tab = open_tab("/?only=me")
  keep(tab, "one")
  tab.click("Edit")
  tab.type(words_field, "secret")
  expect not all_stored(tab).contains("secret")
  tab.reload()
  expect tab.texts(css("#form-title")) == ["Editing 9001 Mine"] and tab.value(words_field) == "one"
  expect notice(tab)
    == "This form was brought back, with the candidate’s words as they were last kept."
}

test "after Keep or Discard nothing comes back, even with the storage full by then" {
  button = each("Keep", "Discard")
  tab = open_tab("/?only=me")
  mark(tab, "", "++++")
  tab.reload()
  tab.paste(words_field, "one")
  expect has_form(tab)
  tab.set_storage_full(button == "Discard")
  tab.click(button)
  tab.visit("/?only=me&answer=form")
  expect not has_form(tab)
}

test "a ruling that the browser wouldn't hold doesn't come back as the one before it" {
  has_room_again = each(false, true)
  tab = open_tab("/?only=q1")
  mark(tab, "", "+")
  tab.set_storage_full(true)
  decide(tab, "-")
  expect decided(tab) == "-..."
  if has_room_again {
    tab.set_storage_full(false)
    decide(tab, ".+")
  }

  tab.reload()
  expect decided(tab) == if has_room_again { "-+.." } else { "" }
}

test "the page asks before replacing a form that was brought back, just if she had worked on it" {
  work = each("none", "undone", "ruling", "question", "words")
  tab = open_tab("/?only=q1")
  tab.click("Mark this answer")
  if work == "ruling" { decide(tab, "+") }
  if work == "question" { tab.type("Question answered", "Q6 Half-life") }
  if work is "words" | "undone" { tab.type(words_field, "one") }
  if work == "undone" { tab.type(words_field, "") }
  tab.reload()
  tab.reload()
  tab.paste(typed_answer, "two")
  tab.click("Mark this answer")
  if work is not "none" | "undone" { tab.click("Discard it") }
  expect tab.value(words_field) == "two" and decided(tab) == "...." and notice(tab) == ""
  tab.reload()
  expect decided(tab) == "...."
}

test "an edit of an answer that another tab has deleted comes back as a new one, with no words" {
  (tab, other) = (open_tab("/?only=me"), open_tab("/?only=me"))
  keep(tab, "secret")
  tab.click("Edit")
  other.click("Delete 9001")
  other.click("Delete")
  expect not all_stored(tab).contains("secret")
  tab.reload()
  expect tab.texts(css("#form-title")) == ["New answer, as 9001 was deleted Mine"]
  expect decided(tab) == "++++" and tab.value(words_field) == ""
}

test "if the form can't be read back, the page opens as usual, and she can start another" {
  tab = open_tab("/?only=q1")
  mark(tab, "", "+")
  held = tab.stored(:session, "borderline/form") else panic("no form is held")
  damaged = each(held[1..], held.replace(`"question":1`, `"question":6`))
  tab.store(:session, "borderline/form", damaged)
  tab.reload()
  expect not has_form(tab) and tab.texts(css(".open h3")) == ["Answer 101"]
  mark(tab, "", "-")
  tab.reload()
  expect decided(tab) == "-..."
}

// These are the stages of one sitting with reloads in it, and each goes on from the one before.

fn comes_back_in_view(tab: BrowserTab, press: fn(Str)) {
  for button in ["Mark this answer", "Give MP1", "Give MP2", "Withhold MP3"] { press(button) }
  explain(tab, "MP3", "Arithmetic", "A zero is dropped.")
  tab.reload()
  expect tab.value("Question answered") == "1" and decided(tab) == "++-."
  expect tab.value("MP3 slip") == "arithmetic" and tab.value("MP3 reason") == "A zero is dropped."
  expect notice(tab).contains("was brought back") and tab.count(css(".marking .mark")) == 0
  expect stored_besides_form(tab) == ""
}

fn comes_back_put_aside(tab: BrowserTab) {
  decide(tab, "...+")
  explain(tab, "MP4", "Wrong unit", "Only a scribble.")
  tab.click("Answer 115")
  tab.reload()
  expect tab.texts(css(".open h3")) == ["Answer 115"]
  tab.reload()
  tab.click("Back to the form")
  expect tab.texts(css(".outcome > span"))
    == ["3/4", "104 is below (MP4 decides). 102 is above (MP3 decides)."]
  expect tab.texts(css(".draft [aria-label^=MP4] .out-of-step button")) == ["114", "115", "118"]
}

const newtons = "1.5 x 4200 x 80 = 50400 N"

fn is_gone_once_kept(tab: BrowserTab) {
  tab.paste(words_field, newtons)
  tab.click("Keep")
  tab.reload()
  expect tab.texts(css(".open :is(.mark, h3)")) == ["3/4", "Answer 9001 Mine"]
  expect count_for(tab, "Q1 Heating water") == "21" and not has_form(tab)
}

fn comes_back_as_an_edit(tab: BrowserTab) {
  for button in ["Edit", "Withhold MP4"] { tab.click(button) }
  tab.reload()
  expect tab.texts(css("#form-title, .outcome .mark")) == ["Editing 9001 Mine", "2/4"]
  expect tab.texts(css(".paper button")) == ["114", "115"]
  expect tab.texts(css("tr:has(.mine) .mark")) == ["3/4"] and count_for(tab, "Out of step") == "1"
  tab.click("Keep")
  expect tab.texts(css(".open :is(.mark, h3, .script)")) == ["2/4", "Answer 9001 Mine", newtons]
  expect count_for(tab, "Out of step") == "0" and count_for(tab, "Me") == "1"
}

// Returns the second tab.
fn stays_in_its_tab(first: BrowserTab) -> BrowserTab {
  for button in ["Mark this answer", "Give MP1"] { first.click(button) }
  first.type("Question answered", "Q6 Half-life")
  first.click("Give MP2")
  second = open_tab(first.address())
  expect not has_form(second)
  mark(second, "", "....+", question: 5)
  for tab in [first, second] { tab.reload() }
  expect first.value("Question answered") == "6" and decided(first) == ".+."
  expect second.value("Question answered") == "5" and decided(second) == "....+"
  second
}

fn is_gone_once_discarded(first: BrowserTab, second: BrowserTab) {
  for button in ["Answer 9001", "Edit"] { first.click(button) }
  expect first.is_visible("Discard the answer that you were marking?")
  for button in ["Cancel", "Back to the form"] { first.click(button) }
  expect decided(first) == ".+."
  first.click("Discard")
  for tab in [first, second] { tab.reload() }
  expect not has_form(first) and decided(second) == "....+"
}

test "she reloads at each stage of marking and editing, and then in two tabs" {
  set_time_limit(5m)
  tab = open_tab("/")
  tab.click(facet("Q1 Heating water"))
  comes_back_in_view(tab, target => tab.click(target))
  expect count_for(tab, "Q1 Heating water") == "20" and count_for(tab, "Me") == "0"
  comes_back_put_aside(tab)
  is_gone_once_kept(tab)
  comes_back_as_an_edit(tab)
  is_gone_once_discarded(tab, stays_in_its_tab(tab))
}

test "a form that she began by touch comes back on a phone, in view or put aside" {
  set_time_limit(5m)
  tab = open_phone("/", has_touch: true)
  for target in ["Filters", facet("Q1 Heating water"), "Show 20 answers"] { touch(tab, target) }
  comes_back_in_view(tab, target => touch(tab, target))
  for target in ["Back to the table", "Filters"] { touch(tab, target) }
  expect count_for(tab, "Q1 Heating water") == "20" and count_for(tab, "Me") == "0"

  for target in ["Show 20 answers", "Answer 115"] { touch(tab, target) }
  tab.reload()
  expect tab.texts(css(".open h3")) == ["Answer 115"]
  touch(tab, "Back to the form")
  expect decided(tab) == "++-."
}

test "with the storage full she can still mark, and a reload brings back no form" {
  set_time_limit(2m)
  tab = open_blank_tab()
  tab.set_storage_full(true)
  tab.visit("/")
  tab.click("Mark this answer")
  decide(tab, "++++")
  expect tab.texts(css(".outcome .mark")) == ["4/4"]
  tab.reload()
  expect tab.count(css("tbody tr")) == 112 and not has_form(tab)
}
