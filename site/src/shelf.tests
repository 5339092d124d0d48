import test_tabs { css, open_tab, role }
import ./helpers/filling_in { decide, explain, keep, mark, type_answer, typed_answer, words_field }
import ./helpers/reading_back { all_stored, decided, hers, listed, stored_besides_form }

with test_tabs

test "Match, sorting and the keys treat her answer like any other" {
  tab = open_tab("/?only=q1.mark-4")
  keep(tab, "half a megajoule")
  tab.press("k")
  tab.press("j")
  expect tab.is_focused("Answer 9001")
  tab.press("left")
  expect tab.texts(css(".open .mark")) == ["3/4"]
  tab.click(css("th button", text: "Answer"))
  expect listed(tab) == "9001 116 112 108 105 102"
  tab.paste(typed_answer, "a megajoule")
  expect listed(tab).starts_with("9001 102") and tab.texts(css(".likeness"))[0] == "66%"
}

test "two tabs that mark at once get different numbers, and see each other's" {
  set_time_limit(2m)
  (first, second) = (open_tab("/?only=q1"), open_tab("/?only=q1"))
  mark(first, "one", "++++")
  mark(second, "two", "++++")
  second.click("Keep")
  expect hers(first) == "9001" and first.value(words_field) == "one"
  first.click("Keep")
  for tab in [first, second] {
    expect hers(tab) == "9001 9002" and tab.texts(css("tr:has(.mine) .words")) == ["two", "one"]
  }
}

test "a tab that hasn't heard of another's answer doesn't take its number" {
  tab = open_tab("/?only=q1")
  keep(tab, "one")
  tab.store(:local, key_of(9002), tab.stored(:local, key_of(9001)), is_heard: false)
  keep(tab, "two")
  expect tab.texts(css("tr:has(.mine) .words")) == ["one", "one", "two"]
}

test "with the storage full, it says so, adds no row and leaves the form to try again" {
  tab = open_tab("/?only=q1")
  tab.set_storage_full(true)
  keep(tab, "one")
  expect tab.has_text(role(:alert), "wasn’t saved") and hers(tab) == ""
  tab.set_storage_full(false)
  tab.click("Keep")
  expect hers(tab) == "9001" and tab.texts(css(".open .script")) == ["one"]
}

test "with no number left to give, it says that the answer wasn't saved, and leaves the form" {
  tab = open_tab("/?only=q1")
  tab.store(:local, last_number_key, "9223372036854775807")
  type_answer(tab, "504000 J")
  keep(tab, "")
  expect tab.has_text(role(:alert), "wasn’t saved") and tab.is_visible("Me, 0 answers")
  expect tab.value(words_field) == "504000 J" and decided(tab) == "++++"
}

test "the very last number can be given, and its answer edited" {
  tab = open_tab("/?only=me")
  tab.store(:local, last_number_key, "9223372036854775806")
  keep(tab, "one")
  for button in ["Edit", "Keep"] { tab.click(button) }
  keep(tab, "two")
  expect tab.has_text(role(:alert), "wasn’t saved") and hers(tab) == "9223372036854775807"
}

test "Senior team and Me divide the rows between them, and each replaces the other" {
  tab = open_tab("/?only=q1.mark-4")
  keep(tab, "one")
  tab.click("Me, 1 answer")
  expect listed(tab) == "9001" and tab.texts(css(".total")) == ["1 of 113 answers"]
  tab.click("Senior team, 5 answers")
  expect listed(tab) == "102 105 108 112 116"
}

test "a perfect neighbor of hers changes no sample's comparison, and no slip's totals" {
  tab = open_tab("/?only=q1.arithmetic&answer=104")
  theirs = css(".sheets, th:last-child")
  before = tab.texts(theirs)
  mark(tab, "Δθ = 100 − 20 = 80; E = 1.5 × 4200 × 80; E = 50 400", "+++-")
  explain(tab, "MP3", "Arithmetic", "Near.")
  explain(tab, "MP4", "Missing unit", "None.")
  tab.click("Keep")
  tab.click("Answer 104")
  expect listed(tab) == "104 118 119 9001"
  expect tab.texts(theirs) == before and tab.count(css(".dot")) == 20
}

test "an edit keeps its number, and changes nothing unless it's saved" {
  set_time_limit(2m)
  tab = open_tab("/?only=me")
  keep(tab, "secret")
  before = all_stored(tab)
  tab.click("Edit")
  tab.type(words_field, "other")
  tab.click("Discard")
  tab.click("Edit")
  expect tab.value(words_field) == "secret" and tab.value("MP1 reason") == ""

  tab.type(words_field, "other")
  tab.type("Question answered", "Q6 Half-life")
  decide(tab, "+++")
  tab.set_storage_full(true)
  tab.click("Keep")
  expect tab.has_text(role(:alert), "wasn’t saved") and stored_besides_form(tab) == before
  expect not all_stored(tab).contains("other")
  tab.set_storage_full(false)
  tab.click("Keep")
  expect tab.texts(css("tbody td"))[..3] == ["9001 Mine", "Q6 Half-life", "3/3"]
  expect hers(tab) == "9001" and not all_stored(tab).contains("secret")
}

test "deleting asks first, works in a full storage, leaves no words and frees no number" {
  set_time_limit(2m)
  button = each("Delete 9001", "Delete all")
  (tab, other) = (open_tab("/?only=me"), open_tab("/?only=me&answer=9001"))
  keep(tab, "secret")
  tab.click(button)
  tab.click("Cancel")
  expect hers(other) == "9001" and all_stored(tab).contains("secret")

  tab.set_storage_full(true)
  tab.click(button)
  tab.click("Delete")
  expect hers(tab) == "" and not (all_stored(tab) + other.screen()).contains("secret")
  tab.set_storage_full(false)
  tab.reload()
  keep(tab, "next")
  expect hers(tab) == "9002"
}

test "an answer that another tab deletes during an edit can be kept, but as a new one" {
  (tab, other) = (open_tab("/?only=me"), open_tab("/?only=me"))
  keep(tab, "one")
  tab.click("Edit")
  other.click("Delete 9001")
  other.click("Delete")
  expect tab.texts(css("#form-title")) == ["New answer, as 9001 was deleted Mine"]
  tab.click("Keep")
  expect hers(other) == "9002"
}

test "a damaged answer is reported, spoils no other, and goes with the rest" {
  tab = open_tab("/?only=me")
  tab.store(:local, key_of(9001), "secret")
  keep(tab, "one")
  expect hers(tab) == "9002" and tab.is_visible("1 kept answer can’t be read.")
  tab.click("Delete all")
  tab.click("Delete")
  expect all_stored(tab).contains("9002") and not all_stored(tab).contains("secret")
}
