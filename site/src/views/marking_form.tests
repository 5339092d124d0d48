import test_tabs { css, open_tab }
import ../helpers/filling_in { decide, explain, mark, typed_answer, words_field }
import ../helpers/reading_back { all_stored, decided, facet, stored_besides_form }

with test_tabs

const newtons = "100 - 20 = 80; 1.5 x 4200 x 80 = 504000 N"

test "once every point is decided, the form has its mark, neighbors and deciding points" {
  tab = open_tab("/?only=q1")
  tab.paste(typed_answer, newtons)
  tab.click("Mark this answer")
  expect tab.value(words_field) == newtons and decided(tab) == "...."
  decide(tab, "+++")
  expect tab.count(css(".marking .mark")) == 0
  decide(tab, "...-")
  tab.type("MP4 slip", "Wrong unit")
  expect tab.texts(css(".outcome > span"))
    == ["3/4", "104 is below (MP3 decides). 102 is above (MP4 decides)."]
  expect tab.texts(css(".paper button")) == ["104", "102"]
  expect tab.texts(css(".decides-below b")) == ["MP3 Value", "MP3 Value"]
  expect tab.texts(css(".decides-above b")) == ["MP4 Unit", "MP4 Unit"]
}

test "the form is for the question on show, and on a phone there may be none" {
  (address, width, points) =
    each(("/", 1400, 4), ("/?answer=505", 1400, 5), ("/?only=q6", 390, 3), ("/", 390, 0))
  tab = open_tab(address)
  tab.resize(width, 800)
  tab.click("Mark this answer")
  expect tab.count(css(".draft .point")) == points
}

test "another question clears the rulings, and keeps the words" {
  tab = open_tab("/?only=q1")
  mark(tab, "80 N", "+++-")
  explain(tab, "MP4", "Wrong unit", "Newtons.")
  tab.type("Question answered", "Q3 Charge flow")
  expect decided(tab) == "...." and tab.value("MP4 slip") == "" and tab.value("MP4 reason") == ""
  expect tab.value(words_field) == "80 N"
}

test "she can filter, search and open precedents, and the form is neither lost nor kept" {
  set_time_limit(2m)
  tab = open_tab("/?only=q1")
  mark(tab, newtons, "+++-")
  explain(tab, "MP4", "Wrong unit", "Newtons.")
  tab.click(facet("Wrong unit"))
  tab.type("Search", "kg")
  tab.click("Answer 115")
  expect tab.texts(css(".open h3")) == ["Answer 115"]
  tab.back()
  tab.click("Open answer 104")
  tab.resize(390, 800)
  tab.click("Back to the form")
  tab.click("Back to the table")
  tab.click("Back to the form")
  expect decided(tab) == "+++-" and tab.value(words_field) == newtons
  expect tab.value("MP4 slip") == "wrong_unit" and tab.value("MP4 reason") == "Newtons."
  expect stored_besides_form(tab) == "" and not (all_stored(tab) + tab.address()).contains("504000")
}

test "a discarded form is gone, even after Back" {
  tab = open_tab("/?only=q1")
  mark(tab, "80 N", "+")
  tab.click("Discard")
  expect tab.count(css(".marking, #back-to-form")) == 0
  tab.back()
  expect tab.texts(css(".open h3")) == ["Answer 101"]
  tab.click("Mark this answer")
  expect decided(tab) == "...." and tab.value(words_field) == ""
}

test "marking another answer asks before it replaces her work" {
  tab = open_tab("/?only=q1")
  mark(tab, "80 N", "+")
  tab.click("Mark this answer")
  expect decided(tab) == "+..."

  tab.paste(typed_answer, "90 W")
  tab.click("Mark this answer")
  tab.click("Cancel")
  tab.click("Back to the form")
  expect decided(tab) == "+..." and tab.value(words_field) == "80 N"
  tab.click("Mark this answer")
  tab.click("Discard it")
  expect decided(tab) == "...." and tab.value(words_field) == "90 W"
}

test "the form's fields keep their own keys" {
  tab = open_tab("/?only=q1")
  tab.press("m")
  for field in [words_field, "MP1 reason"] {
    tab.focus(field)
    for key in "j k c m t / ?".words() { tab.press(key) }
    expect tab.value(field) == "jkcmt/?" and tab.address() == "/?answer=form&only=q1"
  }
}
