// What a reload does to the form.
import test_tabs { BrowserTab, css, open_tab }
import ./views/filling_in {
  all_stored, decide, decided, explain, keep, mark, typed_answer, words_field,
}

with test_tabs

fn has_form(tab: BrowserTab) -> Bool { tab.count(css(".marking, #back-to-form")) > 0 }

fn notice(tab: BrowserTab) -> Text { tab.texts(css(".brought-back")).join("") }

test "a reload brings back all but the candidate's words, which were never stored, and says so" {
  tab = open_tab("/?only=q1")
  tab.paste(typed_answer, "secret")
  tab.click("Mark this answer")
  tab.paste(words_field, " hidden")
  decide(tab, "+.-")
  explain(tab, "MP2", "Rounding", "Hm")
  expect notice(tab) == "" and not ["secret", "hidden"].any(word => all_stored(tab).contains(word))

  tab.reload()
  expect decided(tab) == "+.-." and tab.value("MP2 slip") == "rounding"
  expect tab.value("MP2 reason") == "Hm" and tab.value(words_field) + tab.value(typed_answer) == ""
  expect notice(tab)
    == "This form was brought back, without the candidate’s words. Only Keep saves those."
}

test "an edit comes back with the words that were kept, and not those that she was typing" {
  tab = open_tab("/?only=me")
  keep(tab, "one")
  tab.click("Edit")
  tab.type(words_field, "secret")
  expect not all_stored(tab).contains("secret")
  tab.reload()
  expect tab.texts(css("#form-title")) == ["Editing 9001 Mine"] and tab.value(words_field) == "one"
  expect notice(tab)
    == "This form was brought back, with the candidate’s words as they were last kept."
}

test "after Keep or Discard nothing comes back, even with the storage full by then" {
  button = each("Keep", "Discard")
  tab = open_tab("/?only=me")
  mark(tab, "", "++++")
  tab.reload()
  tab.paste(words_field, "one")
  expect has_form(tab)
  tab.set_storage_full(button == "Discard")
  tab.click(button)
  tab.visit("/?only=me&answer=form")
  expect not has_form(tab)
}

test "a ruling that the browser wouldn't hold doesn't come back as the one before it" {
  has_room_again = each(false, true)
  tab = open_tab("/?only=q1")
  mark(tab, "", "+")
  tab.set_storage_full(true)
  decide(tab, "-")
  expect decided(tab) == "-..."
  if has_room_again {
    tab.set_storage_full(false)
    decide(tab, ".+")
  }

  tab.reload()
  expect decided(tab) == if has_room_again { "-+.." } else { "" }
}
