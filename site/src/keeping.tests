// What Keep does to the form and to the typed answer. What it stores is tested in shelf.tests.
import test_tabs { css, open_tab, role }
import ./helpers/filling_in { decide, keep, mark, type_answer, typed_answer, words_field }
import ./helpers/reading_back { all_stored, hers, stored_besides_form }

with test_tabs

test "Keep says all that's amiss, and saves nothing until it's put right" {
  tab = open_tab("/?only=q1")
  mark(tab, "= ?", "+.+-")
  tab.paste("MP1 reason", "a".repeat(301))
  tab.click("Keep")
  expect tab.texts(role(:alert)) == [
    "Not kept. The words need a letter or a digit. MP1’s reason has more than 300 characters. "
      + "MP2 is undecided. MP4 needs a reason.",
  ]

  tab.paste(words_field, "a".repeat(998))
  tab.type("MP1 reason", "")
  tab.type("MP4 reason", "None.")
  decide(tab, ".+")
  tab.click("Keep")
  expect tab.texts(role(:alert)) == ["Not kept. The words have more than 1,000 characters."]
  expect tab.value(words_field).size == 1001 and stored_besides_form(tab) == ""
  expect not all_stored(tab).contains("= ?")
}

test "Keep clears the typed answer and opens the kept one, which outlasts a reload" {
  tab = open_tab("/?only=q1")
  tab.paste(typed_answer, "[1 80] <b>J</b> 504,000")
  keep(tab, "")
  expect tab.value(typed_answer) == "" and tab.address() == "/?answer=9001&only=q1"
  expect tab.count(css(".marking, #back-to-form")) == 0

  tab.reload()
  expect hers(tab) == "9001" and tab.texts(css(".open h3")) == ["Answer 9001 Mine"]
  expect tab.texts(css("#words-9001, .open .script")) == List.filled(2, "[1 80] <b>J</b> 504,000")
  expect tab.count(css(".open .script :is(b, sup, .phrase)")) == 0
}

test "Keep doesn't wipe the next script" {
  set_time_limit(2m)
  tab = open_tab("/?only=me")
  type_answer(tab, "504000 J")
  keep(tab, "")
  expect tab.value(typed_answer) == ""
  tab.paste(typed_answer, "next script")
  for button in ["Answer 9001", "Edit", "Keep"] { tab.click(button) }
  expect tab.value(typed_answer) == "next script"

  mark(tab, "", "++++")
  tab.type(typed_answer, "third script")
  for button in ["Back to the form", "Keep"] { tab.click(button) }
  expect tab.texts(css(".open :is(h3, .script)")) == ["Answer 9002 Mine", "next script"]
  expect tab.value(typed_answer) == "third script"
}

// What she does before pressing Keep. The scripts are all alike, as two candidates' may be.
type Move = types | opens_form | edits | rewords | reloads

test "Keep clears the typed answer just if the form came from it, and she hasn't typed since" {
  set_time_limit(5m)
  tab = open_tab("/?only=me")
  keep(tab, "6")
  moves: List<Move> = each(
    [:types, :opens_form, :rewords],
    [:types, :edits],
    [:opens_form, :types],
    [:types, :opens_form, :types],
    [:types, :opens_form, :types, :opens_form],
    [:types, :opens_form, :edits],
    [:types, :opens_form, :reloads, :rewords, :types],
  )

  for move in moves {
    match move {
      :types => for text in ["", "6"] { tab.type(typed_answer, text) }
      :opens_form => mark(tab, "", "++++")
      :edits => for button in ["Answer 9001", "Edit"] { tab.click(button) }
      :rewords => tab.type(words_field, "7")
      :reloads => tab.reload()
    }

    if tab.is_visible("Discard it") { tab.click("Discard it") }
  }

  tab.press_in("Help", "m")
  if tab.value(words_field) == "" { tab.type(words_field, "6") }
  tab.click("Keep")
  is_from_typed = moves.last_where(move => move != :rewords) == :opens_form
  expect tab.count(css(".marking")) == 0
  expect tab.value(typed_answer) == if is_from_typed { "" } else { "6" }
}

test "the typed answer outlasts Discard and a refusal, and goes once its form is kept" {
  set_time_limit(2m)
  tab = open_tab("/?only=q1")
  type_answer(tab, "504000 J")
  mark(tab, "", "++++")
  tab.click("Discard")
  expect tab.value(typed_answer) == "504000 J"
  for button in ["Mark this answer", "Keep"] { tab.click(button) }
  expect tab.has_text(role(:alert), "Not kept.") and tab.value(typed_answer) == "504000 J"

  decide(tab, "++++")
  tab.type(words_field, "504 kJ")
  for button in ["Answer 101", "Back to the form", "Keep"] { tab.click(button) }
  expect tab.texts(css("#words-9001")) == ["504 kJ"] and tab.value(typed_answer) == ""
}

test "a refusal and the warning beside it follow the form to another question" {
  set_time_limit(2m)
  tab = open_tab("/?only=q1")
  mark(tab, "630000 N", "++++")
  for (point, slip) in [("MP1", "Wrong value used"), ("MP3", "Arithmetic"), ("MP4", "Wrong unit")] {
    tab.type("{point} slip", slip)
  }

  expect tab.texts(css(".actions .warning")) == ["Out of step on MP1, MP3 and MP4."]
  tab.click("Keep")
  expect tab.texts(role(:alert))
    == ["Not kept. MP1 needs a reason. MP3 needs a reason. MP4 needs a reason."]

  tab.type("Question answered", "Q5 Roller coaster")
  undecided = List.filled_by(5, index => "MP{index + 1} is undecided.").join(" ")
  expect tab.texts(role(:alert)) == ["Not kept. {undecided}"]
  expect tab.count(css(".warning")) == 0 and tab.value(words_field) == "630000 N"
}
