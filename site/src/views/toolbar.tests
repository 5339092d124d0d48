import test_tabs { css, open_tab }
import ../helpers/filling_in { type_answer, typed_answer }
import ../helpers/reading_back { listed, match_of }
import ../pack/pack

with test_tabs

test "typing an answer brings up its closest precedent" {
  tab = open_tab("/?answer=101")
  tab.click(css("th button", text: "Mark"))
  tab.type(typed_answer, "Particles go faster so they hit the walls with more pressure")

  // Answer 413 has these 11 words, and also "often" and "and".
  expect listed(tab).starts_with("413 414 ")
  expect tab.texts(css(".likeness"))[0] == "84%"
  expect tab.texts(css(".open h3")) == ["Answer 413"]
  expect tab.count(css("tbody tr")) == 112
  expect not tab.address().contains("Particles")
}

test "it ranks just the rows that the filters leave" {
  tab = open_tab("/?only=q1.missing_unit")
  tab.type(typed_answer, "1.5 x 4200 x 100 = 630,000")
  expect listed(tab) == "110 101 104 107 105"
}

test "clearing it restores the order, and keeps an answer that she opened" {
  tab = open_tab("/?only=q1.missing_unit")
  tab.type(typed_answer, "630000")
  tab.click(css("th button", text: "Match"))
  tab.click("Answer 107")
  tab.type(typed_answer, each("", " = "))
  expect listed(tab) == "101 104 105 107 110" and tab.count(css(".likeness")) == 0
  expect tab.texts(css(".open h3")) == ["Answer 107"]
}

test "halvings that are typed without their arrows bring up the answers that have them" {
  tab = open_tab("/")
  tab.type(typed_answer, each("480 240 120 60", "480,240,120,60"))
  expect listed(tab).starts_with("603 601 602 614 ")
}

test "an answer in standard form is ranked as its value is" {
  tab = open_tab("/?only=q1")
  tab.type(typed_answer, "5.04 x 10^5 J")
  expect listed(tab).starts_with("102 115 117 ")
  expect tab.texts(css(".likeness"))[..3] == ["22%", "18%", "16%"]
  rows = tab.texts(css("tbody tr"))
  tab.type(typed_answer, "504000 J")
  expect tab.texts(css("tbody tr")) == rows
}

test "a power with the wrong sign isn't a full match" {
  (power, percent) = each(("-5", "100%"), ("5", "84%"))
  tab = open_tab("/?only=q3")
  tab.paste(typed_answer, "I = V/R = 6/1200 = 0.005 A; Q = I/t = 0.005/300 = 1.7 x 10^{power} C")
  expect listed(tab).starts_with("315 ") and tab.texts(css(".likeness"))[0] == percent
}

test "any sample is a full match for its own words and numbers, with only spaces between them" {
  set_time_limit(3m)
  number = pack.questions[each(0..pack.questions.size)].number
  tab = open_tab("/?only=q{number}")
  for answer in pack.answers.filter(answer => answer.question == number) {
    // The × of standard form is part of its number, so it stays.
    written =
      answer.words().replace(" × 10⁵", "×10⁵").replace(" × 10⁶", "×10⁶").replace(" × 10⁻", "×10⁻")
    words = written.words().list().filter(word => word is not "=" | "×" | "÷" | "−" | "+" | "→")
    type_answer(tab, words.join(" "))
    expect (answer.id, match_of(tab, answer.id)) == (answer.id, "100%")
  }
}

test "Escape doesn't wipe the answer that she has typed" {
  tab = open_tab("/?only=q4")
  tab.tap(typed_answer)  // A touch needs Chromium, whose search fields have keys of their own.
  tab.type(typed_answer, "They go faster")
  tab.press("escape")
  expect tab.value(typed_answer) == "They go faster" and not tab.is_focused(typed_answer)
}

test "only editing changes the typed answer, and no other key, step or change of layout does" {
  set_time_limit(3m)
  tab = open_tab("/?only=q4")
  tab.tap(typed_answer)
  tab.type(typed_answer, "They go faster")
  for key in "escape shift+escape enter tab up down left right home end".words() {
    tab.press_in(typed_answer, key)
    expect (key, tab.value(typed_answer)) == (key, "They go faster")
  }

  tab.focus("Help")
  for key in "j k left right ? escape c /".words() { tab.press(key) }
  tab.back()
  tab.resize(390, 800)
  tab.resize(1400, 900)
  expect tab.value(typed_answer) == "They go faster"
}

test "the typed answer isn't saved, so a reload loses it" {
  tab = open_tab("/?only=q4")
  tab.type(typed_answer, "faster")
  tab.reload()
  expect tab.value(typed_answer) == "" and tab.count(css(".likeness")) == 0
}
