// Helpers that fill in the form as an examiner would.
import test_tabs { BrowserTab }
import ../pack/pack

pub const typed_answer = "The answer you’re marking"
pub const words_field = "The candidate’s words"

// Puts the words above the table, in place of any that are there.
pub fn type_answer(tab: BrowserTab, words: Str) {
  tab.type(typed_answer, "")
  tab.paste(typed_answer, words)
}

// In `points`, "+" gives a point, "-" withholds it, and anything else leaves it as it is.
pub fn decide(tab: BrowserTab, points: Str) {
  for index, sign in points.bytes {
    if sign == '+' { tab.click("Give MP{index + 1}") }
    if sign == '-' { tab.click("Withhold MP{index + 1}") }
  }
}

// Opens the form, and adds the words to those that it takes from the typed answer.
pub fn mark(tab: BrowserTab, words: Str, points: Str, question: Int = 1) {
  tab.click("Mark this answer")
  tab.type("Question answered", "Q{question} {pack.question(question).title}")
  tab.paste(words_field, words)
  decide(tab, points)
}

pub fn explain(tab: BrowserTab, point: Str, slip: Str, reason: Str) {
  tab.type("{point} slip", slip)
  tab.type("{point} reason", reason)
}

// Marks the words with every point given, and keeps them.
pub fn keep(tab: BrowserTab, words: Str, question: Int = 1) {
  mark(tab, words, "+".repeat(pack.question(question).points.size), question: question)
  tab.click("Keep")
}
