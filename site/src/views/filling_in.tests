// Helpers that fill in the form as an examiner would.
import test_tabs { BrowserTab, TabStorageArea, css }
import ../pack/pack

pub const typed_answer = "The answer you’re marking"
pub const words_field = "The candidate’s words"

// In `points`, "+" gives a point, "-" withholds it, and anything else leaves it as it is.
pub fn decide(tab: BrowserTab, points: Str) {
  for index, sign in points.bytes {
    if sign == '+' { tab.click("Give MP{index + 1}") }
    if sign == '-' { tab.click("Withhold MP{index + 1}") }
  }
}

pub fn mark(tab: BrowserTab, words: Str, points: Str, question: Int = 1) {
  tab.click("Mark this answer")
  tab.type("Question answered", "Q{question} {pack.question(question).title}")
  tab.paste(words_field, words)
  decide(tab, points)
}

pub fn explain(tab: BrowserTab, point: Str, slip: Str, reason: Str) {
  tab.type("{point} slip", slip)
  tab.type("{point} reason", reason)
}

pub fn keep(tab: BrowserTab, words: Str) {
  mark(tab, words, "++++")
  tab.click("Keep")
}

// Types the words above the table, and keeps them with every point given.
pub fn keep_typed(tab: BrowserTab, words: Str, question: Int = 1) {
  tab.type(typed_answer, "")
  tab.paste(typed_answer, words)
  mark(tab, "", "+".repeat(pack.question(question).points.size), question: question)
  tab.click("Keep")
}

// The form's verdicts, written as `decide` takes them. It's empty if no form is in view.
pub fn decided(tab: BrowserTab) -> Text {
  List
    .filled_by(tab.count(css(".draft .point")), index => {
      is_given = tab.attribute("Give MP{index + 1}", "aria-pressed") == "true"
      is_withheld = tab.attribute("Withhold MP{index + 1}", "aria-pressed") == "true"
      if is_given { "+" } else if is_withheld { "-" } else { "." }
    })
    .join("")
}

// Every key and value in the browser's storage.
pub fn all_stored(tab: BrowserTab) -> Text { stored_but_for(tab, []) }

pub fn stored_besides_form(tab: BrowserTab) -> Text {
  stored_but_for(tab, ["borderline/form", "borderline/form-holder"])
}

fn stored_but_for(tab: BrowserTab, left_out: [Str]) -> Text {
  var stored = ""
  for area in TabStorageArea.all {
    for key in tab.stored_keys(area) {
      if left_out.has(key) and area is :session | :tab { continue }
      stored.add("{key} {tab.stored(area, key) else ""}\n")
    }
  }

  stored
}
