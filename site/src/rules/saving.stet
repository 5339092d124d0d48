// How the examiner's own answers are numbered, and how they and her form are written in storage.
// What's stored may be damaged in any way, and that mustn't make the page panic.
must only panic explicitly

import json { Json }
import ./draft { Decision, Draft }
import ./marking { Answer, Question, Ruling, own_answer, unnumbered }
import ./versions { find_version }

// The number is in the key that it's stored under.
data SavedAnswer { question: Int, words: Text, rulings: List<Ruling>, version: Text = "" }
SavedAnswer is Json { is_saved = true }

pub fn write_answer(answer: Answer) -> Text {
  json.encode(SavedAnswer {
    question: answer.question,
    words: answer.words(),
    rulings: answer.rulings,
    version: answer.version,
  })
}

// Storage can be edited by hand, and can outlive a question's mark scheme.
pub fn read_answer(id: Int, text: Str, questions: [Question]) -> Answer? {
  // Whatever is stored, it can't pass for a sample, or have a ruling too few or too many.
  claim if result is some(answer) { answer.id == id and id >= 9001 and answer.fits(questions) }

  if id <= unnumbered { return none }
  saved = try json.try_decode<SavedAnswer>(text)
  answer = Answer {
    ..own_answer(id, saved.question, saved.words, saved.rulings),
    version: saved.version,
  }

  if answer.fits(questions) { answer } else { none }
}

pub fn number_after(used: [Int]) -> Int? {
  claim (result is none) == used.has(Int.max_value())
  claim if result is some(next) {
    next >= 9001 and (next == 9001 or used.has(next - 1)) and every number in used { number < next }
  }

  max(used.max() else unnumbered, unnumbered).checked_add(1)
}

// A form that she hasn't yet kept or discarded.
pub data Unfinished { draft: Draft, is_worked_on: Bool }

// It has no place for the candidate's words, since only Keep may save those. `version` is that of
// the answer that it edits.
data SavedForm {
  id: Int,
  question: Int?,
  decisions: List<Decision>,
  is_worked_on: Bool,
  version: Text? = none,
}

SavedForm is Json { is_saved = true }

pub fn write_form(form: Unfinished) -> Text {
  json.encode(SavedForm {
    id: form.draft.id,
    question: form.draft.question?.number,
    decisions: form.draft.decisions,
    is_worked_on: form.is_worked_on,
    version: form.draft.original?.version,
  })
}

// An edit takes its words from the answer in `kept`, if the same version is still there.
pub fn read_form(text: Str, questions: [Question], kept: [Answer]) -> Unfinished? {
  // Whatever is stored, the form has no words but those of the answer that it's editing.
  claim if result is some(form) {
    form.draft.words == "" or any answer in kept {
      answer.id == form.draft.id and answer.words() == form.draft.words
    }
  }

  saved = try json.try_decode<SavedForm>(text)
  question = copy questions.first_where(question => question.number == saved.question)
  if question?.number != saved.question { return none }
  original = find_version(kept, saved.id, saved.version)
  draft = try Draft.resuming(saved.id, original, question, saved.decisions)
  Unfinished { draft, is_worked_on: saved.is_worked_on }
}

// A form comes back for the same answer and question, with every verdict, slip and reason.
pub proof fn form_reads_back(form: Unfinished, questions: [Question], kept: [Answer]) {
  require form.draft.question is none or any known in questions { form.draft.question == known }
  require every a in questions {
    every b in questions { a.number != b.number or a == b }
  }

  claim read_form(write_form(form), questions, kept) is some(back)
    and back.draft.id == form.draft.id
    and back.draft.question == form.draft.question
    and back.draft.decisions == form.draft.decisions
    and back.is_worked_on == form.is_worked_on

  // Her rulings are never put on the words of a later version, and nor does that pass for the one
  // that she began from.
  claim if read_form(write_form(form), questions, kept) is some(back) {
    back.draft.words == (back.draft.original?.words() else "")
      and (back.draft.original is none
        or back.draft.original?.version == form.draft.original?.version)
  }
}

// Nothing of the candidate's words can be learned from what's stored.
pub proof fn words_are_not_written(a: Unfinished, b: Unfinished) {
  require a.draft.id == b.draft.id and a.draft.question == b.draft.question
  require a.draft.decisions == b.draft.decisions and a.is_worked_on == b.is_worked_on
  require a.draft.original?.version == b.draft.original?.version
  claim write_form(a) == write_form(b)
}
