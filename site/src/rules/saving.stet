// How the examiner's own answers are numbered, and written in the browser's storage.
import json { Json }
import ./marking { Answer, Question, Ruling, own_answer, unnumbered }

// The number is in the key that it's stored under.
data SavedAnswer { question: Int, words: Text, rulings: List<Ruling> }
SavedAnswer is Json { is_saved = true }

pub fn write_answer(answer: Answer) -> Text {
  json.encode(SavedAnswer {
    question: answer.question,
    words: answer.words(),
    rulings: answer.rulings,
  })
}

// Storage can be edited by hand, and can outlive a question's mark scheme.
pub fn read_answer(id: Int, text: Str, questions: [Question]) -> Answer? {
  // Whatever is stored, it can't pass for a sample, or have a ruling too few or too many.
  claim if result is some(answer) { answer.id == id and id >= 9001 and answer.fits(questions) }

  if id <= unnumbered { return none }
  saved = try json.try_decode<SavedAnswer>(text)
  answer = own_answer(id, saved.question, saved.words, saved.rulings)
  if answer.fits(questions) { answer } else { none }
}

pub fn number_after(used: [Int]) -> Int {
  claim result >= 9001 and every number in used { number < result }
  claim result == 9001 or used.has(result - 1)

  max(used.max() else unnumbered, unnumbered) + 1
}
