import ../helpers/small_answers { marked, pack_of }

test "any words and rulings are read back as they were" (
  words: Text,
  rulings: [Ruling; 3],
  version: Text,
) {
  answer = Answer { ..own_answer(9001, 1, words, rulings), version }
  expect read_answer(9001, write_answer(answer), pack_of([]).questions) == answer
}

test "what's damaged, has a sample's number or doesn't fit its question isn't read" {
  questions = pack_of([]).questions
  text = write_answer(marked(9001, "++-"))
  expect read_answer(9001, text, questions) is not none
  expect read_answer(each(101, 9000), text, questions) is none
  expect read_answer(9001, text[1..], questions) is none
  expect read_answer(9001, write_answer(marked(9001, each("++", "++++"))), questions) is none
  expect read_answer(9001, write_answer(marked(9001, "++-", question: 2)), questions) is none
}

test "numbers run from 9001, and a gap isn't filled" {
  expect number_after([]) == 9001 and number_after([101]) == 9001
  expect number_after([9005, 9001]) == 9006
  expect number_after([9001, Int.max_value()]) is none
}

test "any form is read back as it was, but for the candidate's words" (
  decisions: [Decision; 3],
  is_worked_on: Bool,
) {
  questions = pack_of([]).questions
  var draft = Draft.resuming(unnumbered, none, questions[0], decisions) else panic("it fits")
  draft.set_words("secret")
  text = write_form(Unfinished { draft, is_worked_on })
  draft.set_words("")
  expect text == write_form(Unfinished { draft, is_worked_on })
  expect read_form(text, questions, []) == Unfinished { draft, is_worked_on }
}

test "a form with no question is read back too" {
  form = Unfinished { draft: Draft("", none), is_worked_on: false }
  expect read_form(write_form(form), pack_of([]).questions, []) == form
}

test "an edit is read back with its own answer's words, or with none once that's deleted" {
  questions = pack_of([]).questions
  rulings = marked(9001, "++-").rulings
  kept = [own_answer(9001, 1, "one", rulings), own_answer(9002, 1, "two", rulings)]
  form = Unfinished { draft: Draft.editing(kept[1], questions[0]), is_worked_on: false }
  expect read_form(write_form(form), questions, kept) == form

  orphan = read_form(write_form(form), questions, kept[..1]) else panic("it fits")
  expect orphan.draft.id == 9002 and orphan.draft.words == ""
}

test "a form that was held before answers had versions is read, but can't vouch for its answer" {
  kept = [marked(9001, "++-", words: "one")]
  text = `{"id":9001,"question":1,"decisions":[{},{},{"is_given":true}],"is_worked_on":true}`
  form = read_form(text, pack_of([]).questions, kept) else panic("it fits")
  expect form.draft.decisions[2].is_given == true
  expect form.draft.is_stale(kept) and form.draft.words == ""
}

test "a form that's damaged, has a sample's number or doesn't fit its question isn't read" {
  questions = pack_of([]).questions
  text = `{"id":9000,"question":1,"decisions":[{},{},{"is_given":true}],"is_worked_on":true}`
  expect read_form(text, questions, []) is not none
  (good, bad) = each(
    ("]", ""),
    ("9000", "101"),
    (`"question":1`, `"question":7`),
    (`"question":1,`, ""),
    (`1,"decisions":[{},{},{"is_given":true}]`, `7,"decisions":[]`),
    (`{},{},`, `{},`),
    (`{},{},`, `{},{},{},`),
    (`"is_given":true`, `"is_given":"no"`),
    (`"is_given":true`, `"slip":"unheard_of"`),
  )
  expect read_form(text.replace(good, bad), questions, []) is none
}
