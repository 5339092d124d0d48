import ../helpers/small_answers { pack_of }

fn question() -> Question { pack_of([]).questions[0] }

fn all_given(words: Str) -> Draft {
  var draft = Draft(words, question())
  for index in 0..3 { draft.decide(index, true) }
  draft
}

test "every point starts undecided, and there's no answer until they're all decided" {
  var draft = Draft("4 m", question())
  draft.decide(1, true)
  expect draft.problems() == [:undecided(0), :undecided(2)] and draft.answer() is none
  expect Draft("4 m", none).problems() == [:no_question] and Draft("4 m", none).answer() is none
}

test "the words need a letter or a digit, and may have 1,000 characters of any size" {
  expect all_given(each("7", "J", "Δ", "(é)", "熱")).problems() == []
  expect all_given(each("", " \n", "= × ?")).problems() == [:no_words]
  expect all_given("Δ".repeat(1000)).problems() == []
  expect all_given("a".repeat(1001)).problems() == [:long_words]
}

test "a slip or a withheld point needs a reason, of up to 300 characters" {
  var draft = all_given("4 m")
  draft.set_slip(0, Slip.rounding)
  draft.decide(2, false)
  draft.set_reason(2, each("", " \u{a0}\n"))
  expect draft.problems() == [:no_reason(0), :no_reason(2)]
  draft.set_reason(0, "°".repeat(300))
  draft.set_reason(2, "a".repeat(301))
  expect draft.problems() == [:long_reason(2)]
}

test "only a point that's given with no slip gets the usual reason" {
  var draft = all_given("4 m")
  draft.set_reason(0, " ")
  draft.set_reason(1, "Just about.")
  draft.decide(2, false)
  answer = draft.answer() else panic("undecided")
  expect answer.rulings.map(ruling => ruling.reason) == ["Method shown.", "Just about.", ""]
}

test "another question clears the rulings, and the same one doesn't" {
  var draft = all_given("4 m")
  draft.set_question(question())
  expect draft == all_given("4 m")
  other = Question { ..question(), number: 2 }
  draft.set_question(other)
  expect draft == Draft("4 m", other)
}

test "an edit that changes nothing gives the same answer, with just the words typed" (
  words: Text,
  is_given: Bool,
  slip: Slip?,
  reason: Text,
) {
  var draft = all_given(words)
  draft.decide(1, is_given)
  draft.set_slip(1, slip)
  draft.set_reason(1, reason)
  answer = draft.answer() else panic("undecided")
  expect answer.words() == words and answer.bracketed_points() == []
  expect Draft.editing(answer, question()).answer() == answer
}

test "the usual reason for giving a point won't do once an edit withholds it" {
  var draft = Draft.editing(all_given("4 m").answer() else panic("undecided"), question())
  draft.decide(0, false)
  expect draft.problems() == [:no_reason(0)]
}
