import ./marking { Phrase }
import ../helpers/small_answers { marked, pack_of }

fn size_after_adding(answer: Answer) -> Int {
  var pack = pack_of([marked(1, "+--")])
  pack.add_answer(answer)
  pack.answers.size
}

fn bracketing(points: [Int]) -> Answer {
  lines: List<List<Phrase>> = points.map(point => [Phrase { text: "4", point }])
  Answer { ..marked(2, "+++"), lines }
}

test "an answer needs a number of its own, and one ruling for each of its question's points" {
  expect size_after_adding(marked(2, "++-")) == 2
  expect size_after_adding(marked(1, "++-")) fails Misfit.repeated
  expect size_after_adding(marked(2, each("", "++"))) fails Misfit.too_few_rulings
  expect size_after_adding(marked(2, "++-+")) fails Misfit.too_many_rulings
  expect size_after_adding(marked(2, "++-", question: 2)) fails Misfit.no_such_question
}

test "its words can bracket each of those points once" {
  expect size_after_adding(bracketing([2, 0])) == 2
  expect size_after_adding(bracketing([each(-1, 3)])) fails Misfit.no_such_point
  expect size_after_adding(bracketing([1, 0, 1])) fails Misfit.bracketed_twice
}

test "a sample can't have a number that's kept for her own answers" {
  expect size_after_adding(marked(8999, "++-")) == 2
  expect size_after_adding(marked(each(9000, 9001), "++-")) fails Misfit.number_too_high
}
