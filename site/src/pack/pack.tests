test "every point that's given can be traced to the candidate's words" {
  for answer in answers {
    for index, ruling in answer.rulings {
      is_traced = answer.lines.any(line => line.any(phrase => phrase.point == index))
      if ruling.is_given {
        expect (answer.id, index, is_traced) == (answer.id, index, true)
      }
    }
  }
}

test "no two samples have the same words" {
  expect Set.of(answers.map(answer => answer.words())).size == answers.size
}

test "an answer's number begins with its question's" {
  for answer in answers { expect answer.id / 100 == question(answer.question).number }
}
