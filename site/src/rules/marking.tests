import ../helpers/small_answers { marked }

test "the mark counts the points that are given" {
  expect marked(1, "+-++").mark() == 3
  expect marked(1, "---").mark() == 0
  expect marked(1, "").mark() == 0
}

test "a point that's given in spite of a slip still counts" {
  ruling = Ruling { is_given: true, reason: "", slip: :carried_forward }
  answer = Answer { ..marked(1, ""), rulings: [ruling] }
  expect answer.mark() == 1
  expect answer.has_slip(:carried_forward) and not answer.has_slip(:rounding)
}

test "the words are the phrases of every line" {
  lines: List<List<Phrase>> = [
    [Phrase { text: "E = " }, Phrase { text: "2 × 3", point: 0 }],
    [Phrase { text: "6 J" }],
  ]
  expect Answer { ..marked(1, "+"), lines }.words(line_break: " / ") == "E = 2 × 3 / 6 J"
}

test "a slip that's let through once and then costs a point is shown by that point" {
  forgiven = Ruling { is_given: true, reason: "", slip: :rounding }
  answer = Answer { ..marked(1, ""), rulings: [forgiven, Ruling { ..forgiven, is_given: false }] }
  expect answer.point_with(:rounding) == 1 and answer.point_with(:arithmetic) is none
}
