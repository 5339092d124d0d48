import ../helpers/small_answers { marked }

// The id of the first answer's neighbor.
fn nearest(side: Side, answers: [Answer]) -> Int? { neighbor(answers, answers[0], side)?.id }

test "a neighbor is exactly one mark away, on its own side" {
  answers = [marked(1, "++--"), marked(2, "++++"), marked(3, "+++-"), marked(4, "+---")]
  expect nearest(:above, answers) == 3
  expect nearest(:below, answers) == 4
}

test "there's none across a gap in the marks, or from another question" {
  answers = [marked(1, "+--"), marked(2, "+++"), marked(3, "++-", question: 2), marked(4, "-+-")]
  expect nearest(each(Side.above, Side.below), answers) is none
}

test "points count for more than slips or wording" {
  answer = marked(1, "+--", words: "a b c", slip: :rounding)
  expect nearest(:above, [
    answer,
    marked(2, "-++", words: "a b c", slip: :rounding),
    marked(3, "++-"),
  ]) == 3
}

test "the same slip outweighs a little wording, but not a lot" {
  words = "a b c d e f g h i j k l"
  answer = marked(1, "+--", words: words, slip: :rounding)
  same_words = marked(2, "++-", words: words, slip: :arithmetic)
  one_more_word = marked(3, "++-", words: "{words} m", slip: :rounding)
  other_words = marked(4, "++-", words: "a b c d e f", slip: :rounding)
  expect nearest(:above, [answer, same_words, one_more_word]) == 3
  expect nearest(:above, [answer, other_words, same_words]) == 2
}

test "wording settles the rest, and a tie goes to the earlier answer" {
  others = [
    marked(2, "+", words: "a y z"),
    marked(3, "+", words: "a b z"),
    marked(4, "+", words: "a b y"),
  ]
  expect neighbor(others, marked(1, "-", words: "a b c"), :above)?.id == 3
}

test "every point that changed hands is a deciding one" {
  expect deciding_points(marked(1, "+--"), marked(2, "+-+")) == [2]
  expect deciding_points(marked(1, "+--+"), marked(2, "-+++")) == [0, 1, 2]
}
