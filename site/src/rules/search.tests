import ./marking { Phrase, Ruling }
import ./samples { sample }

fn found(query: Str) -> List<Int> {
  answers = [
    sample(71, "+", words: "E = 1.5 × 80 = 504 000 J"),
    Answer {
      ..sample(72, "", words: "Drag"),
      rulings: [Ruling { is_given: true, reason: "It’s fine." }],
    },
    Answer { ..sample(73, "+"), lines: [[Phrase { text: "60" }], [Phrase { text: "480" }]] },
  ]
  search(answers, query).map(answer => answer.id)
}

test "a blank search finds everything" { expect found(each("", "  ")) == [71, 72, 73] }

test "it reads the number, the words and the reasons, however they're typed" {
  expect found(each("71", "504000", "504,000", "504 000", "1.5 x 80")) == [71]
  expect found("it's DRAG") == [72]
  expect found("drag 504") == []
}

test "numbers on two lines aren't run together" {
  expect found(each("480", "60 480")) == [73]
  expect found("60480") == []
}
