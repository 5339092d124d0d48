const head = """
  question 7: Speed
  Find the speed.
  point: Value | 4 | The value is right.
  point: Unit | m/s | The unit is right.
  """

// Returns what's wrong with the pack that has these lines as answer 701.
fn problem_with(lines: Str) -> Text {
  _ = read_pack(["{head}\n\nanswer 701\n{lines}"]) catch error { return error.problem }
  "nothing"
}

test "a file gives its question and its answers" {
  answer =
    "answer 701\n> v = 8 ÷ 2\n> so [1 4] [2 m]\n1 given\n2 withheld wrong_unit: Note: a length."
  pack = read_pack(["{head}\n\n{answer}\n"])

  points: List<Point> = [
    Point { title: "Value", scheme: "4", usual_reason: "The value is right." },
    Point { title: "Unit", scheme: "m/s", usual_reason: "The unit is right." },
  ]
  expect pack.questions
    == [Question { number: 7, title: "Speed", prompt: "Find the speed.", points }]
  expect pack.answers == [
    Answer {
      id: 701,
      question: 7,
      lines: [
        [Phrase { text: "v = 8 ÷ 2" }],
        [
          Phrase { text: "so " },
          Phrase { text: "4", point: 0 },
          Phrase { text: " " },
          Phrase { text: "m", point: 1 },
        ],
      ],
      rulings: [
        Ruling { is_given: true, reason: "The value is right." },
        Ruling { is_given: false, reason: "Note: a length.", slip: :wrong_unit },
      ],
    },
  ]
}

test "every point needs one ruling, in order" {
  expect problem_with("> 4\n1 given\n2 given") == "nothing"
  expect problem_with("> 4\n1 given") == "leaves a point unmarked"
  expect problem_with("> 4\n2 given\n1 given") == "should rule on point 1"
  expect problem_with("> 4\n1 given\n2 given\n3 given") == "is a ruling too many"
}

test "a mistyped ruling is refused" {
  expect problem_with("> 4\n1 withheld") == "needs a reason"
  expect problem_with("> 4\n1 given rounding:") == "needs a reason"
  expect problem_with("> 4\n1 gven: Fine.") == "is neither given nor withheld"
  expect problem_with("> 4\n1 withheld units: None.") == "names no slip"
}

test "mistyped words are refused" {
  expect problem_with("1 given\n2 given") == "has no words"
  expect problem_with("> [1 4]\n> [1 4]\n1 given\n2 given") == "brackets a point twice"
  expect problem_with("> [1 4") == "has an open bracket"
  expect problem_with("> [{each("0", "3", "x")} 4]") == "names no point"
}

test "a bracket that has lost its point's number or its opening is refused" {
  expect problem_with("> 8 ÷ [2] = [1 4]\n1 given\n2 withheld: None.") == "brackets no words"
  expect problem_with("> 1 4]\n1 withheld: Wrong.\n2 withheld: None.") == "has a stray bracket"
}

table Piece | text: Str {
  first     | "[1 "
  second    | "[2 "
  opening   | "["
  closing   | "]"
  number    | "2"
  space     | " "
}

type Pieces = List<Piece> where it.size <= 8

test "words that are accepted lose nothing, and keep none of the markup" (pieces: Pieces) {
  line = pieces.map(piece => piece.text).join("")
  phrases = read_phrases(line, 2) catch _ { return }
  written_back = phrases.map(phrase => {
    if phrase.point is some(index) { "[{index + 1} {phrase.text}]" } else { phrase.text }
  })

  expect written_back.join("") == line
  for phrase in phrases {
    expect not phrase.text.has('[') and not phrase.text.has(']')
    expect phrase.point is none or not phrase.text.is_blank()
  }
}

test "a number can't be used twice" {
  answer = "> 4\n1 given\n2 given"
  expect problem_with("{answer}\n\nanswer 701\n{answer}") == "is repeated"
  expect read_pack([head, head]) fails Unreadable { problem: "is repeated", .. }
}

test "any text is read or refused, and never panics" (text: Text) {
  _ = problem_with(text)
  _ = read_pack([text]) catch _ { return }
}
