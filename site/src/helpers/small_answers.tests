// Helpers that make small answers and packs, for tests that don't need the senior team's.
import ../rules/marking { Answer, Phrase, Point, Question, Ruling }
import ../rules/sample_pack { Pack }
import ../rules/slips { Slip }

// In `points`, "+" is a point that's given and "-" is one that's withheld, because of `slip`.
pub fn marked(
  id: Int,
  points: Str,
  question: Int = 1,
  words: Str = "",
  slip: Slip? = none,
) -> Answer {
  rulings = points.bytes.map(sign => {
    Ruling { is_given: sign == '+', reason: "", slip: if sign == '-' { slip } else { none } }
  })

  Answer { id, question, lines: [[Phrase { text: words }]], rulings }
}

// A pack with these answers to its one question, which has three points.
pub fn pack_of(answers: [Answer]) -> Pack {
  points = ["Method", "Value", "Unit"].map(title => Point {
    title,
    scheme: "",
    usual_reason: "{title} shown.",
  })

  var pack = Pack()
  pack.add_question(Question { number: 1, title: "", prompt: "", points })
  for answer in answers { pack.add_answer(answer) }
  pack
}
