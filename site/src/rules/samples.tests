// Small answers for the tests of the rules.
import ./marking { Answer, Phrase, Ruling }
import ./slips { Slip }

// In `points`, "+" is a point that's given and "-" is one that's withheld, because of `slip`.
pub fn sample(
  id: Int,
  points: Str,
  question: Int = 1,
  words: Str = "",
  slip: Slip? = none,
) -> Answer {
  rulings = points.bytes.map(sign => {
    Ruling { is_given: sign == '+', reason: "", slip: if sign == '-' { slip } else { none } }
  })

  Answer { id, question, lines: [[Phrase { text: words }]], rulings }
}
