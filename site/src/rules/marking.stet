// Questions, marked answers, and how an answer's mark follows from its points.
import json { Json }
import ./slips { Slip }

// A marking point is worth one mark. `scheme` is what the mark scheme asks for, and `usual_reason`
// is why it's given when there's nothing more to say.
pub data Point { title: Text, scheme: Text, usual_reason: Text }

pub data Question { key number: Int, title: Text, prompt: Text, points: List<Point> }

// What was decided about one point. A point can be given in spite of a slip.
pub data Ruling { is_given: Bool, reason: Text, slip: Slip? = none }
pub Ruling is Json

// A run of the candidate's words, with the index of the point that was judged on them, if any.
pub data Phrase { text: Text, point: Int? = none }

// A Pack holds it to one ruling for each of the question's points, which are in the same order. The
// mark isn't stored, so it can't disagree with them.
pub data Answer {
  key id: Int,
  question: Int,
  lines: List<List<Phrase>>,
  rulings: List<Ruling>,
  // Each Keep picks a new one at random, so it tells versions apart and says nothing of the words.
  version: Text = "",
  // This depends on the other answers, so it's never saved. out_of_step.stet works it out.
  is_out_of_step: Bool = false,
}

// The examiner's own answer has this number until she keeps it, and then a higher one. The senior
// team's samples all have lower ones, so an answer's number says who marked it.
pub const unnumbered = 9000

pub fn Answer.is_mine(self) -> Bool { @id >= unnumbered }

// Her words are a single phrase, so their brackets and line breaks stay just as she typed them.
pub fn own_answer(id: Int, question: Int, words: Str, rulings: List<Ruling>) -> Answer {
  require id >= unnumbered

  Answer { id, question, lines: [[Phrase { text: words }]], rulings }
}

// Whether it's an answer to one of these questions, with a ruling for each point.
pub fn Answer.fits(self, questions: [Question]) -> Bool {
  questions.any(question => question.number == @question and question.points.size == @rulings.size)
}

pub fn Answer.mark(self) -> Int {
  claim result == @rulings.sum(ruling => if ruling.is_given { 1 } else { 0 })

  // Nobody gets more than the question is worth, or full marks with a point withheld.
  claim 0 <= result <= @rulings.size
  claim (result == @rulings.size) == @rulings.all(ruling => ruling.is_given)

  @rulings.count(ruling => ruling.is_given)
}

pub fn Answer.has_slip(self, slip: Slip) -> Bool { @rulings.any(ruling => ruling.slip == slip) }

// A slip that never lost a point was let through.
pub fn Answer.lost_point_to(self, slip: Slip) -> Bool {
  claim (not result) == every ruling in @rulings { ruling.is_given or ruling.slip != slip }

  @rulings.any(ruling => ruling.slip == slip and not ruling.is_given)
}

// The index of the point that best shows how a slip was treated, which is one that it lost, if any.
pub fn Answer.point_with(self, slip: Slip) -> Int? {
  claim (result is none) == every ruling in @rulings { ruling.slip != slip }
  claim if result is some(index) { 0 <= index < @rulings.size and @rulings[index].slip == slip }

  // She's never shown a slip being let through in an answer where it cost a point.
  claim if result is some(index) and @rulings[index].is_given {
    every ruling in @rulings { ruling.is_given or ruling.slip != slip }
  }

  is_costly = @lost_point_to(slip)
  @rulings.find_where(ruling => ruling.slip == slip and ruling.is_given != is_costly)
}

// The indexes of the points that were judged on some of the candidate's words, as they're written.
pub fn Answer.bracketed_points(self) -> List<Int> {
  @lines.flat_map(line => line.filter_map(phrase => phrase.point))
}

// The candidate's words as plain text.
pub fn Answer.words(self, line_break: Str = "\n") -> Text {
  @lines.map(line => line.map(phrase => phrase.text).join("")).join(line_break)
}

// Examiners call a question's marking points MP1, MP2 and so on.
pub fn point_code(index: Int) -> Text { "MP{index + 1}" }
