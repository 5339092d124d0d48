// An answer with its two neighbors, and the points that lie between them.
import ./marking { Answer, Question, point_code }
import ./neighbors { Side, deciding_points, neighbor }

pub type Boundary { pub readonly answer: Answer, below: Answer?, above: Answer? }
  claim if @below is some(other) {
    other.question == @answer.question and other.mark() == @answer.mark() - 1
  }
  claim if @above is some(other) {
    other.question == @answer.question and other.mark() == @answer.mark() + 1
  }

pub fn Boundary.new(answers: [Answer], answer: Answer) -> Boundary {
  claim result.answer == answer

  // A side is never left empty while the pack has an answer for it.
  claim every side: Side {
    (result.neighbor(side) is none) == not answers.any(
      other => other.question == answer.question and other.mark() == answer.mark() + side.step
    )
  }

  Boundary {
    answer,
    below: neighbor(answers, answer, :below),
    above: neighbor(answers, answer, :above),
  }
}

pub fn Boundary.neighbor(self, side: Side) -> Answer? {
  claim if result is some(other) {
    other.question == @answer.question and other.mark() == @answer.mark() + side.step
  }

  match side {
    :below => @below
    :above => @above
  }
}

pub fn Boundary.deciding(self, side: Side) -> List<Int> {
  other = @neighbor(side) else return []
  deciding_points(@answer, other)
}

// Says what the neighbor gains or loses, or why there's no neighbor on that side.
pub fn Boundary.describe(self, side: Side, question: Question) -> Text {
  other = @neighbor(side) else return @describe_absence(side)
  gained = name_points(@deciding(side).filter(index => other.rulings[index].is_given), question)
  lost = name_points(@deciding(side).filter(index => not other.rulings[index].is_given), question)
  match side {
    :above => if lost.is_empty() { "Gains {gained}" } else { "Gains {gained}, but loses {lost}" }
    :below => if gained.is_empty() { "Loses {lost}" } else { "Loses {lost}, but gains {gained}" }
  }
}

fn Boundary.describe_absence(self, side: Side) -> Text {
  mark = @answer.mark() + side.step
  if mark < 0 {
    return "This answer scored nothing, so there’s no mark to lose."
  }

  if mark > @answer.rulings.size {
    return "This answer has full marks, so there’s none to gain."
  }

  "No sample answer to Q{@answer.question} scored {mark} out of {@answer.rulings.size}."
}

fn name_points(indexes: [Int], question: Question) -> Text {
  indexes.map(index => "{point_code(index)} {question.points[index].title}").join(" and ")
}
