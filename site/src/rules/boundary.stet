// An answer with its two neighbors, and the points that lie between them.
import ./marking { Answer, Question, point_code }
import ./neighbors { Side, deciding_points, is_closest, is_one_mark_away, neighbor }
import ./sample_pack { Pack }

pub type Boundary {
  pub readonly answer: Answer,
  below: Answer?,
  above: Answer?,
  pack: ProofOnly<Pack>,
}
  claim if @below is some(other) {
    other.question == @answer.question and other.mark() == @answer.mark() - 1
  }
  claim if @above is some(other) {
    other.question == @answer.question and other.mark() == @answer.mark() + 1
  }
  // The answer comes from the pack, unless it's the examiner's own. Each neighbor always does, and
  // is the closest there on its side.
  claim @pack.answers.has(@answer) or (@answer.is_mine() and @answer.fits(@pack.questions))
  claim is_best_on_side(@pack, @answer, :below, @below)
  claim is_best_on_side(@pack, @answer, :above, @above)

spec fn is_best_on_side(pack: Pack, answer: Answer, side: Side, found: Answer?) -> Bool {
  match found {
    some(other) => is_closest(pack.answers, answer, side, other)
    none => every other in pack.answers { not is_one_mark_away(answer, other, side) }
  }
}

// This takes a Pack and not a list, so that it can't be given the rows that the filters have left.
pub fn Boundary.new(pack: Pack, answer: Answer) -> Boundary {
  require pack.answers.has(answer) or (answer.is_mine() and answer.fits(pack.questions))
  claim result.answer == answer and result.pack == pack

  // A side is never left empty while the pack has an answer for it.
  claim every side: Side {
    (result.neighbor(side) is none) == not pack.answers.any(
      other => other.question == answer.question and other.mark() == answer.mark() + side.step
    )
  }

  Boundary {
    answer,
    below: neighbor(pack.answers, answer, :below),
    above: neighbor(pack.answers, answer, :above),
    pack: proof_only(pack),
  }
}

pub fn Boundary.neighbor(self, side: Side) -> Answer? {
  claim if result is some(other) {
    other.question == @answer.question and other.mark() == @answer.mark() + side.step
  }

  claim is_best_on_side(@pack, @answer, side, result)

  // Her own rulings are never offered to her as a precedent.
  claim if result is some(other) { not other.is_mine() }

  match side {
    :below => @below
    :above => @above
  }
}

// The indexes of the points to highlight on that side.
pub fn Boundary.deciding(self, side: Side) -> List<Int> {
  claim if @neighbor(side) is none { result.is_empty() }
  claim if @neighbor(side) is some(other) {
    other.rulings.size == @answer.rulings.size and every index: Int {
      result.has(index)
        == (0 <= index < @answer.rulings.size
          and @answer.rulings[index].is_given != other.rulings[index].is_given)
    }
  }

  // She's never shown a neighbor without a point that explains why one of the two scored more.
  claim if @neighbor(side) is some(other) {
    any index in result { other.rulings[index].is_given == (side == :above) }
  }

  other = @neighbor(side) else return []
  deciding_points(@answer, other)
}

// Says what the neighbor gains or loses, or why there's no neighbor on that side.
pub fn Boundary.describe(self, side: Side, question: Question) -> Text {
  other = @neighbor(side) else return @describe_absence(side)
  gained = name_points(@deciding(side).filter(index => other.rulings[index].is_given), question)
  lost = name_points(@deciding(side).filter(index => not other.rulings[index].is_given), question)
  match side {
    :above => if lost.is_empty() { "Gains {gained}" } else { "Gains {gained}, but loses {lost}" }
    :below => if gained.is_empty() { "Loses {lost}" } else { "Loses {lost}, but gains {gained}" }
  }
}

fn Boundary.describe_absence(self, side: Side) -> Text {
  mark = @answer.mark() + side.step
  if mark < 0 {
    return "This answer scored nothing, so there’s no mark to lose."
  }

  if mark > @answer.rulings.size {
    return "This answer has full marks, so there’s none to gain."
  }

  "No sample answer to Q{@answer.question} scored {mark} out of {@answer.rulings.size}."
}

fn name_points(indexes: [Int], question: Question) -> Text {
  indexes.map(index => "{point_code(index)} {question.points[index].title}").join(" and ")
}
