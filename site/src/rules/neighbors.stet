// Finds the most similar answers on either side of an answer's mark. Nothing here is given the
// filter, so nothing here can be swayed by it.
import ./marking { Answer }
import ./wording { likeness, terms }

pub table Side | step: Int {
  below        | -1
  above        | 1
}

pub spec fn is_one_mark_away(answer: Answer, other: Answer, side: Side) -> Bool {
  other.question == answer.question
    and other.mark() - answer.mark() == if side == :below { -1 } else { 1 }
}

// `found` is one of the answers, none that's one mark away is closer, and no earlier one is as
// close.
pub spec fn is_closest(answers: [Answer], answer: Answer, side: Side, found: Answer) -> Bool {
  any place in 0..answers.size {
    answers[place] == found and every at, other in answers {
      if is_one_mark_away(answer, other, side) {
        distance(answer, found) < distance(answer, other)
          or (distance(answer, found) == distance(answer, other) and place <= at)
      }
    }
  }
}

pub fn neighbor(answers: [Answer], answer: Answer, side: Side) -> Answer? {
  spec wanted = if side == :below { answer.mark() - 1 } else { answer.mark() + 1 }
  claim if result is some(found) {
    answers.has(found) and found.question == answer.question and found.mark() == wanted
  }

  // She's never told that there's no precedent when there is one.
  claim (result is none)
    == every other in answers { other.question != answer.question or other.mark() != wanted }

  claim if result is some(found) { is_closest(answers, answer, side, found) }

  mark = answer.mark() + side.step
  candidates = answers.filter(other => other.question == answer.question and other.mark() == mark)
  candidates.min_by(other => distance(answer, other))
}

// A point with a different slip counts as much as this percentage of different wording.
const slip_weight = 10

// Points come first, since a boundary is plainest where just one of them changes. Wording and slips
// settle the rest, and of two that still tie, the earlier in the pack is taken.
fn distance(answer: Answer, other: Answer) -> (Int, Int) {
  spec points = range_list(0, min(answer.rulings.size, other.rulings.size))
  spec verdicts_apart =
    points.count(at => answer.rulings[at].is_given != other.rulings[at].is_given)
  spec slips_apart = points.count(at => answer.rulings[at].slip != other.rulings[at].slip)
  claim result.0 == verdicts_apart
  claim result.1 == 100 - likeness(terms(answer.words()), terms(other.words())) + 10 * slips_apart

  unlike_wording = 100 - likeness(terms(answer.words()), terms(other.words()))
  (deciding_points(answer, other).size, unlike_wording + slip_weight * unlike_slips(answer, other))
}

// Returns the indexes of the points that one answer was given and the other wasn't.
pub fn deciding_points(answer: Answer, other: Answer) -> List<Int> {
  claim every index: Int {
    result.has(index)
      == (0 <= index < min(answer.rulings.size, other.rulings.size)
        and answer.rulings[index].is_given != other.rulings[index].is_given)
  }

  common_points(answer, other)
    .filter(index => answer.rulings[index].is_given != other.rulings[index].is_given)
}

// A better answer always has a point to highlight, which it was given and the other wasn't.
pub proof fn a_better_answer_has_a_deciding_point(answer: Answer, better: Answer) {
  require answer.rulings.size == better.rulings.size and answer.mark() < better.mark()
  claim any index in deciding_points(answer, better) { better.rulings[index].is_given }
}

fn unlike_slips(answer: Answer, other: Answer) -> Int {
  common_points(answer, other)
    .count(index => answer.rulings[index].slip != other.rulings[index].slip)
}

fn common_points(answer: Answer, other: Answer) -> List<Int> {
  List.filled_by(min(answer.rulings.size, other.rulings.size), index => index)
}
