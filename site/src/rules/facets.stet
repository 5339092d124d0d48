// The ways to narrow the catalog, and how one choice combines with those already made.
import ./marking { Answer }
import ./slips { Slip }

pub type Facet =
  | question(Int)
  | point(question: Int, index: Int, is_given: Bool)
  | slip(Slip)
  | mark(Int)
  | marked_by(is_mine: Bool)
  | out_of_step

pub fn Facet.matches(self, answer: Answer) -> Bool {
  claim if self is :question(number) { result == (answer.question == number) }
  claim if self is :point(number, index, is_given) {
    result
      == (answer.question == number
        and any at, ruling in answer.rulings { at == index and ruling.is_given == is_given })
  }

  // A slip counts whether it cost a point or was let through.
  claim if self is :slip(slip) {
    result == any ruling in answer.rulings { ruling.slip == slip }
  }

  claim if self is :mark(mark) {
    result == (answer.rulings.count(ruling => ruling.is_given) == mark)
  }

  claim if self is :marked_by(is_mine) { result == (answer.is_mine() == is_mine) }
  claim if self is :out_of_step { result == answer.is_out_of_step }

  match self {
    :question(number) => answer.question == number
    :point(number, index, is_given) =>
      answer.question == number and answer.rulings.get(index)?.is_given == is_given
    :slip(slip) => answer.has_slip(slip)
    :mark(mark) => answer.mark() == mark
    :marked_by(is_mine) => answer.is_mine() == is_mine
    :out_of_step => answer.is_out_of_step
  }
}

// A point's two facets divide its question's answers between them, and take in no others.
pub proof fn a_point_is_given_or_withheld(answer: Answer, number: Int, index: Int) {
  require 0 <= index < answer.rulings.size

  spec is_given = Facet.point(number, index, true).matches(answer)
  spec is_withheld = Facet.point(number, index, false).matches(answer)
  claim not (is_given and is_withheld)
  claim (is_given or is_withheld) == Facet.question(number).matches(answer)
}

// The question that a facet belongs to. Only a question and its points belong to one.
pub fn Facet.question_number(self) -> Int? {
  match self {
    :question(number) | :point(number, _, _) => number
    :slip(_) | :mark(_) | :marked_by(_) | :out_of_step => none
  }
}

// Rivals are alternatives, such as two marks, so choosing one lets go of the other.
fn are_rivals(first: Facet, second: Facet) -> Bool {
  match (first, second) {
    (:mark(a), :mark(b)) => a != b
    (:marked_by(a), :marked_by(b)) => a != b
    (:point(a, i, is_given), :point(b, j, is_also_given)) if a == b =>
      i == j and is_given != is_also_given
    else => first.question_number() is some(a) and second.question_number() is some(b) and a != b
  }
}

// Choosing never lets go of an earlier choice that some answer could have met as well.
pub proof fn rivals_share_no_answer(first: Facet, second: Facet, answer: Answer) {
  claim not (are_rivals(first, second) and first.matches(answer) and second.matches(answer))
}

// Choosing does let go of another mark or marker, of another question and its points, and of a
// point's opposite. Keeping any of those would leave her with an empty table.
pub proof fn alternatives_are_rivals(first: Facet, second: Facet) {
  claim if first is :mark(a) and second is :mark(b) and a != b { are_rivals(first, second) }
  claim if first is :marked_by(is_mine) { are_rivals(first, :marked_by(not is_mine)) }
  claim if first is :question(a) | :point(a, _, _)
      and second is :question(b) | :point(b, _, _)
      and a != b {
    are_rivals(first, second)
  }

  claim if first is :point(number, index, is_given) {
    are_rivals(first, :point(number, index, not is_given))
  }
}

// An answer has to match every facet that's chosen.
pub type Filter { pub readonly chosen: List<Facet> }
  claim every first in @chosen {
    every second in @chosen { not are_rivals(first, second) }
  }

pub fn Filter.new() -> Filter { Filter { chosen: [] } }

pub fn Filter.admits(self, answer: Answer) -> Bool {
  claim result == every facet in @chosen { facet.matches(answer) }

  @chosen.all(facet => facet.matches(answer))
}

pub fn Filter.question_number(self) -> Int? {
  @chosen.filter_map(facet => facet.question_number()).first()
}

pub fn Filter.latest_slip(self) -> Slip? {
  @chosen.filter_map(facet => if facet is :slip(slip) { some(slip) } else { none }).last()
}

pub fn Filter.choosing(self, facet: Facet) -> Filter {
  claim result.chosen.has(facet)
  claim every other in @chosen { result.chosen.has(other) == not are_rivals(other, facet) }
  claim every other in result.chosen { other == facet or @chosen.has(other) }

  var chosen = @chosen.filter(other => other != facet and not are_rivals(other, facet))
  chosen.push(facet)
  Filter { chosen }
}

pub fn Filter.without(self, facet: Facet) -> Filter {
  claim not result.chosen.has(facet)
  claim every other in @chosen { other == facet or result.chosen.has(other) }
  claim every other in result.chosen { @chosen.has(other) }

  // Letting go of a facet never hides an answer.
  claim every answer: Answer {
    if @admits(answer) { result.admits(answer) }
  }

  Filter { chosen: @chosen.filter(other => other != facet) }
}
