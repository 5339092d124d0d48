// An answer that the examiner is still marking, and what it needs before it can be kept.
import json { Json }
import unicode
import ./marking { Answer, Point, Question, Ruling, own_answer, point_code, unnumbered }
import ./out_of_step { Judgment }
import ./slips { Slip }
import ./versions { as_stored, has_changed }

// These count characters, and not bytes.
const longest_words = 1000
const longest_reason = 300

// What she has entered for one point. `is_given` is none until she decides.
pub data Decision { is_given: Bool? = none, slip: Slip? = none, reason: Text = "" }
pub Decision is Json

pub fn Decision.needs_reason(self) -> Bool { @is_given == false or @slip is not none }

fn Decision.has_reason(self) -> Bool { not unicode.trim(@reason).is_empty() }

fn Decision.ruling(self, point: Point) -> Ruling {
  is_usual = not @needs_reason() and not @has_reason()
  reason = if is_usual { point.usual_reason } else { @reason }
  Ruling { is_given: @is_given == true, reason, slip: @slip }
}

// The usual reason is left blank again, or it would go on to explain a point that she then
// withheld.
fn Decision.of(ruling: Ruling, point: Point) -> Decision {
  is_usual = ruling == Ruling { is_given: true, reason: point.usual_reason }
  reason = if is_usual { "" } else { ruling.reason }
  Decision { is_given: ruling.is_given, slip: ruling.slip, reason }
}

pub type Draft {
  pub readonly id: Int,
  pub readonly words: Text,
  pub readonly question: Question?,
  pub readonly decisions: List<Decision>,
  // For an edit, the answer as it was stored when she pressed Edit, unless a reload found it gone.
  pub readonly original: Answer? = none,
}
  claim @id >= unnumbered
  claim @decisions.size == (@question?.points.size else 0)

pub fn Draft.new(words: Str, question: Question?) -> Draft {
  claim result.words == words and result.question == question
  claim every decision in result.decisions { decision == Decision {} }

  decisions = List.filled(question?.points.size else 0, Decision {})
  Draft { id: unnumbered, words, question, decisions }
}

pub fn Draft.editing(answer: Answer, question: Question) -> Draft {
  require answer.is_mine() and answer.rulings.size == question.points.size
  claim result.id == answer.id and result.original == Answer { ..answer, is_out_of_step: false }

  decisions =
    List.filled_by(answer.rulings.size, at => Decision.of(answer.rulings[at], question.points[at]))
  Draft { id: answer.id, words: answer.words(), question, decisions, original: as_stored(answer) }
}

pub fn Draft.resuming(
  id: Int,
  original: Answer?,
  question: Question?,
  decisions: [Decision],
) -> Draft? {
  if id < unnumbered or decisions.size != (question?.points.size else 0) { return none }
  Draft { id, words: original?.words() else "", question, decisions, original }
}

// Whether the answer that it edits has been kept again since she pressed Edit.
pub fn Draft.is_stale(self, mine: [Answer]) -> Bool {
  mine.any(answer => answer.id == @id and has_changed(answer, @original))
}

pub fn Draft.set_words(edit self, words: Str) { @words = words }

pub fn Draft.set_question(edit self, question: Question) {
  claim @question == question and @words == old @words and @id == old @id

  // A ruling is never carried over to another question's point.
  claim if old @question == question {
    @decisions == old @decisions
  } else {
    every decision in @decisions { decision == Decision {} }
  }

  if @question == question { return }
  @question = question
  @decisions = List.filled(question.points.size, Decision {})
}

pub fn Draft.decide(edit self, index: Int, is_given: Bool) { @decisions[index].is_given = is_given }

pub fn Draft.set_slip(edit self, index: Int, slip: Slip?) { @decisions[index].slip = slip }

pub fn Draft.set_reason(edit self, index: Int, reason: Str) { @decisions[index].reason = reason }

// A point can be out of step as soon as it's decided, even if the others aren't yet.
pub fn Draft.judgment(self, index: Int) -> Judgment? {
  decision = @decisions[index]
  question = try @question
  (slip, is_given) = (try decision.slip, try decision.is_given)
  Judgment { id: @id, question: question.number, index, slip, is_given }
}

// The indexes of the points that are out of step.
pub fn Draft.out_of_step(self, samples: [Answer], mine: [Answer]) -> List<Int> {
  claim every index in 0..@decisions.size {
    result.has(index)
      == (@judgment(index) is some(judgment) and not judgment.opposed_by(samples, mine).is_empty())
  }

  List
    .filled_by(@decisions.size, index => index)
    .filter(index => @judgment(index)?.opposed_by(samples, mine).is_empty() == false)
}

// The answer as it stands, once every point is decided. It may still have problems.
pub fn Draft.answer(self) -> Answer? {
  claim (result is none)
    == (@question is none or any decision in @decisions { decision.is_given is none })
  claim if result is some(answer) {
    answer.is_mine()
      and answer.id == @id
      and answer.question == @question?.number
      and answer.rulings.size == @decisions.size
      and every at, ruling in answer.rulings {
        @decisions[at].is_given == ruling.is_given and @decisions[at].slip == ruling.slip
      }
  }

  question = try @question
  if @decisions.any(decision => decision.is_given is none) { return none }
  rulings = List.filled_by(@decisions.size, at => @decisions[at].ruling(question.points[at]))
  own_answer(@id, question.number, @words, rulings)
}

// The last three have the index of their point.
pub type Problem =
  | no_question
  | no_words
  | long_words
  | undecided(Int)
  | no_reason(Int)
  | long_reason(Int)

// All that stands in the way of keeping it.
pub fn Draft.problems(self) -> List<Problem> {
  spec has_good_words = has_letter_or_digit(@words) and @words.char_count() <= 1000
  spec has_good_points = every decision in @decisions {
    decision.is_given is not none
      and decision.reason.char_count() <= 300
      and (decision.has_reason() or (decision.is_given == true and decision.slip is none))
  }

  claim result.is_empty() == (@question is not none and has_good_words and has_good_points)

  var problems = List<Problem>()
  if @question is none { problems.push(:no_question) }
  if not has_letter_or_digit(@words) { problems.push(:no_words) }
  if @words.char_count() > longest_words { problems.push(:long_words) }
  for index, decision in @decisions {
    if decision.is_given is none { problems.push(:undecided(index)) }
    if decision.needs_reason() and not decision.has_reason() { problems.push(:no_reason(index)) }
    if decision.reason.char_count() > longest_reason { problems.push(:long_reason(index)) }
  }

  problems
}

pub fn Draft.answer_to_keep(self) -> Answer? {
  claim (result is not none) == @problems().is_empty()
  claim result is none or result == @answer()

  if @problems().is_empty() { @answer() } else { none }
}

fn has_letter_or_digit(text: Str) -> Bool {
  text.chars.list().any(char => unicode.is_letter(char) or unicode.is_digit(char))
}

pub fn Problem.describe(self) -> Text {
  match self {
    :no_question => "Choose a question."
    :no_words => "The words need a letter or a digit."
    :long_words => "The words have more than {longest_words.with_commas()} characters."
    :undecided(index) => "{point_code(index)} is undecided."
    :no_reason(index) => "{point_code(index)} needs a reason."
    :long_reason(index) => "{point_code(index)}’s reason has more than {longest_reason} characters."
  }
}
