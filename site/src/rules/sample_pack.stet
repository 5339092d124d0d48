// A paper's questions with their marked answers, which always fit together.
import ./marking { Answer, Question }

pub type Misfit =
  | repeated
  | number_too_high
  | no_such_question
  | too_few_rulings
  | too_many_rulings
  | no_such_point
  | bracketed_twice

pub type Pack { pub readonly questions: List<Question>, pub readonly answers: List<Answer> }
  // A number names just one question, or one answer.
  claim @questions.all_distinct(question => question.number)
  claim @answers.all_distinct(answer => answer.id)
  // None of the examiner's own answers is ever among the senior team's.
  claim every answer in @answers { not answer.is_mine() }
  // Each answer belongs to a question, and has one ruling for each of that question's points.
  claim every answer in @answers {
    any question in @questions { question.number == answer.question }
  }
  claim every answer in @answers {
    every question in @questions {
      if question.number == answer.question { answer.rulings.size == question.points.size }
    }
  }
  // Each bracket in its words is drawn with a tick or a cross, so it needs a ruling. A second tick
  // for one point would look like a second mark.
  claim every answer in @answers {
    every index in answer.bracketed_points() { 0 <= index < answer.rulings.size }
  }
  claim every answer in @answers { answer.bracketed_points().all_distinct(index => index) }

pub fn Pack.new() -> Pack { Pack { questions: [], answers: [] } }

pub fn Pack.add_question(edit self, question: Question) {
  claim fails == any other in old @questions { other.number == question.number }
  claim if fails { identical(self, old self) }
  claim if succeeds {
    @questions == old @questions + [question] and @answers == old @answers
  }

  if @questions.any(other => other.number == question.number) { fail Misfit.repeated }
  @questions.push(question)
}

pub fn Pack.add_answer(edit self, answer: Answer) {
  // An answer that fits is never refused.
  spec is_new = every other in old @answers { other.id != answer.id }
  spec is_fully_marked = any question in old @questions {
    question.number == answer.question and question.points.size == answer.rulings.size
  }

  spec has_good_brackets = answer.bracketed_points().all_distinct(index => index)
    and every index in answer.bracketed_points() { 0 <= index < answer.rulings.size }
  claim succeeds == (is_new and not answer.is_mine() and is_fully_marked and has_good_brackets)
  claim if fails { identical(self, old self) }
  claim if succeeds {
    @answers == old @answers + [answer] and @questions == old @questions
  }

  question = @questions.first_where(question => question.number == answer.question)
    else fail Misfit.no_such_question
  if answer.rulings.size < question.points.size { fail Misfit.too_few_rulings }
  if answer.rulings.size > question.points.size { fail Misfit.too_many_rulings }

  bracketed = answer.bracketed_points()
  if not bracketed.all(index => 0 <= index < question.points.size) { fail Misfit.no_such_point }
  if Set.of(bracketed).size < bracketed.size { fail Misfit.bracketed_twice }
  if @answers.any(other => other.id == answer.id) { fail Misfit.repeated }
  if answer.is_mine() { fail Misfit.number_too_high }
  @answers.push(answer)
}
