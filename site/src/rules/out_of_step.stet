// Finds where the examiner has treated a slip differently from the senior team, or from herself.
import ./marking { Answer }
import ./slips { Slip }

// What she decided about a slip, at the point with this index in the answer with this id.
pub data Judgment { id: Int, question: Int, index: Int, slip: Slip, is_given: Bool }

// A ruling with no slip isn't compared, and nor is one of the senior team's.
pub fn judgment_in(answer: Answer, index: Int) -> Judgment? {
  if not answer.is_mine() { return none }
  ruling = answer.rulings[index]
  slip = try ruling.slip
  Judgment { id: answer.id, question: answer.question, index, slip, is_given: ruling.is_given }
}

// The answers that it's out of step with, of which there are none if it's in step.
pub fn Judgment.opposed_by(self, samples: [Answer], mine: [Answer]) -> List<Answer> {
  spec theirs = samples.filter(other => is_about(self, other))
  claim if theirs.is_empty() {
    result == mine.filter(other => other.id != @id and went_other_way(self, other))
  } else if theirs.all(other => went_other_way(self, other)) {
    result == theirs
  } else {
    result.is_empty()
  }

  // She's never warned off a ruling that the senior team has made too, or sent to look at an
  // answer that agrees with her.
  claim every other in samples {
    if is_about(self, other) and other.rulings[@index].is_given == @is_given { result.is_empty() }
  }

  claim every other in result { went_other_way(self, other) }

  if samples.any(other => @verdict_in(other) == @is_given) { return [] }
  opposed = samples.filter(other => @verdict_in(other) is not none)
  if not opposed.is_empty() { return opposed }
  mine.filter(other => other.id != @id and @verdict_in(other) == (not @is_given))
}

// Whether the other answer was given the same point, if it has the same slip there.
fn Judgment.verdict_in(self, other: Answer) -> Bool? {
  if other.question != @question { return none }
  ruling = try other.rulings.get(@index)
  if ruling.slip == @slip { ruling.is_given } else { none }
}

spec fn is_about(judgment: Judgment, other: Answer) -> Bool {
  other.question == judgment.question
    and 0 <= judgment.index < other.rulings.size
    and other.rulings[judgment.index].slip == judgment.slip
}

spec fn went_other_way(judgment: Judgment, other: Answer) -> Bool {
  is_about(judgment, other) and other.rulings[judgment.index].is_given != judgment.is_given
}

// Returns her answers, each of which now says whether it has a ruling that's out of step.
pub fn flag_out_of_step(samples: [Answer], mine: [Answer]) -> List<Answer> {
  claim result.size == mine.size
  claim every at, answer in mine {
    result[at] == Answer { ..answer, is_out_of_step: has_ruling_out_of_step(answer, samples, mine) }
  }

  mine.map(answer => Answer {
    ..answer,
    is_out_of_step: has_ruling_out_of_step(answer, samples, mine),
  })
}

fn has_ruling_out_of_step(answer: Answer, samples: [Answer], mine: [Answer]) -> Bool {
  claim result
    == (answer.is_mine() and any index, ruling in answer.rulings {
      ruling.slip is some(slip)
        and not Judgment {
          id: answer.id,
          question: answer.question,
          index,
          slip,
          is_given: ruling.is_given,
        }.opposed_by(samples, mine).is_empty()
    })

  for index in 0..answer.rulings.size {
    judgment = judgment_in(answer, index) else continue
    if not judgment.opposed_by(samples, mine).is_empty() { return true }
  }

  false
}
