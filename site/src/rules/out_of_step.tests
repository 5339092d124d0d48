import ../helpers/small_answers { marked }

// An answer that has the slip at just one point, whether or not that was given.
fn slipped(
  id: Int,
  points: Str,
  index: Int = 0,
  slip: Slip = :rounding,
  question: Int = 1,
) -> Answer {
  var answer = marked(id, points, question: question)
  answer.rulings[index].slip = slip
  answer
}

// Each sign is one answer's verdict on the same slip. Returns those that her first one is against.
fn opposed(theirs: Str, hers: Str) -> List<Int> {
  samples = List.filled_by(theirs.size, at => slipped(1 + at, theirs[at..at + 1]))
  mine = List.filled_by(hers.size, at => slipped(9001 + at, hers[at..at + 1]))
  judgment = judgment_in(mine[0], 0) else panic("it has a slip")
  judgment.opposed_by(samples, mine).map(answer => answer.id)
}

test opposed {
  "--", "+"  => [1, 2]
  "+", "-"   => [1]
  "-+-", "+" => []
  "-+", "-"  => []
  "+", "+-"  => []
  "-", "+-"  => [1]
  "", "+"    => []
  "", "++"   => []
  "", "+-+-" => [9002, 9004]
}

test "only a ruling on the same question, point and slip is compared" {
  hers = slipped(9001, "++")
  other = each(
    slipped(1, "--", question: 2),
    slipped(1, "--", index: 1),
    slipped(1, "--", slip: :arithmetic),
    marked(1, "--"),
  )
  mine = [hers, Answer { ..other, id: 9002 }]
  expect flag_out_of_step([other], mine).map(answer => answer.is_out_of_step) == [false, false]
}

test "one ruling that's out of step flags its answer" {
  mine = [slipped(9001, "++", index: 1), slipped(9002, "+-", index: 1), marked(9003, "++")]
  expect flag_out_of_step([], mine).map(answer => answer.is_out_of_step) == [true, true, false]
}
