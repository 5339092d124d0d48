import ../rules/boundary { Boundary }
import ../rules/marking { point_code }
import ../rules/neighbors { Side }

test "every point that's given can be traced to the candidate's words" {
  for answer in answers {
    for index, ruling in answer.rulings {
      is_traced = answer.lines.any(line => line.any(phrase => phrase.point == index))
      if ruling.is_given {
        expect (answer.id, index, is_traced) == (answer.id, index, true)
      }
    }
  }
}

test "no two samples have the same words" {
  expect Set.of(answers.map(answer => answer.words())).size == answers.size
}

test "an answer's number begins with its question's" {
  for answer in answers { expect answer.id / 100 == question(answer.question).number }
}

const expected_boundaries: Str = embed "boundaries.expected"

fn describe_side(boundary: Boundary, side: Side) -> Text {
  other = boundary.neighbor(side) else return "{side.name} none"
  "{side.name} {other.id} by {boundary.deciding(side).map(point_code).join(" ")}"
}

// A change to how words are read could move a neighbor, and every claim would still hold.
test "each answer keeps its mark, its neighbors and its deciding points" {
  expected = expected_boundaries.lines()
  expect expected.size == answers.size
  for at, answer in answers {
    boundary = Boundary(contents, answer)
    sides = Side.all.map(side => describe_side(boundary, side)).join(", ")
    expect "{answer.id} scores {answer.mark()}, {sides}" == expected[at]
  }
}
