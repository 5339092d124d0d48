import ../helpers/small_answers { marked }

fn listing(facets: [Facet]) -> Listing {
  var filter = Filter()
  for facet in facets { filter = filter.choosing(facet) }
  answers: List<Answer> = [
    marked(1, "++"),
    marked(2, "+-", slip: :missing_unit),
    marked(3, "-+", slip: :arithmetic),
    marked(4, "--", slip: :missing_unit),
    marked(5, "+--", question: 2, slip: :missing_unit),
  ]
  Listing { answers, filter }
}

fn ids(facets: [Facet]) -> List<Int> { listing(facets).rows().map(answer => answer.id) }

test "each kind of facet narrows the rows" {
  expect ids([]) == [1, 2, 3, 4, 5]
  expect ids([:question(2)]) == [5]
  expect ids([:point(1, 0, true)]) == [1, 2]
  expect ids([:point(1, 1, false)]) == [2, 4]
  expect ids([:slip(:missing_unit)]) == [2, 4, 5]
  expect ids([:mark(1)]) == [2, 3, 5]
}

test "a point that the question doesn't have is neither given nor withheld" {
  expect ids([:point(1, each(-1, 2), each(true, false))]) == []
}

test "an answer has to match every choice" {
  expect ids([:mark(1), :slip(:missing_unit), :question(1)]) == [2]
  expect ids([:point(1, 0, false), :point(1, 1, true)]) == [3]
  expect ids([:slip(:missing_unit), :slip(:arithmetic)]) == []
}

test "a choice takes the place of its rivals, and keeps the rest" {
  expect ids([:mark(1), :mark(2)]) == [1]
  expect ids([:point(1, 0, true), :point(1, 0, false)]) == [3, 4]
  expect ids([:question(1), :point(1, 0, false), :question(2)]) == [5]
  expect ids([:question(2), :slip(:missing_unit), :question(1)]) == [2, 4]
}

test "a count allows for the rivals that would go" {
  narrowed = listing([:question(2), :slip(:missing_unit)])
  expect narrowed.count(:question(1)) == 2
  expect narrowed.count(:question(2)) == 1
  expect narrowed.count(:mark(0)) == 0
}
