import ../pack/pack

test "any run of choices is read back from the address" (picks: List<u8>) {
  offered = all_facets(pack.questions)
  var filter = Filter()
  for pick in picks { filter = filter.choosing(offered[Int(pick) % offered.size]) }
  expect read_facets(write_facets(filter.chosen), pack.questions) == filter
}

test "every facet has a token of its own, which is read back" {
  for facet in all_facets(pack.questions) {
    expect read_facets(write_facets([facet]), pack.questions).chosen == [facet]
  }
}

test "an address that was edited by hand keeps what makes sense" {
  expect read_facets("q9.q1..mark-7.q4-mp4-given.q2.q2.rounding", pack.questions).chosen
    == [:question(2), :slip(:rounding)]
}
