import test_tabs { css, open_tab }

with test_tabs

test "the dots are heaped by mark, and each opens its answer" {
  tab = open_tab("/?answer=501")
  heaps = [1, 2, 3, 4, 5, 6].map(place => tab.count(css(".heap:nth-of-type({place}) .dot")))
  expect heaps == [1, 0, 3, 6, 6, 3]

  tab.click("Go to answer 507")
  expect tab.texts(css(".open h3")) == ["Answer 507"]
  picked_out = ["below", "current", "above"].map(name => tab.name_of(css(".dot.{name}")))
  expect picked_out == ["Go to answer 518", "Go to answer 507", "Go to answer 508"]
}

test "each heap has a dot for every row with that mark" {
  question = pack.questions[each(0..pack.questions.size)]
  tab = open_tab("/?only=q{question.number}")
  marks = tab.texts(css("tbody .mark b"))
  for mark in 0..=question.points.size {
    expect tab.count(css(".heap:nth-of-type({mark + 1}) .dot"))
      == marks.count(shown => shown == "{mark}")
  }
}
