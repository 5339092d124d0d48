import ../helpers/small_answers { marked, pack_of }

fn description(side: Side, points: Str, other_points: Str) -> Text {
  pack = pack_of([marked(1, points), marked(2, other_points)])
  Boundary(pack, pack.answers[0]).describe(side, pack.questions[0])
}

test "a single deciding point is named" {
  expect description(:above, "+--", "+-+") == "Gains MP3 Unit"
  expect description(:below, "++-", "+--") == "Loses MP2 Value"
}

test "a swap of points is spelled out" {
  expect description(:above, "+--", "-++") == "Gains MP2 Value and MP3 Unit, but loses MP1 Method"
  expect description(:below, "-++", "+--") == "Loses MP2 Value and MP3 Unit, but gains MP1 Method"
}

test "a missing neighbor is explained" {
  expect description(:below, "---", "+--")
    == "This answer scored nothing, so there’s no mark to lose."
  expect description(:above, "+++", "++-") == "This answer has full marks, so there’s none to gain."
  expect description(:above, "++-", "---") == "No sample answer to Q1 scored 3 out of 3."
  expect description(:below, "+--", "+++") == "No sample answer to Q1 scored 0 out of 3."
}

test "her own answer has neighbors in a pack that it isn't part of" {
  pack = pack_of([marked(1, "--+"), marked(2, "+--"), marked(3, "+++")])
  boundary = Boundary(pack, marked(9001, "++-"))
  expect Side.all.map(side => boundary.neighbor(side)?.id) == [some(2), some(3)]
  expect boundary.deciding(:below) == [1] and boundary.deciding(:above) == [2]
}
