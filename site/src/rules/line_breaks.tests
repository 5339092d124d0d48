test "only the gaps inside a number are made unbreakable" {
  expect unbroken("12 = 30 000 J") == "12 = 30\u{a0}000 J"
}

test "keeping numbers whole changes nothing but spaces" (before: Text, after: Text) {
  text = "{before} 504,000  or 5,040 x 10^2 {after}"
  expect unbroken(text).replace("\u{a0}", " ") == text.replace("\u{a0}", " ")
}
