import ./samples { pack_of, sample }

test "any words and rulings are read back as they were" (words: Text, rulings: [Ruling; 3]) {
  answer = own_answer(9001, 1, words, rulings)
  expect read_answer(9001, write_answer(answer), pack_of([]).questions) == answer
}

test "what's damaged, has a sample's number or doesn't fit its question isn't read" {
  questions = pack_of([]).questions
  text = write_answer(sample(9001, "++-"))
  expect read_answer(9001, text, questions) is not none
  expect read_answer(each(101, 9000), text, questions) is none
  expect read_answer(9001, text[1..], questions) is none
  expect read_answer(9001, write_answer(sample(9001, each("++", "++++"))), questions) is none
  expect read_answer(9001, write_answer(sample(9001, "++-", question: 2)), questions) is none
}

test "numbers run from 9001, and a gap isn't filled" {
  expect number_after([]) == 9001 and number_after([101]) == 9001
  expect number_after([9005, 9001]) == 9006
}
