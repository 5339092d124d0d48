// Helpers that try the search and Match on a single answer.
import ../rules/search { search, searchable }
import ../rules/wording { Wording, match_percent }
import ./small_answers { marked }

// The answer's number is searched too, and says whether it's a sample or hers.
pub fn finds(query: Str, words: Str, id: Int = 7) -> Bool {
  not search(searchable([marked(id, "+", words: words)]), query).is_empty()
}

pub fn likeness_of_sample(typed: Str, words: Str) -> Int {
  match_percent(Wording.of_typed_answer(typed), Wording.of_row(words, false))
}

pub fn likeness_of_hers(typed: Str, words: Str) -> Int {
  match_percent(Wording.of_typed_answer(typed), Wording.of_row(words, true))
}
