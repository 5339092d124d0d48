// Looks for words in what the candidates wrote, and in the reasons and slips of the rulings.
import ./marking { Answer }
import ./numbers { in_full }
import ./plain_text { is_inside_number, is_inside_word, plain, plain_with_parts }
import ./query { words_of }

// An answer with its text made ready to search, which is too slow to do at each keystroke.
pub type Searchable { pub readonly answer: Answer, text: Text }
  claim @text == text_of(@answer)

pub fn searchable(answers: [Answer]) -> List<Searchable> {
  claim result.map(entry => entry.answer) == answers

  answers.map(answer => Searchable { answer, text: text_of(answer) })
}

// Returns the answers that have every word and number of the query, in any order.
pub fn search(entries: [Searchable], query: Str) -> List<Answer> {
  spec answers = entries.map(entry => entry.answer)

  // No precedent is left out, made up or listed twice.
  claim result == answers.filter(answer => has_all(text_of(answer), words_of(query)))

  words = words_of(query)
  var found = List<Answer>()
  for at, entry in entries {
    invariant found == answers[..at].filter(answer => has_all(text_of(answer), words))

    if has_all(entry.text, words) { found.push(entry.answer) }
  }

  found
}

// "50 400" looks just like the two numbers "480 240", so a run of words may be found as one. An
// answer has them all if some way of cutting them into runs gets from the first word to the last.
fn has_all(text: Str, words: [Text]) -> Bool {
  // Having each word is enough, and no word is ever passed over.
  claim if every at in 0..words.size { has_run(text, words, at, at + 1) } { result }
  claim if result {
    every at in 0..words.size { is_in_a_run(text, words, at) }
  }

  if words.is_empty() { return true }
  var is_found_up_to = List.filled_by(words.size + 1, place => place == 0)
  for start in 0..words.size {
    invariant every place, is_found in is_found_up_to {
      if is_found {
        every at in 0..place { is_in_a_run(text, words, at) }
      }
    }

    if not is_found_up_to[start] { continue }
    for end in start + 1..=words.size {
      run = run_of(words[start..end])
      if not text.contains(run) { break }
      if has_whole(text, run) { is_found_up_to[end] = true }
    }
  }

  is_found_up_to[words.size]
}

// This has 1.7 × 10⁻⁵ both as it's written and in full, so "10^-5" and "0.000017" each find it.
// If it's hers, it has "480 240" both as one number and as two.
fn text_of(answer: Answer) -> Text {
  reasons = answer.rulings.map(ruling => ruling.reason).join("\n")
  slips = answer.rulings.filter_map(ruling => ruling.slip).map(slip => slip.label).join("\n")
  text = "{answer.id}\n{answer.words()}\n{reasons}\n{slips}"
  written = if answer.is_mine() { plain_with_parts(text) } else { plain(text) }
  "{written}\n{in_full(written)}"
}

fn run_of(words: [Text]) -> Text { plain(words.join(" ")) }

spec fn has_run(text: Str, words: [Text], start: Int, end: Int) -> Bool {
  0 <= start < end <= words.size and has_whole(text, run_of(words[start..end]))
}

spec fn is_in_a_run(text: Str, words: [Text], at: Int) -> Bool {
  any start in 0..=at {
    any end in at + 1..=words.size { has_run(text, words, start, end) }
  }
}

// The start of a word will do, but not part of a number, since 50 400 is no precedent for 504 000.
fn has_whole(text: Str, run: [u8]) -> Bool {
  claim result == any at in 0..=text.size { is_whole_at(text, run, at) }

  var from = 0
  while text.bytes[from..].find_bytes(run) is some(offset) {
    // Every earlier occurrence split a number, or began inside a word.
    invariant every before in 0..from { not is_whole_at(text, run, before) }

    at = from + offset
    splits_number = is_inside_number(text, at) or is_inside_number(text, at + run.size)
    if not splits_number and not is_inside_word(text, at) { return true }
    from = at + 1
  }

  false
}

spec fn is_whole_at(text: Str, run: [u8], at: Int) -> Bool {
  appears_at(text, run, at)
    and not is_inside_word(text, at)
    and not is_inside_number(text, at)
    and not is_inside_number(text, at + run.size)
}
