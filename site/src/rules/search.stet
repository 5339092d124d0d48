// Looks for words in what the candidates wrote, and in the senior team's reasons.
import ./marking { Answer }
import ./wording { plain }

// Returns the answers that have every word of the query, in any order.
pub fn search(answers: [Answer], query: Str) -> List<Answer> {
  // Each word is read alone, so that "480 240" is two numbers. The spaces let an "x" mean times.
  words: List<Text> = query.words().list().map(word => Text(plain(" {word} ").trim()))
  answers.filter(answer => words.is_empty() or has_all(answer, words))
}

fn has_all(answer: Answer, words: [Text]) -> Bool {
  reasons = answer.rulings.map(ruling => ruling.reason).join("\n")
  text = plain("{answer.id}\n{answer.words()}\n{reasons}")
  words.all(word => text.contains(word))
}
