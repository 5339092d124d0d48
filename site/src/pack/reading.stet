// Reads the sample pack, which is plain text so that the senior team could keep it themselves.
// Each file has a question and then its answers, with a blank line before each answer.
//
//     question 1: Title
//     What the candidates were asked.
//     point: Title | What the scheme asks for | The usual reason for giving it
//
//     answer 101
//     > The candidate's words, [1 with those that point 1 was judged on] in brackets.
//     1 withheld missing_unit: The reason.
//
// A ruling's slip is optional. A plain "1 given" takes the point's usual reason.
import ../rules/marking { Answer, Phrase, Point, Question, Ruling }
import ../rules/sample_pack { Misfit, Pack }
import ../rules/slips { Slip }

pub data Unreadable { line: Text, problem: Text }

pub fn read_pack(files: [Str]) -> Pack {
  var pack = Pack()
  for file in files { add_file(edit pack, file) }
  pack
}

fn add_file(edit pack: Pack, file: Str) {
  blocks = file.trim().split_text("\n\n").list()
  head = blocks[0].lines()
  [heading, prompt, _, ..] = head else fail unreadable(blocks[0], "needs a prompt and a point")
  (label, title) = heading.cut(':')
  number = read_number(label, "question")

  points = head[2..].map(line => read_point(line))
  question = Question { number, title: (title else "").trim(), prompt, points }
  pack.add_question(question) catch misfit { fail unreadable(heading, problem_of(misfit)) }

  for block in blocks[1..] {
    answer = read_answer(block, number, points)
    pack.add_answer(answer) catch misfit {
      fail unreadable("answer {answer.id}", problem_of(misfit))
    }
  }
}

table problem_of(misfit: Misfit) -> Str {
  :repeated         => "is repeated"
  :number_too_high  => "has a number that's kept for the examiner's own answers"
  :no_such_question => "names no question"
  :too_few_rulings  => "leaves a point unmarked"
  :too_many_rulings => "has a ruling too many"
  :no_such_point    => "names no point"
  :bracketed_twice  => "brackets a point twice"
}

fn read_number(line: Str, word: Str) -> Int {
  line.strip_prefix("{word} ")?.parse_digits(10)
    else fail unreadable(line, "should be \"{word} N\"")
}

fn read_point(line: Str) -> Point {
  parts = (line.strip_prefix("point: ") else "").split_text(" | ").list()
  [title, scheme, usual_reason] = parts else fail unreadable(line, "isn't a point")
  Point { title, scheme, usual_reason }
}

fn read_answer(block: Str, question: Int, points: [Point]) -> Answer {
  (heading, body) = block.trim().cut('\n')
  var answer = Answer { id: read_number(heading, "answer"), question, lines: [], rulings: [] }
  for line in (body else "").lines() {
    if line.strip_prefix("> ") is some(words) {
      answer.lines.push(read_phrases(words, points.size))
    } else {
      index = answer.rulings.size
      point = points.get(index) else fail unreadable(line, "is a ruling too many")
      answer.rulings.push(read_ruling(line, index + 1, point.usual_reason))
    }
  }

  if answer.lines.is_empty() { fail unreadable(heading, "has no words") }
  answer
}

fn read_phrases(line: Str, point_count: Int) -> List<Phrase> {
  pieces = line.split('[').list()
  var phrases: List<Phrase> = [Phrase { text: pieces[0] }]
  for piece in pieces[1..] {
    (inside, some(after)) = piece.cut(']') else fail unreadable(line, "has an open bracket")
    (label, text) = inside.cut(' ')
    number = label.parse_digits(10) else fail unreadable(line, "names no point")
    if not (1 <= number <= point_count) { fail unreadable(line, "names no point") }
    words = text else ""
    if words.is_blank() { fail unreadable(line, "brackets no words") }
    phrases.push(Phrase { text: words, point: number - 1 })
    phrases.push(Phrase { text: after })
  }

  if phrases.any(phrase => phrase.text.has(']')) { fail unreadable(line, "has a stray bracket") }
  phrases.filter(phrase => not phrase.text.is_empty())
}

fn read_ruling(line: Str, number: Int, usual_reason: Str) -> Ruling {
  rest = line.strip_prefix("{number} ") else fail unreadable(line, "should rule on point {number}")
  if rest == "given" { return Ruling { is_given: true, reason: usual_reason } }

  (head, tail) = rest.cut(':')
  reason = (tail else "").trim()
  if reason.is_empty() { fail unreadable(line, "needs a reason") }

  (verdict, slip_name) = head.cut(' ')
  if verdict is not "given" | "withheld" { fail unreadable(line, "is neither given nor withheld") }
  slip = slip_name.map(name => Slip.from_name(name) else fail unreadable(line, "names no slip"))
  Ruling { is_given: verdict == "given", reason, slip }
}

fn unreadable(line: Str, problem: Str) -> Unreadable { Unreadable { line, problem } }
