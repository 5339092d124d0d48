import unicode
import ../helpers/looking_up { finds, likeness_of_hers }
import ../helpers/small_answers { marked }
import ../helpers/written_numbers { Gap, Grouped }
import ../pack/pack
import ./line_breaks { unbroken }
import ./marking { Phrase, Ruling }
import ./slips { Slip }
import ./wording { terms }

fn found(query: Str) -> List<Int> {
  answers = [
    marked(71, "+", words: "E = 1.5 × 80 = 504 000 J"),
    Answer {
      ..marked(72, "", words: "Drag"),
      rulings: [Ruling { is_given: true, reason: "It’s fine." }],
    },
    Answer { ..marked(73, "+"), lines: [[Phrase { text: "60" }], [Phrase { text: "480" }]] },
  ]
  search(searchable(answers), query).map(answer => answer.id)
}

test "a blank search finds everything" { expect found(each("", "  ")) == [71, 72, 73] }

test "it reads the number, the words and the reasons, however they're typed" {
  expect found(each("71", "504000", "504,000", "504 000", "1.5 x 80")) == [71]
  expect found("it's DRAG") == [72]
  expect found("drag 504") == []
}

test "numbers on two lines aren't run together" {
  expect found(each("480", "60 480")) == [73]
  expect found("60480") == []
}

test finds {
  "504 000", "504 J and 3000 J"         => false
  "504 000", "504 000 000"              => false
  "50400", "504 000"                    => false
  "400", "50 400"                       => false
  "5", "1.5"                            => false
  "1", "1.5"                            => false
  "1.5", "11.5 or 1.55"                 => false
  "1.5", "11.5 or 1.5kg"                => true
  "80", "It is 80."                     => true
  "80 504 000 J", "J: 504,000 from 80"  => true
  "240 480", "480 → 240"                => true
  "1.5 X 80", "1.5 × 80"                => true
  "weight\u{a0}drag", "drag = weight"   => true
  "m/s", "mass = 6/2"                   => false
  "10^-5", "10⁶ − 5"                    => false
  "MP2", "2 amps"                       => false
  "isn't", "it isn"                     => false
  "chute", "Parachutes"                 => false
  "para", "Parachutes"                  => true
  "kg", "1.5kg"                         => true
  "2", "MP2"                            => true
  "°C", "J/kg°C"                        => true
  "100-20", "100 and 20"                => false
  "v−u", "v and u"                      => false
  "v-u", "v − u"                        => true
  "<air resistance>.", "air resistance" => true
  "drag > weight", "drag = weight"      => false
  "v<5 or v>8", "v is 5 or 8"           => false
  "5 × [10^3]", "5 × [10^3]"            => true
}

fn found_in_pack(query: Str) -> List<Int> {
  search(searchable(pack.answers), query).map(answer => answer.id)
}

test "a long number lists just the samples that have it" {
  expect found_in_pack(each("50 400", "50400", "50,400", "50\u{a0}400", " 50  400 ")) == [104, 120]
  expect found_in_pack("504 000") == [101, 102, 104, 105, 108, 109, 115, 116]
  expect found_in_pack("504 000 000") == [106]
  expect found_in_pack("480 240") == [601, 602, 603, 614]
}

test "a gap may be inside a number or between two, but a comma is inside one" {
  expect found_in_pack("6300") == [117] and found_in_pack("300 6").size == 13
  expect found_in_pack("6 300") == found_in_pack("6300") + found_in_pack("300 6")
  expect found_in_pack("480,240") == []
}

test "standard form lists the samples that have its value, however they wrote it" {
  expect found_in_pack(each("5.04 × 10⁵", "5.04 x 10^5"))
    == [101, 102, 104, 105, 108, 109, 115, 116]
  expect found_in_pack(each("5.0 x 10^-3", "0.005")) == [302, 304, 307, 311, 312, 314, 315, 316]
  expect found_in_pack("500000") == [112]
  expect found_in_pack(each("0.000017", "1.7 x 10^-5")) == [315]
  expect found_in_pack("1.7 x 10^5") == []
}

test "a search that isn't in standard form finds what was written" {
  expect found_in_pack(each("10^-5", "10⁻⁵", "x 10^-5", "1.7")) == [315]
  expect found_in_pack("14.0") == [511]
}

test "a word is found by its start, and not by its middle" {
  expect found_in_pack("KE") == [112, 510, 511]
  expect found_in_pack("resist") == [204, 205, 215, 216]
  expect found_in_pack("ion") == []
}

test "working is found when it's typed with no spaces, or with punctuation" {
  expect found_in_pack("6/1200") == [302, 304, 307, 311, 312, 313, 314, 315, 316, 318]
  expect found_in_pack("1.5x420") == [120]
  expect found_in_pack("1500mC") == [305]
  expect found_in_pack("630 000.") == [103, 110]
  expect found_in_pack("upthrust, weight") == [208]
  expect found_in_pack("\"whizz about\"") == [409]
}

test "brackets, an ellipsis, a long dash or a hyphen doesn't empty the search" {
  expect found_in_pack("carried-forward").size == 41
  expect found_in_pack("air-resistance") == [204, 205, 215, 216]
  expect found_in_pack(each("faster…", "[faster]")).size == 19
  expect found_in_pack("faster — walls").size == 9
}

test "a minus sign or a unit's slash is still looked for" {
  expect ["half-life", "m/s", "100 - 20"].map(query => found_in_pack(query).size) == [6, 11, 7]
  expect found_in_pack("10^-5") == [315]
  expect found_in_pack("5.0 x 10^–3") == found_in_pack("0.005")
}

test "a dash or an angle bracket is a space or a sign, depending on what's beside it" {
  spaced = found_in_pack("drag weight")
  expect spaced.size == 14
  expect found_in_pack(each("<drag> weight", "drag—weight", "drag-weight")) == spaced
  expect found_in_pack("drag = weight") == [209]
  for query in ["drag > weight", "drag - weight", "drag\u{2212}weight"] {
    expect found_in_pack(query) == []
  }

  expect found_in_pack("10^\u{2013}5") == [315]
}

test "every sample is found by its number, and by any line or reason that's copied from it" {
  for answer in pack.answers {
    var queries = answer.rulings.map(ruling => ruling.reason)
    queries.push("{answer.id}")
    for line in answer.words().lines() { queries.push(line) }
    expect queries.filter(query => search(searchable([answer]), query).is_empty()) == []
    expect queries.filter(query => search(searchable([answer]), unbroken(query)).is_empty()) == []
  }
}

// Most of these can be mistaken for part of another. `groups` are the digits between the gaps.
table Number   | groups: Str {
  five         | "5"
  fifty        | "50"
  decimal      | "5.04"
  hundreds     | "504"
  thousands    | "4 000"
  zero_dropped | "50 400"
  right        | "504 000"
  grams        | "504 000 000"
}

type Written = List<(Number, Gap)> where it.size <= 4

fn write(numbers: Written) -> Text {
  numbers.map(((number, gap)) => "{number.groups.replace(" ", gap.sign)} J ").join("")
}

test "it finds just the numbers that were written, in any notation" (
  written: Written,
  sought: Written,
) {
  has_each = sought.all(((number, _)) => written.any(((other, _)) => other == number))
  expect finds(write(sought), write(written)) == has_each
}

test "grouped digits are found as one number, and in her words or reasons as several too" (
  written: List<Grouped>,
  others: List<Grouped>,
  is_mine: Bool,
  is_reason: Bool,
) {
  text = written.map(number => number.written()).join(" J; ")
  rulings = [Ruling { is_given: true, reason: if is_reason { text } else { "" } }]
  id = if is_mine { 9001 } else { 7 }
  entries =
    searchable([Answer { ..marked(id, "", words: if is_reason { "" } else { text }), rulings }])

  var numbers = written.map(number => number.as_one())
  if is_mine {
    numbers.extend(written.flat_map(number => number.as_several()))
  }

  for other in written + others {
    for sought in other.as_several() + [other.as_one()] {
      expect (sought, search(entries, sought).size)
        == (sought, if numbers.has(sought) { 1 } else { 0 })
    }
  }
}

table Sign | printed: Str | typed: Str {
  times    | "×"          | "x"
  star     | "×"          | "*"
  over     | "÷"          | "/"
  less     | "−"          | "-"
  plus     | "+"          | "+"
  equals   | "="          | "="
}

table Unit | text: Str {
  joules   | "J"
  speed    | "m/s"
  degrees  | "°C"
}

table Punctuation | opening: Str | closing: Str {
  bare            | ""           | ""
  comma           | ""           | ","
  stop            | ""           | "."
  semicolon       | ""           | ";"
  quotes          | "“"          | "”"
  single_quotes   | "'"          | "'"
  brackets        | "("          | ")"
}

data Step { number: Number, unit: Unit?, sign: Sign }
type Working = List<Step> where it.size <= 4

// How one person lays out a line of working.
data Hand { gap: Gap, is_spaced: Bool, is_typed: Bool, punctuation: Punctuation }

fn Hand.write(self, steps: Working, last: Number) -> Text {
  var pieces = List<Text>()
  for step in steps {
    pieces.push(step.number.groups.replace(" ", @gap.sign))
    sign = if @is_typed { step.sign.typed } else { step.sign.printed }

    // Nobody could read the x of "5Jx4" as a sign.
    if step.unit is some(unit) {
      pieces.push(if sign == "x" { "{unit.text} " } else { unit.text })
    }

    pieces.push(sign)
  }

  pieces.push(last.groups.replace(" ", @gap.sign))
  working = pieces.join(if @is_spaced { " " } else { "" })
  "{@punctuation.opening}{working}{@punctuation.closing}"
}

test "working is found by its numbers, however she and the candidate laid it out" (
  steps: Working,
  written: Number,
  sought: Number,
  candidate: Hand,
  examiner: Hand,
) {
  has_each = sought == written or steps.any(step => step.number == sought)
  expect finds(examiner.write(steps, sought), candidate.write(steps, written)) == has_each
}

// With so few letters, one word often turns up inside another.
table Letter | written: Str | typed: Str {
  k          | "k"          | "K"
  e          | "É"          | "e"
  theta      | "θ"          | "Θ"
}

table Joint | sign: Str {
  space     | " "
  line      | "\n"
  hyphen    | "-"
  slash     | "/"
  degree    | "°"
  digit     | "2"
}

type Word = List<Letter> where 1 <= it.size <= 3

test "a word is found just if one of the candidate's words starts with it" (
  written: List<(Joint, Word)>,
  sought: Word,
) {
  words =
    written.map(((joint, word)) => "{joint.sign}{word.map(letter => letter.written).join("")}")
  starts_one =
    written.any(((_, word)) => sought.size <= word.size and word[..sought.size] == sought)
  expect finds(sought.map(letter => letter.typed).join(""), words.join("")) == starts_one
}

table Sought | text: Str     | is_word: Bool {
  drag       | "drag"        | true
  unknown    | "x"           | true
  accented   | "cafe\u{301}" | true
  greek      | "Δθ"          | true
  speed      | "m/s"         | true
  tens       | "50"          | false
  hundreds   | "400"         | false
  power      | "10^-5"       | false
}

type Line = List<Sought> where it.size <= 4
type Query = List<(Sought, u8)> where it.size <= 6

test "a bracket, an ellipsis, a long dash or a hyphen between letters finds what a space does" (
  written: Line,
  sought: Query,
) {
  marks = "( ) [ ] \{ } ⟨ ⟩ 【 】 （ … ... – — - \u{2010} \u{2011}".words().list()
  var punctuated = ""
  for at, (part, pick) in sought {
    mark = marks[Int(pick) % marks.size]
    is_hyphen = mark is "-" | "\u{2010}" | "\u{2011}"
    is_between_letters = part.is_word and sought.get(at + 1)?.0.is_word == true
    punctuated.add("{part.text}{if is_hyphen and not is_between_letters { " " } else { mark }}")
  }

  spaced = sought.map(((part, _)) => part.text).join(" ")
  words = written.map(part => part.text).join(" ")
  expect finds(punctuated, spaced) and finds(punctuated, punctuated)

  // Standard form is one number, which punctuation cuts up, as it does in "10^(5)".
  if spaced.contains("0 x 10^") or spaced.contains("5 x 10^") { return }
  expect finds(punctuated, words) == finds(spaced, words) and finds(spaced, punctuated)
}

test "every bracket that Unicode has counts as a space" {
  for code in 0..0x10000 {
    char = Char.of(code) else continue
    if unicode.category(char) is not :open_punctuation | :close_punctuation { continue }
    expect (char, finds("{char}drag{char}weight{char}", "weight, drag")) == (char, true)
  }
}

test "an answer is found by the name of each of its slips, whether or not it cost a point" (
  verdicts: List<(Bool, Slip?)>,
) {
  rulings = verdicts.map(((is_given, slip)) => Ruling { is_given, reason: "", slip })
  answer = Answer { ..marked(7, ""), rulings }
  names = verdicts.filter_map(((_, slip)) => slip).map(slip => slip.label.lower_ascii()).join(" ")
  for slip in Slip.all {
    sought = slip.label.lower_ascii()
    has_each_word = sought.words().list().all(word => names.words().list().has(word))
    expect search(searchable([answer]), slip.label).has(answer) == has_each_word
  }
}

test "no query makes it panic" (query: Text, words: Text) { _ = finds(query, words) }

// What she keeps is read again at every visit, so words that caused a panic would spoil the page.
test "any jumble of notation that she keeps can be drawn, and found by its number" (
  picks: List<u8>,
) {
  parts =
    "10| |,|.|000|5| 240|\t|x|×|^|-|⁻|⁵|½|Δ|é|\u{301}|\u{a0}|\u{2009}|\n| × 10^99".split('|').list()
  words = picks.map(pick => parts[Int(pick) % parts.size]).join("")
  answer = marked(9001, "+", words: words)
  expect search(searchable([answer]), "9001") == [answer]
  expect unbroken(words).replace("\u{a0}", " ") == words.replace("\u{a0}", " ")
  expect terms(words).all(term => not term.is_empty())
  expect terms(words).is_empty() or likeness_of_hers(words, words) == 100
}
