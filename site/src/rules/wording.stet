// Compares what two candidates wrote, whatever notation each of them used.
import ./notation { is_letter, keyboard_form }
import ./standard_form { in_full, standard_forms }

// Returns the text as it would be typed, so that "1.5 × 504 000" is "1.5 * 504000".
pub fn plain(text: Str) -> Text { join_thousands(keyboard_form(text), "") }

// Returns her own text as `plain` does, followed by the parts of each loose number.
pub fn plain_with_parts(text: Str) -> Text {
  (typed, loose) = find_loose_numbers(text)
  join_thousands("{typed}\n{loose.join("\n")}", "")
}

// Whatever may still belong to a number after its groups, which is decimals or a power of ten.
const number_ending = ascii_set("0123456789,. *^-")

// A loose number, such as her "480 240", may be one or several. Its digits are grouped by ordinary
// spaces, and no group begins with 0. This returns the text in keyboard form, and each loose number
// with its ending, and with tabs between its groups. No number carries on past a tab.
fn find_loose_numbers(text: Str) -> (Text, List<Text>) {
  // The keyboard form makes all spaces alike, so the ordinary ones are marked first.
  marked = keyboard_form(text.replace("\t", "\n").replace(" ", "\t"))
  typed = marked.replace("\t", " ")

  var places = List<(Int, Int)>(), end = 0
  while typed.bytes[end..].find_in(digits) is some(offset) {
    start = end + offset
    end = typed.bytes.skip(start, digits)
    while end < typed.size and is_thousands_gap(typed.bytes, end) { end += 4 }
    groups = marked[start..end]
    if groups.has('\t') and not "\t{groups}".contains("\t0") { places.push((start, end)) }
  }

  loose = List.filled_by(places.size, at => {
    (from, to) = places[at]
    rest = typed[to..(places.get(at + 1)?.0 else typed.size)]
    "{marked[from..to]}{rest[..rest.bytes.skip(0, number_ending)]}"
  })

  (typed, loose)
}

// Makes the gaps in a number such as 504 000 unbreakable, which tells them from other spaces.
pub fn tie_thousands(text: Str) -> Text { join_thousands(text, "\u{a0}") }

// Keeps a number such as 504 000 or 1.7 × 10⁻⁵ from being broken over two lines. Only spaces are
// changed, so the text reads just as it was typed.
pub fn unbroken(text: Str) -> Text {
  tied = spaces_in_standard_form(text)
  var kept = List<u8>()
  for at, byte in text.bytes {
    is_inside = byte == ' ' and (tied.has(at) or is_thousands_gap(text.bytes, at))
    if is_inside { kept.extend("\u{a0}") } else { kept.push(byte) }
  }

  kept.utf8_lossy()
}

fn spaces_in_standard_form(text: Str) -> Set<Int> {
  if not text.contains("10") { return Set() }  // Most texts needn't be read for standard form.

  // The text is spelled a word at a time, to keep track of where each space came from.
  var typed = "", origins = Map<Int, Int>(), at = 0
  for word in text.split(' ') {
    typed.add(keyboard_form(word))
    origins[typed.size] = at + word.size
    typed.push(' ')
    at += word.size + 1
  }

  // Filling a number's gaps with a digit makes it whole, and moves nothing.
  forms = standard_forms(join_thousands(typed, "0"))
  var spaces = Set<Int>()
  for form in forms {
    for place in form.start..form.end {
      if origins.get(place) is some(origin) { spaces.add(origin) }
    }
  }

  spaces
}

fn join_thousands(text: Str, joint: Str) -> Text {
  var joined = List<u8>()
  for at, byte in text.bytes {
    if is_thousands_gap(text.bytes, at) { joined.extend(joint) } else { joined.push(byte) }
  }

  joined.utf8_lossy()
}

const digits = ascii_set("0123456789")

// The gap has three digits after it, and up to three before it that aren't decimals or a power. So
// "50 400" is one number, while "4200 100", "1.5 300" and "v^2 250" have two.
fn is_thousands_gap(bytes: [u8], at: Int) -> Bool {
  if bytes[at] is not ' ' | ',' or bytes.skip(at + 1, digits) != at + 4 { return false }
  start = (bytes[..at].find_last_where(byte => not byte.is_digit()) else -1) + 1
  is_power = bytes[..start].ends_with("^") or bytes[..start].ends_with("^-")
  1 <= at - start <= 3 and not is_decimal_point(bytes, start - 1) and not is_power
}

fn is_decimal_point(bytes: [u8], at: Int) -> Bool {
  0 < at < bytes.size - 1
    and bytes[at] == '.'
    and bytes[at - 1].is_digit()
    and bytes[at + 1].is_digit()
}

// Whether a cut just before `at` would split a number, in text that's already plain.
pub fn is_inside_number(bytes: [u8], at: Int) -> Bool {
  (0 < at < bytes.size and bytes[at - 1].is_digit() and bytes[at].is_digit())
    or is_decimal_point(bytes, at - 1)
    or is_decimal_point(bytes, at)
}

// Whether a cut just before `at` would have a letter on each side, in text that's already plain.
pub fn is_inside_word(text: Str, at: Int) -> Bool {
  var before = text.slice(0, at) else return false
  var after = text[at..]
  before.next_back().map(is_letter) == true and after.next_char().map(is_letter) == true
}

type Kind = letter | digit | gap

fn kind_of(char: Char) -> Kind {
  if is_letter(char) { :letter } else if char.is_digit() { :digit } else { :gap }
}

// Returns the distinct words and numbers in the text. "1.5kg" has two of them, and "5.0 × 10⁵" has
// just 500000. "480 240" is one number, unless the terms that it's being compared `against` have
// only its parts.
pub fn terms(text: Str, against: Set<Text> = Set()) -> Set<Text> { Wording(text).terms(against) }

// A text that has been cut into words and numbers, ready to be compared with many others.
pub type Wording { words: Set<Text> }

pub fn Wording.new(text: Str) -> Wording { Wording { words: Set.of(cut_up(keyboard_form(text))) } }

// The gaps inside a number are kept, as unbreakable ones.
fn cut_up(typed: Str) -> List<Text> {
  var spaced = "", previous = Kind.gap
  chars = in_full(tie_thousands(typed)).chars.list()
  for at, char in chars {
    is_between_digits = previous == :digit and chars.get(at + 1)?.is_digit() == true
    kind = if char is '.' | '\u{a0}' and is_between_digits { previous } else { kind_of(char) }
    if kind != previous { spaced.push(' ') }
    if kind != :gap { spaced.push_char(char) }
    previous = kind
  }

  spaced.words().list().map(word => Text(word))
}

fn Wording.terms(self, against: Set<Text>) -> Set<Text> {
  var found = Set<Text>()
  for word in @words {
    if not word.contains("\u{a0}") {
      found.add(word)
      continue
    }

    groups = word.split_text("\u{a0}").list()
    for term in cut_into(against, groups) else [groups.join("")] { found.add(term) }
  }

  found
}

// Reads groups of digits as a run of known numbers, taking the longest that fits each time.
fn cut_into(known: Set<Text>, groups: [Str]) -> List<Text>? {
  var numbers = List<Text>(), start = 0
  while start < groups.size {
    var number = "", end = start
    for at in start..groups.size {
      number.add(groups[at])
      if not known.any(term => term.starts_with(number)) { break }
      if known.has(number) { end = at + 1 }
    }

    if end == start { return none }
    numbers.push(groups[start..end].join(""))
    start = end
  }

  numbers
}

// Of all the terms in either text, the percentage that are in both, rounded down.
pub fn likeness(first: Set<Text>, second: Set<Text>) -> Int {
  spec in_both = first.count(term => second.has(term))
  spec in_either = second.size + first.count(term => not second.has(term))
  claim result == if in_either == 0 { 0 } else { 100 * in_both / in_either }
  claim 0 <= result <= 100

  // Nothing is called a full match while it lacks one of the terms.
  claim if result == 100 {
    every term in first { second.has(term) }
  }

  shared = first.count(term => second.has(term))
  proof pigeonhole(first.keys().filter(term => second.has(term)), term => term, second.keys())
  all = first.size + second.size - shared
  if all == 0 { 0 } else { 100 * shared / all }
}

// The two readings of a loose number.
data Loose { whole: Text, parts: List<Text> }

// A row's words and numbers. `possible` has the firm ones, and both readings of each loose one.
pub type RowTerms { firm: Set<Text>, loose: List<Loose>, possible: Set<Text> }

pub fn RowTerms.new(text: Str, is_mine: Bool) -> RowTerms {
  if not is_mine {
    firm = terms(text)
    return RowTerms { firm, loose: [], possible: firm }
  }

  (typed, numbers) = find_loose_numbers(text)
  loose = numbers.map(number => Loose {
    whole: solid_terms(number.replace("\t", " "))[0],
    parts: solid_terms(number)[..=number.count("\t")],
  })

  // A loose number's whole is firm too if she also wrote it somewhere else.
  var firm = solid_terms(typed)
  var possible = Set.of(firm)
  for number in loose {
    _ = firm.swap_remove(firm.find(number.whole) else panic("a loose number isn't in its text"))
    for part in number.parts { possible.add(part) }
  }

  RowTerms { firm: Set.of(firm), loose, possible }
}

fn solid_terms(typed: Str) -> List<Text> { cut_up(typed).map(word => word.replace("\u{a0}", "")) }

// Each loose number is read as the typed answer has it, which may be both ways, or else as one.
fn RowTerms.terms(self, typed: Set<Text>) -> Set<Text> {
  var found = @firm
  for number in @loose {
    is_whole = typed.has(number.whole)
    parts_typed = number.parts.count(part => typed.has(part))
    is_parted = if is_whole { parts_typed == number.parts.size } else { parts_typed > 0 }
    if is_whole or not is_parted { found.add(number.whole) }
    if is_parted {
      for part in number.parts { found.add(part) }
    }
  }

  found
}

// She leaves out signs and line breaks as she types, so the row settles where her numbers end. If
// it's one of hers, the typed answer then does the same for it.
pub fn Wording.likeness_to(self, written: RowTerms) -> Int {
  typed = @terms(written.possible)
  likeness(typed, written.terms(typed))
}
