// Compares what two candidates wrote, whatever notation each of them used.
import ./notation { is_letter, keyboard_form }
import ./standard_form { in_full, standard_forms }

// Returns the text as it would be typed, so that "1.5 × 504 000" is "1.5 * 504000".
pub fn plain(text: Str) -> Text { join_thousands(keyboard_form(text), "") }

// Makes the gaps in a number such as 504 000 unbreakable, which tells them from other spaces.
pub fn tie_thousands(text: Str) -> Text { join_thousands(text, "\u{a0}") }

// Keeps a number such as 504 000 or 1.7 × 10⁻⁵ from being broken over two lines. Only spaces are
// changed, so the text reads just as it was typed.
pub fn unbroken(text: Str) -> Text {
  tied = spaces_in_standard_form(text)
  var kept = List<u8>()
  for at, byte in text.bytes {
    is_inside = byte == ' ' and (tied.has(at) or is_thousands_gap(text.bytes, at))
    if is_inside { kept.extend("\u{a0}") } else { kept.push(byte) }
  }

  kept.utf8_lossy()
}

fn spaces_in_standard_form(text: Str) -> Set<Int> {
  if not text.contains("10") { return Set() }  // Most texts needn't be read for standard form.

  // The text is spelled a word at a time, to keep track of where each space came from.
  var typed = "", origins = Map<Int, Int>(), at = 0
  for word in text.split(' ') {
    typed.add(keyboard_form(word))
    origins[typed.size] = at + word.size
    typed.push(' ')
    at += word.size + 1
  }

  // Filling a number's gaps with a digit makes it whole, and moves nothing.
  forms = standard_forms(join_thousands(typed, "0"))
  var spaces = Set<Int>()
  for form in forms {
    for place in form.start..form.end {
      if origins.get(place) is some(origin) { spaces.add(origin) }
    }
  }

  spaces
}

fn join_thousands(text: Str, joint: Str) -> Text {
  var joined = List<u8>()
  for at, byte in text.bytes {
    if is_thousands_gap(text.bytes, at) { joined.extend(joint) } else { joined.push(byte) }
  }

  joined.utf8_lossy()
}

const digits = ascii_set("0123456789")

// The gap has three digits after it, and up to three before it that aren't decimals or a power. So
// "50 400" is one number, while "4200 100", "1.5 300" and "v^2 250" have two.
fn is_thousands_gap(bytes: [u8], at: Int) -> Bool {
  if bytes[at] is not ' ' | ',' or bytes.skip(at + 1, digits) != at + 4 { return false }
  start = (bytes[..at].find_last_where(byte => not byte.is_digit()) else -1) + 1
  is_power = bytes[..start].ends_with("^") or bytes[..start].ends_with("^-")
  1 <= at - start <= 3 and not is_decimal_point(bytes, start - 1) and not is_power
}

fn is_decimal_point(bytes: [u8], at: Int) -> Bool {
  0 < at < bytes.size - 1
    and bytes[at] == '.'
    and bytes[at - 1].is_digit()
    and bytes[at + 1].is_digit()
}

// Whether a cut just before `at` would split a number, in text that's already plain.
pub fn is_inside_number(bytes: [u8], at: Int) -> Bool {
  (0 < at < bytes.size and bytes[at - 1].is_digit() and bytes[at].is_digit())
    or is_decimal_point(bytes, at - 1)
    or is_decimal_point(bytes, at)
}

// Whether a cut just before `at` would have a letter on each side, in text that's already plain.
pub fn is_inside_word(text: Str, at: Int) -> Bool {
  var before = text.slice(0, at) else return false
  var after = text[at..]
  before.next_back().map(is_letter) == true and after.next_char().map(is_letter) == true
}

type Kind = letter | digit | gap

fn kind_of(char: Char) -> Kind {
  if is_letter(char) { :letter } else if char.is_digit() { :digit } else { :gap }
}

// Returns the distinct words and numbers in the text. "1.5kg" has two of them, and "5.0 × 10⁵" has
// just 500000. "480 240" is one number, unless the terms that it's being compared `against` have
// only its parts.
pub fn terms(text: Str, against: Set<Text> = Set()) -> Set<Text> { Wording(text).terms(against) }

// A text that has been cut into words and numbers, ready to be compared with many others.
pub type Wording { words: Set<Text> }

pub fn Wording.new(text: Str) -> Wording {
  var spaced = "", previous = Kind.gap
  chars = in_full(tie_thousands(keyboard_form(text))).chars.list()
  for at, char in chars {
    is_between_digits = previous == :digit and chars.get(at + 1)?.is_digit() == true
    kind = if char is '.' | '\u{a0}' and is_between_digits { previous } else { kind_of(char) }
    if kind != previous { spaced.push(' ') }
    if kind != :gap { spaced.push_char(char) }
    previous = kind
  }

  Wording { words: Set.of(spaced.words().list().map(word => Text(word))) }
}

fn Wording.terms(self, against: Set<Text>) -> Set<Text> {
  var found = Set<Text>()
  for word in @words {
    if not word.contains("\u{a0}") {
      found.add(word)
      continue
    }

    groups = word.split_text("\u{a0}").list()
    for term in cut_into(against, groups) else [groups.join("")] { found.add(term) }
  }

  found
}

// Reads groups of digits as a run of known numbers, taking the longest that fits each time.
fn cut_into(known: Set<Text>, groups: [Str]) -> List<Text>? {
  var numbers = List<Text>(), start = 0
  while start < groups.size {
    var number = "", end = start
    for at in start..groups.size {
      number.add(groups[at])
      if not known.any(term => term.starts_with(number)) { break }
      if known.has(number) { end = at + 1 }
    }

    if end == start { return none }
    numbers.push(groups[start..end].join(""))
    start = end
  }

  numbers
}

// Of all the terms in either text, the percentage that are in both, rounded down.
pub fn likeness(first: Set<Text>, second: Set<Text>) -> Int {
  spec in_both = first.count(term => second.has(term))
  spec in_either = second.size + first.count(term => not second.has(term))
  claim result == if in_either == 0 { 0 } else { 100 * in_both / in_either }
  claim 0 <= result <= 100

  // Nothing is called a full match while it lacks one of the terms.
  claim if result == 100 {
    every term in first { second.has(term) }
  }

  shared = first.count(term => second.has(term))
  proof pigeonhole(first.keys().filter(term => second.has(term)), term => term, second.keys())
  all = first.size + second.size - shared
  if all == 0 { 0 } else { 100 * shared / all }
}

// She leaves out signs and line breaks as she types, so the row settles where her numbers end.
pub fn Wording.likeness_to(self, written: Set<Text>) -> Int { likeness(@terms(written), written) }
