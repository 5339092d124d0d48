// Spells a candidate's symbols as a keyboard would, in lower case.
import text_search

pub fn keyboard_form(text: Str) -> Text {
  var chars = text_search.fold(text).chars.list()
  for edit char in chars { char = key_for(char) else char }

  var typed = "", before = ' '
  for at in 0..chars.size {
    after = if at + 1 < chars.size { chars[at + 1] } else { ' ' }
    is_times = chars[at] == 'x' and not is_letter(before) and not is_letter(after)
    char = if is_times { '*' } else { chars[at] }
    typed.add(spell(before, char, after))
    before = char
  }

  typed
}

// A text in keyboard form, which makes every kind of space alike. So for each space that was an
// ordinary one, this has its place in `text`, and the place that it came from.
pub data Spelled { text: Text, ordinary_spaces: Map<Int, Int> }

pub fn Spelled.new(written: Str) -> Spelled {
  var text = "", ordinary_spaces = Map<Int, Int>(), at = 0
  for word in written.split(' ') {
    text.add(keyboard_form(word))
    at += word.size
    if at == written.size { break }
    ordinary_spaces[text.size] = at
    text.push(' ')
    at += 1
  }

  Spelled { text, ordinary_spaces }
}

// What a symbol means depends on its neighbors: ½ is 0.5 but 2½ is 2.5, and ¹² is a single power.
fn spell(before: Char, char: Char, after: Char) -> Text {
  // Whatever number follows a power or a fraction is another one.
  gap = if after.is_digit() or decimals_of(after) is not none { " " } else { "" }
  if lowered(char) is some(sign) {
    return if lowered(before) is none { "^{sign}{gap}" } else { "{sign}{gap}" }
  }

  if decimals_of(char) is some(decimals) {
    return if before.is_digit() { ".{decimals}{gap}" } else { "0.{decimals}{gap}" }
  }

  starts_number = after.is_digit() and not (before.is_digit() or is_letter(before) or before == '.')
  if char == '.' and starts_number { "0." } else { "{char}" }
}

// This is for text that's already in lower case.
pub fn is_letter(char: Char) -> Bool { char is 'a'..='z' | 'α'..='ω' }

// Folding has already made the other dashes, quotes and spaces plain. A Mac's keyboard gives U+2206
// for Δ, and print sets the gaps in a number as thin spaces, U+2009.
table key_for(symbol: Char) -> Char? {
  '×'        => '*'
  '÷'        => '/'
  '\u{2206}' => 'δ'
  '\u{2009}' => ' '
  else       => none
}

table lowered(raised: Char) -> Char? {
  '⁻'  => '-'
  '⁰'  => '0'
  '¹'  => '1'
  '²'  => '2'
  '³'  => '3'
  '⁴'  => '4'
  '⁵'  => '5'
  '⁶'  => '6'
  '⁷'  => '7'
  '⁸'  => '8'
  '⁹'  => '9'
  else => none
}

table decimals_of(fraction: Char) -> Str? {
  '¼'  => "25"
  '½'  => "5"
  '¾'  => "75"
  else => none
}
