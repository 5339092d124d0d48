// Spells a candidate's symbols as a keyboard would, in lower case.
import text_search

// A Mac's keyboard gives U+2206 for Δ, and print sets the gaps in a number as thin spaces, U+2009.
const keyboard_forms: List<(Text, Text)> = [
  ("×", "*"),
  ("÷", "/"),
  ("−", "-"),
  ("’", "'"),
  ("\u{2206}", "Δ"),
  ("\u{2009}", " "),
]

pub fn keyboard_form(text: Str) -> Text {
  var replaced: Text = text
  for (symbol, keys) in keyboard_forms { replaced = replaced.replace(symbol, keys) }

  chars = text_search.fold(" {replaced} ").chars.list()
  var typed = "", before = ' '
  for at in 1..chars.size - 1 {
    after = chars[at + 1]
    is_times = chars[at] == 'x' and not is_letter(before) and not is_letter(after)
    char = if is_times { '*' } else { chars[at] }
    typed.add(spell(before, char, after))
    before = char
  }

  typed
}

// What a symbol means depends on its neighbors: ½ is 0.5 but 2½ is 2.5, and ¹² is a single power.
fn spell(before: Char, char: Char, after: Char) -> Text {
  // Whatever number follows a power or a fraction is another one.
  gap = if after.is_digit() or decimals_of(after) is not none { " " } else { "" }
  if lowered(char) is some(sign) {
    return if lowered(before) is none { "^{sign}{gap}" } else { "{sign}{gap}" }
  }

  if decimals_of(char) is some(decimals) {
    return if before.is_digit() { ".{decimals}{gap}" } else { "0.{decimals}{gap}" }
  }

  starts_number = after.is_digit() and not (before.is_digit() or is_letter(before) or before == '.')
  if char == '.' and starts_number { "0." } else { "{char}" }
}

// This is for text that's already in lower case.
pub fn is_letter(char: Char) -> Bool { char is 'a'..='z' | 'α'..='ω' }

table lowered(raised: Char) -> Char? {
  '⁻'  => '-'
  '⁰'  => '0'
  '¹'  => '1'
  '²'  => '2'
  '³'  => '3'
  '⁴'  => '4'
  '⁵'  => '5'
  '⁶'  => '6'
  '⁷'  => '7'
  '⁸'  => '8'
  '⁹'  => '9'
  else => none
}

table decimals_of(fraction: Char) -> Str? {
  '¼'  => "25"
  '½'  => "5"
  '¾'  => "75"
  else => none
}
