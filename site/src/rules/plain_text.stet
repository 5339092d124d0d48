// Makes text plain for the search, so that a query and an answer can be compared byte by byte.
import ./gaps { is_decimal_point, without_gaps }
import ./notation { Spelled, is_letter, keyboard_form }
import ./numbers { numbers_in }

// Returns the text as it would be typed, so that "1.5 × 504 000" is "1.5 * 504000".
pub fn plain(text: Str) -> Text { without_gaps(keyboard_form(text)) }

// Whatever may still belong to a number after its figures, such as the "^2" of "480 240^2".
const number_ending = ascii_set("0123456789,. *^-")

// Returns her own text as `plain` does, followed by the parts of each loose number, one to a line.
pub fn plain_with_parts(text: Str) -> Text {
  spelled = Spelled(text)
  loose = numbers_in(spelled.text).filter_map(number => number.loose_parts(spelled))
  var lines = copy spelled.text
  for at, parts in loose {
    for part in parts { lines.add("\n{part.figures}") }

    last = parts[parts.size - 1]
    next = if at + 1 < loose.size { loose[at + 1][0].start } else { spelled.text.size }
    rest = spelled.text[last.start + last.figures.size..next]
    lines.add(rest[..rest.bytes.skip(0, number_ending)])
  }

  without_gaps(lines)
}

// Whether a cut just before `at` would split a number, in text that's already plain.
pub fn is_inside_number(bytes: [u8], at: Int) -> Bool {
  (0 < at < bytes.size and bytes[at - 1].is_digit() and bytes[at].is_digit())
    or is_decimal_point(bytes, at - 1)
    or is_decimal_point(bytes, at)
}

// Whether a cut just before `at` would have a letter on each side, in text that's already plain.
pub fn is_inside_word(text: Str, at: Int) -> Bool {
  var before = text.slice(0, at) else return false
  var after = text[at..]
  before.next_back().map(is_letter) == true and after.next_char().map(is_letter) == true
}
