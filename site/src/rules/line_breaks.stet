// Keeps a number such as 504 000 or 1.7 × 10⁻⁵ from being broken over two lines.
import ./gaps { is_gap }
import ./notation { Spelled }
import ./numbers { numbers_in }

// Only spaces are changed, so the text reads just as it was typed.
pub fn unbroken(text: Str) -> Text {
  tied = spaces_in_standard_form(text)
  var kept = List<u8>()
  for at, byte in text.bytes {
    is_inside = byte == ' ' and (tied.has(at) or is_gap(text.bytes, at))
    if is_inside { kept.extend("\u{a0}") } else { kept.push(byte) }
  }

  kept.utf8_lossy()
}

fn spaces_in_standard_form(text: Str) -> Set<Int> {
  if not text.contains("10") { return Set() }  // Most texts needn't be read for standard form.

  spelled = Spelled(text)
  var spaces = Set<Int>()
  for number in numbers_in(spelled.text) {
    if number.power is none { continue }
    for place in number.start..number.end {
      if spelled.ordinary_spaces.get(place) is some(origin) { spaces.add(origin) }
    }
  }

  spaces
}
