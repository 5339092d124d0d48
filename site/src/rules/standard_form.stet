// Reads a number times ten to a power as one number. The text has to be in keyboard form, with any
// gap inside a number made unbreakable.

const digits = ascii_set("0123456789")
const space = ascii_set(" ")  // A number doesn't carry on to the next line.

// Replaces each number in standard form with its value, so "5.0 * 10^-3 a" becomes "0.005 a".
pub fn in_full(text: Str) -> Text {
  var written = "", copied = 0
  for found in standard_forms(text) {
    written.add("{text[copied..found.start]}{found.value}")
    copied = found.end
  }

  written + text[copied..]
}

// Where a number in standard form is, in bytes, and its value in full.
pub data Found { start: Int, end: Int, value: Text }

pub fn standard_forms(text: Str) -> List<Found> {
  var found = List<Found>(), rest: Str = text
  while rest.bytes.find_in(digits) is some(offset) {
    start = text.size - rest.size + offset
    before = rest[..offset]
    (number, after) = cut_number(rest[offset..])
    rest = after

    // Neither the 2 of "v^2 * 10^3" nor "1.2.3" can be multiplied.
    is_factor = not before.ends_with("^") and not before.ends_with("^-") and number.count(".") < 2
    var powers = List<Int>()
    while is_factor and cut_power_of_ten(rest) is some((power, beyond)) {
      powers.push(power)
      rest = beyond
    }

    if powers.is_empty() { continue }
    found.push(Found { start, end: text.size - rest.size, value: move_point(number, powers.sum()) })
  }

  found
}

// Returns the number that the text starts with, which is empty if there's none, and what follows.
fn cut_number(text: Str) -> (Str, Str) {
  var end = text.bytes.skip(0, digits)
  while end > 0 {
    next = text[end..].strip_prefix(".") else text[end..].trim_prefix("\u{a0}")
    size = next.bytes.skip(0, digits)
    if size == 0 { break }
    end = text.size - next.size + size
  }

  (text[..end], text[end..])
}

// If the text starts like " * 10^-5", returns the power and what follows it.
fn cut_power_of_ten(text: Str) -> (Int, Str)? {
  var rest = text.trim_start_chars(space)
  for part in ["*", "10", "^"] { rest = (try rest.strip_prefix(part)).trim_start_chars(space) }

  (number, after) = cut_number(rest.trim_prefix("-"))
  if number.size > 2 { return none }
  power = try number.parse_digits(10)
  (if rest.starts_with("-") { -power } else { power }, after)
}

// This works on the digits, since no type of number holds 10^99 and 10^-99 exactly.
fn move_point(number: Str, places: Int) -> Text {
  solid = number.replace("\u{a0}", "")
  (units, decimals) = solid.cut('.')
  zeros = "0".repeat(places.abs() + 1)
  padded = "{zeros}{units}{decimals else ""}{zeros}"
  point = zeros.size + units.size + places
  whole = padded[..point].trim_start_chars(ascii_set("0")).pad_start(1, fill: '0')
  "{whole}.{padded[point..]}".without_trailing_zeros()
}
