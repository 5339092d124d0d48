// Reads the numbers in a text that's in keyboard form. A number times ten to a power is one number.
import ./gaps { digits, is_decimal_point, is_gap, without_gaps }
import ./notation { Spelled }

// In "5 040.5 * 10^2", the figures are "5 040.5", and the power is 2. A number that isn't in
// standard form has no power. `start` and `end` say where all of it is in the text, in bytes.
pub data Number { start: Int, end: Int, figures: Str, power: Int? }

pub fn numbers_in(text: Str) -> List<Number> {
  var numbers = List<Number>(), end = 0
  while text.bytes[end..].find_in(digits) is some(offset) {
    number = number_at(text, end + offset)
    end = number.end
    numbers.push(number)
  }

  numbers
}

fn number_at(text: Str, start: Int) -> Number {
  var end = end_of_figures(text.bytes, start), power: Int? = none
  figures = text[start..end]
  while power_of_ten_at(text, end) is some((exponent, beyond))
      and is_factor(text[..start], figures) {
    power = (power else 0) + exponent
    end = beyond
  }

  Number { start, end, figures, power }
}

// Neither the 2 of "v^2 * 10^3" nor "1.2.3" can be multiplied.
fn is_factor(before: Str, figures: Str) -> Bool {
  not before.ends_with("^") and not before.ends_with("^-") and figures.count(".") < 2
}

fn end_of_figures(bytes: [u8], start: Int) -> Int {
  var end = bytes.skip(start, digits)
  while end < bytes.size and (is_decimal_point(bytes, end) or is_gap(bytes, end)) {
    end = bytes.skip(end + 1, digits)
  }

  end
}

const space = ascii_set(" ")  // A number doesn't carry on to the next line.

// If the text goes on like " * 10^-5", returns the power and where it ends.
fn power_of_ten_at(text: Str, at: Int) -> (Int, Int)? {
  var place = text.bytes.skip(at, space)
  for part in ["*", "10", "^"] {
    if not text.bytes[place..].starts_with(part) { return none }
    place = text.bytes.skip(place + part.size, space)
  }

  is_negative = text.get(place) == '-'
  start = if is_negative { place + 1 } else { place }
  end = end_of_figures(text.bytes, start)
  if end - start > 2 { return none }
  power = try text[start..end].parse_digits(10)
  (if is_negative { -power } else { power }, end)
}

// The number with no gaps, and in full if it's in standard form.
pub fn Number.value(self) -> Text {
  solid = without_gaps(@figures)
  if @power is some(places) { move_point(solid, places) } else { solid }
}

// This works on the digits, since no type of number holds 10^99 and 10^-99 exactly.
fn move_point(number: Str, places: Int) -> Text {
  (units, decimals) = number.cut('.')
  zeros = "0".repeat(places.abs() + 1)
  padded = "{zeros}{units}{decimals else ""}{zeros}"
  point = zeros.size + units.size + places
  whole = padded[..point].trim_start_chars(ascii_set("0")).pad_start(1, fill: '0')
  "{whole}.{padded[point..]}".without_trailing_zeros()
}

// Replaces each number in standard form with its value, so "5.0 * 10^-3 a" becomes "0.005 a".
pub fn in_full(text: Str) -> Text {
  var written = "", copied = 0
  for number in numbers_in(text) {
    if number.power is none { continue }
    written.add("{text[copied..number.start]}{number.value()}")
    copied = number.end
  }

  written + text[copied..]
}

// The numbers that it would be if it were cut at each gap whose place `is_cut` accepts. The last of
// them keeps the decimals and the power.
pub fn Number.parts(self, is_cut: fn(Int) -> Bool) -> List<Number> {
  var parts = List<Number>(), from = 0
  for at, byte in @figures.bytes {
    if byte.is_digit() or byte == '.' or not is_cut(@start + at) { continue }
    figures = @figures[from..at]
    parts.push(Number { start: @start + from, end: @start + at, figures, power: none })
    from = at + 1
  }

  parts.push(Number { ..self, start: @start + from, figures: @figures[from..] })
  parts
}

// A loose number, such as her "480 240", may be one or several. Its digits are grouped by ordinary
// spaces, and no group begins with 0. This returns none for any other number.
pub fn Number.loose_parts(self, spelled: Spelled) -> List<Number>? {
  if not @figures.has(' ') { return none }
  parts = @parts(place => spelled.ordinary_spaces.has(place))
  is_loose = parts.size > 1 and parts.all(part => not part.figures.starts_with("0"))
  if is_loose { parts } else { none }
}
