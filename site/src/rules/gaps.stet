// Finds the gaps inside a number, which are the space in "504 000" and the comma in "504,000".

pub const digits = ascii_set("0123456789")

// A gap has three digits after it, and up to three before it that aren't decimals or a power. So
// "50 400" is one number, while "4200 100", "1.5 300" and "v^2 250" have two.
pub fn is_gap(bytes: [u8], at: Int) -> Bool {
  if bytes[at] is not ' ' | ',' or bytes.skip(at + 1, digits) != at + 4 { return false }
  start = (bytes[..at].find_last_where(byte => not byte.is_digit()) else -1) + 1
  is_power = bytes[..start].ends_with("^") or bytes[..start].ends_with("^-")
  1 <= at - start <= 3 and not is_decimal_point(bytes, start - 1) and not is_power
}

pub fn is_decimal_point(bytes: [u8], at: Int) -> Bool {
  0 < at < bytes.size - 1
    and bytes[at] == '.'
    and bytes[at - 1].is_digit()
    and bytes[at + 1].is_digit()
}

pub fn without_gaps(text: Str) -> Text {
  var joined = "", copied = 0
  for at in 0..text.size {
    if is_gap(text.bytes, at) {
      joined.add(text[copied..at])
      copied = at + 1
    }
  }

  joined + text[copied..]
}
