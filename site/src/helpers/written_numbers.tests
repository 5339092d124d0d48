// The ways to write a number, for tests whose inputs are generated.

// What may come between two groups of a number's digits.
pub table Gap | sign: Str {
  solid       | ""
  ordinary    | " "
  comma       | ","
  unbreakable | "\u{a0}"
  thin        | "\u{2009}"
  narrow      | "\u{202f}"
}

// Returns the number with this gap in place of each of its commas.
pub fn Gap.write(self, number: Int) -> Text { number.with_commas().replace(",", @sign) }

pub fn raised(number: Int) -> Text {
  signs = ["⁰", "¹", "²", "³", "⁴", "⁵", "⁶", "⁷", "⁸", "⁹"]
  "{number}".bytes.map(byte => if byte == '-' { "⁻" } else { signs[byte - '0'] }).join("")
}

// With so few groups, a number often turns up both by itself and inside another.
table Group | digits: Str {
  halved    | "240"
  hundreds  | "400"
  zeros     | "000"
  padded    | "040"
}

table Lead | digits: Str {
  nought   | "0"
  tens     | "50"
  hundreds | "240"
}

type Separator = Gap where it != :solid
type Groups = List<(Separator, Group)> where it.size <= 3
pub data Grouped { lead: Lead, groups: Groups }

pub fn Grouped.written(self) -> Text {
  @lead.digits + @groups.map(((gap, group)) => "{gap.sign}{group.digits}").join("")
}

pub fn Grouped.as_one(self) -> Text {
  @lead.digits + @groups.map(((_, group)) => group.digits).join("")
}

// The numbers between its ordinary spaces, or just the one if any of those begins with 0.
pub fn Grouped.as_several(self) -> List<Text> {
  var numbers: List<Text> = [@lead.digits]
  for (gap, group) in @groups {
    if gap == :ordinary { numbers.push("") }
    numbers[numbers.size - 1].add(group.digits)
  }

  if numbers.any(number => number.starts_with("0")) { [@as_one()] } else { numbers }
}

pub table Fraction | sign: Str | decimals: Str {
  quarter          | "¼"       | "25"
  half             | "½"       | "5"
  three_quarters   | "¾"       | "75"
}

pub type Quantity =
  | whole(u32, gap: Gap)
  | decimal(units: u8?, decimals: u8)
  | mixed(units: u8?, fraction: Fraction)
  | power(base: u8, exponent: i8)

// How a candidate might write it, and the same value in a keyboard's plainest form.
pub fn Quantity.spellings(self) -> (Text, Text) {
  match self {
    :whole(number, gap) => (gap.write(number), "{number}")
    :decimal(none, decimals) => (".{decimals}", "0.{decimals}")
    :decimal(some(units), decimals) => ("{units}.{decimals}", "{units}.{decimals}")
    :mixed(none, fraction) => (fraction.sign, "0.{fraction.decimals}")
    :mixed(some(units), fraction) => ("{units}{fraction.sign}", "{units}.{fraction.decimals}")
    :power(base, exponent) => ("{base}{raised(exponent)}", "{base}^{exponent}")
  }
}
