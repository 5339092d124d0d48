import ../helpers/looking_up { finds, likeness_of_sample }
import ../helpers/written_numbers { Gap, raised }
import ./line_breaks { unbroken }

// This is the number of an answer of hers, and is too long to be the value of any Form.
const hers = 987_654_321_123

type Power = Int where -99 <= it <= 99
type Digit = Int where 0 <= it <= 9
type Decimals = List<Digit> where it.size <= 4

table Times | sign: Str {
  printed   | " × "
  tight     | "×"
  letter    | " x "
  capital   | "X"
  star      | " *"
  wide      | "  x\u{a0}"
}

type Caret = raised | tight | spaced

// A number in standard form, and how someone lays it out.
data Form { units: u16, decimals: Decimals, power: Power, gap: Gap, times: Times, caret: Caret }

fn Form.written(self) -> Text {
  units = @gap.write(@units)
  point = if @decimals.is_empty() { "" } else { "." }
  power = match @caret {
    :raised => raised(@power)
    :tight => "^{@power}"
    :spaced => " ^ {@power}"
  }

  "{units}{point}{spell_digits(@decimals)}{@times.sign}10{power}"
}

// This moves the point one place at a time, as a pupil would.
fn Form.value(self) -> Text {
  var whole: List<Digit> = "{@units}".bytes.map(byte => Digit(byte - '0'))
  var decimals: List<Digit> = @decimals
  for _ in 0..@power {
    whole.push(if decimals.is_empty() { 0 } else { decimals.remove(0) })
  }

  for _ in @power..0 { decimals.insert(0, whole.pop() else 0) }
  while whole.first() == 0 { _ = whole.remove(0) }
  while decimals.last() == 0 { _ = decimals.pop() }
  if whole.is_empty() { whole.push(0) }
  "{spell_digits(whole)}{if decimals.is_empty() { "" } else { "." }}{spell_digits(decimals)}"
}

fn spell_digits(figures: [Digit]) -> Text { figures.map(digit => "{digit}").join("") }

test "a number in standard form is its value, whichever of them she and the candidate wrote" (
  form: Form,
) {
  for (typed, written) in [(form.written(), form.value()), (form.value(), form.written())] {
    for (before, after) in [("", ""), ("E = ", " J."), ("E", "J"), ("(6/", ")x2")] {
      (query, words) = ("{before}{typed}{after}", "{before}{written}{after}")
      expect finds(query, words, id: hers) and likeness_of_sample(query, words) == 100
    }
  }
}

test "a number in standard form matches another only if their values are the same" (
  form: Form,
  power: Power,
) {
  for other in [Form { ..form, power }, Form { ..form, power: -form.power }] {
    is_same = form.value() == other.value()
    expect finds(form.written(), other.value(), id: hers) == is_same
    expect likeness_of_sample(form.written(), other.written()) == if is_same { 100 } else { 0 }
  }
}

test "a line can break beside a number in standard form, but not inside it" (form: Form) {
  tied = form.written().replace(" ", "\u{a0}")
  expect unbroken("2 × 10 = {form.written()} × 3 J") == "2 × 10 = {tied} × 3 J"
}

test in_full {
  "5.040 * 10^2"     => "504"
  "1.40 * 10^0"      => "1.4"
  "0.05 * 10^01."    => "0.5."
  "-2*10^-1-3"       => "-0.2-3"
  "2 * 10^3 * 10^-1" => "200"
}

test "a power can have two digits" {
  expect in_full("1 * 10^99") == "1{"0".repeat(99)}"
  expect in_full("1 * 10^-99") == "0.{"0".repeat(98)}1"
}

test "anything else is left as it's written" {
  text = each(
    "14.0 or 007",
    "10^-5",
    "e * 10^5",
    "250 * 10 * 12",
    "5 * 100^2",
    "5 / 10^2",
    "5 * 10^100",
    "5 * 10^2.5",
    "5 * 10^+2",
    "5 * 10^(2)",
    "5 * 10^-",
    "5e3",
    "v^2 * 10^3",
    "s^-1 * 10^3",
    "1.2.3 * 10^3",
    "5\n* 10^3",
  )
  expect in_full(text) == text
}

test "the Match column doesn't run a value together with the number beside it" {
  expect likeness_of_sample(each("5 x 10^2 300", "300 5 x 10^2"), "500 J") == 33
}
