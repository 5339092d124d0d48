import ../helpers/written_numbers { Quantity }
import ./line_breaks { unbroken }
import ./wording { terms }

test "notation is written as it would be typed" {
  expect plain("E = 1.5 × 504 000 J") == "e = 1.5 * 504000 j"
  expect plain("1.5 x 504,000,000") == "1.5 * 504000000"
  expect plain("½mv² ÷ 10⁻³") == "0.5mv^2 / 10^-3"
  expect plain("80 4200 20, 300 ") == "80 4200 20, 300 "
}

test "two numbers side by side aren't taken for one with a gap" {
  text = each("4200 100", "0.005 300", "1.5,300", "is 300", " 300")
  expect plain(text) == text and unbroken(text) == text
}

test "a number keeps its value, however it's written" {
  expect plain("2½ hours") == "2.5 hours"
  expect plain("10¹² or 10⁻⁴") == "10^12 or 10^-4"
  expect terms("I = .005") == terms("I = 0.005")
  expect terms("v² 250").has("250")
  expect terms("∆T 1.5x4200 50\u{2009}400") == terms("ΔT 1.5 × 4200 50 400")
}

test "any product is read as the numbers that were meant" (factors: List<Quantity>) {
  (times, star) = each((" × ", " * "), ("×", "*"), (" x ", " * "), ("x", "*"), ("X ", "* "))
  written = factors.map(factor => factor.spellings().0).join(times)
  expect plain(written) == factors.map(factor => factor.spellings().1).join(star)
}

test "only a whole number takes in the three digits after it" (quantity: Quantity) {
  if quantity is :whole(_, _) { return }
  (written, value) = quantity.spellings()
  expect plain("{written} 250") == "{value} 250"
  if quantity is not :decimal(_, _) { expect plain("{written}250") == "{value} 250" }
}
