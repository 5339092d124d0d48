import ../helpers/looking_up { likeness_of_hers, likeness_of_sample }
import ../helpers/written_numbers { Grouped, Quantity }

test "terms are whole words and numbers" {
  expected: List<Text> = ["δθ", "1.5", "kg", "is", "80"]
  expect terms("Δθ=1.5kg, KG is 80.") == Set.of(expected)
  expect terms(" = ? ").is_empty()
}

test "likeness is the share of terms in common" {
  expect likeness(terms("drag equals weight"), terms("weight beats drag now")) == 40
  expect likeness(terms("504 000 J"), terms("504000j")) == 100
  expect likeness(terms("drag"), terms("weight")) == 0
  expect likeness(terms(""), terms("")) == 0
}

test "likeness is a percentage, and the same from either side" (first: Text, second: Text) {
  percent = likeness(terms(first), terms(second))
  expect 0 <= percent <= 100 and percent == likeness(terms(second), terms(first))
}

type Term = drag | weight | force | speed | mass | joules

test "likeness agrees with a plain count" (first: List<Term>, second: List<Term>) {
  in_both = Term.all.count(term => first.has(term) and second.has(term))
  in_either = Term.all.count(term => first.has(term) or second.has(term))
  first_text = first.map(term => term.name).join(" ")
  second_text = second.map(term => term.name.upper_ascii()).join(", ")
  expect likeness(terms(first_text), terms(second_text)) == 100 * in_both / max(in_either, 1)
}

test likeness_of_sample {
  "480 240", "480 → 240"       => 100
  "480 240", "480 240"         => 100
  "80 504 000", "80 = 504 000" => 100
  "480240", "480 → 240"        => 0
  "504 000", "504"             => 0
  "5.0 10⁵", "5.0 × 10⁵"       => 0
  "6 300", "6300 = 6 × 300"    => 33
}

test likeness_of_hers {
  "240 J", "480 240 120 J"        => 50
  "480 240", "480 240 120"        => 66
  "J", "480 240 120 J"            => 50
  "6300 = 6 × 300", "6 300"       => 100
  "6300 or 6", "6 300"            => 33
  "504", "504 000"                => 0
  "400", "50\u{a0}400"            => 0
  "1.5", "1 500 × 10⁻³"           => 100
  "1, 0.5", "1 500 × 10⁻³"        => 100
  "0.05, 300, 400", ".05 300 400" => 100
}

// How she types one of her own grouped numbers.
type Retyped = as_written | as_one | as_several

test "her answer is a full match however each of its grouped numbers is typed" (
  numbers: List<(Grouped, Retyped)>,
) {
  written = numbers.map(((number, _)) => number.written())
  typed = numbers.map(((number, retyped)) => match retyped {
    :as_written => number.written()
    :as_one => number.as_one()
    :as_several => number.as_several().join(", ")
  })

  expect likeness_of_hers("so {typed.join(" J ")}", "so {written.join(" J ")}") == 100
}

test "a very long run of numbers is read quickly" {
  expect likeness_of_sample("480 240 ".repeat(5000), "480 → 240") == 100
}

test "dots that trail off aren't part of a number" {
  expect terms("so 80... then") == terms("so 80 then")
}

test "no punctuation after a number changes it" (quantity: Quantity) {
  (written, value) = quantity.spellings()
  ending = each(".", ",", ";", "?", ")", "…").repeat(each(1, 2, 3))
  expect terms("{written}{ending} 7") == terms("{value} 7")
  if ending != "." { expect terms("{written}{ending}7") == terms("{value} 7") }
}
