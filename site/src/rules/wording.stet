// Works out Match, which compares what two candidates wrote, whatever notation each of them used.
import ./notation { Spelled, is_letter, keyboard_form }
import ./numbers { Number, numbers_in }

// A text that has been cut into terms, which are its words and numbers. "1.5kg" has two of them,
// and "5.0 × 10⁵" has just 500000.
pub type Wording {
  // These are read the same way whatever the text is compared with.
  firm: Set<Text>,
  unsettled: Set<Unsettled>,
  // The firm terms, and both readings of each unsettled number.
  possible: Set<Text>,
}

// A number such as "480 240", which the other text in a comparison settles as one or as several.
data Unsettled { whole: Text, parts: List<Text> }

// She leaves out signs and line breaks as she types, so any gap may be where a number ends, except
// in standard form.
pub fn Wording.of_typed_answer(text: Str) -> Wording {
  cut_up(keyboard_form(text), number => {
    parts = number.parts(_ => true)
    if parts.size > 1 and number.power is none { parts } else { none }
  })
}

// A sample's numbers are all firm, and so are hers, apart from the loose ones.
pub fn Wording.of_row(text: Str, is_mine: Bool) -> Wording {
  if not is_mine { return cut_up(keyboard_form(text), _ => none) }
  spelled = Spelled(text)
  cut_up(spelled.text, number => number.loose_parts(spelled))
}

// Returns the text's distinct words and numbers, with "480 240" as one number.
pub fn terms(text: Str) -> Set<Text> { cut_up(keyboard_form(text), _ => none).firm }

// `parts_of` gives a number's other reading, or none if it's firm.
fn cut_up(typed: Str, parts_of: fn(Number) -> List<Number>?) -> Wording {
  var firm = words_in(typed), unsettled = Set<Unsettled>()
  for number in numbers_in(typed) {
    if parts_of(number) is some(parts) {
      unsettled.put(Unsettled { whole: number.value(), parts: parts.map(part => part.value()) })
    } else {
      firm.add(number.value())
    }
  }

  var possible = firm
  for number in unsettled {
    possible.add(number.whole)
    possible.extend(number.parts)
  }

  Wording { firm, unsettled, possible }
}

fn words_in(typed: Str) -> Set<Text> {
  var letters = ""
  for char in typed.chars {
    letters.push_char(if is_letter(char) { char } else { ' ' })
  }

  Set.of(letters.words().list().map(word => Text(word)))
}

// The row settles the typed answer's numbers, and the typed answer then settles the row's.
pub fn match_percent(typed_answer: Wording, row: Wording) -> Int {
  typed = typed_answer.settled_by_row(row.possible)
  likeness(typed, row.settled_by_typed_answer(typed))
}

// Each number is read as a run of those that the row has, or else as one.
fn Wording.settled_by_row(self, row: Set<Text>) -> Set<Text> {
  var found = @firm
  for number in @unsettled {
    if cut_into(row, number.parts) is some(run) {
      found.extend(run)
    } else {
      found.add(number.whole)
    }
  }

  found
}

// Reads groups of digits as a run of known numbers, taking the longest that fits each time.
fn cut_into(known: Set<Text>, groups: [Text]) -> List<Text>? {
  var numbers = List<Text>(), start = 0
  while start < groups.size {
    var number = "", end = start
    for at in start..groups.size {
      number.add(groups[at])
      if not known.any(term => term.starts_with(number)) { break }
      if known.has(number) { end = at + 1 }
    }

    if end == start { return none }
    numbers.push(groups[start..end].join(""))
    start = end
  }

  numbers
}

// Each number is read as the typed answer has it, which may be both ways, or else as one.
fn Wording.settled_by_typed_answer(self, typed: Set<Text>) -> Set<Text> {
  var found = @firm
  for number in @unsettled {
    is_whole = typed.has(number.whole)
    parts_typed = number.parts.count(part => typed.has(part))
    is_parted = if is_whole { parts_typed == number.parts.size } else { parts_typed > 0 }
    if is_whole or not is_parted { found.add(number.whole) }
    if is_parted { found.extend(number.parts) }
  }

  found
}

// Of all the terms in either text, the percentage that are in both, rounded down.
pub fn likeness(first: Set<Text>, second: Set<Text>) -> Int {
  spec in_both = first.count(term => second.has(term))
  spec in_either = second.size + first.count(term => not second.has(term))
  claim result == if in_either == 0 { 0 } else { 100 * in_both / in_either }
  claim 0 <= result <= 100

  // Nothing is called a full match while it lacks one of the terms.
  claim if result == 100 {
    every term in first { second.has(term) }
  }

  shared = first.count(term => second.has(term))
  proof pigeonhole(first.keys().filter(term => second.has(term)), term => term, second.keys())
  all = first.size + second.size - shared
  if all == 0 { 0 } else { 100 * shared / all }
}
