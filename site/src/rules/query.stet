// Cuts a query into the words, numbers and signs that the search looks for.
import unicode
import ./notation { is_letter }
import ./numbers { in_full }
import ./plain_text { plain }

// What becomes of one character of a query.
type Fate =
  | cut          // It counts as a space, except that it cuts up a number in standard form.
  | dropped      // It counts as a space, once the numbers have been read.
  | sign         // It's looked for by itself.
  | starts_word  // It's parted from the number before it, as in "1.5kg".
  | kept         // It stays in its word or number, as in "1.5", "10^-5", "m/s" and "isn't".

// Every ruling on punctuation is here, and the first that fits is taken. `is_enclosing` is true of
// the < and the > in "<drag>".
fn fate_of(before: Char, char: Char, after: Char, is_enclosing: Bool = false) -> Fate {
  // A mark stays in a word only between Latin or Greek letters, as in "v−u" and "m/s".
  joins_letters = is_letter(before) and is_letter(after)
  binds_minus = joins_letters or before == '^'
  match char {
    '…' | '⋯' => :cut
    _ if unicode.category(char) is :open_punctuation | :close_punctuation => :cut
    '<' | '>' => if is_enclosing { :cut } else { :sign }

    // A long dash that isn't in a power, or a hyphen that joins two words, is only punctuation. Any
    // other dash is a minus sign.
    '–' | '—' if before != '^' => :cut
    '-' | '\u{2010}' | '\u{2011}' if is_word_letter(before) and unicode.is_letter(after) => :cut
    '–' | '—' | '-' | '\u{2010}' | '\u{2011}' | '−' => if binds_minus { :kept } else { :sign }

    '/' => if joins_letters { :kept } else { :sign }
    '+' | '*' | '=' | '√' | '→' | '≈' => :sign
    '\'' => if joins_letters { :kept } else { :dropped }
    '.' => if before.is_digit() and after.is_digit() { :kept } else { :dropped }
    ',' | ';' | ':' | '?' | '!' | '"' => :dropped
    '0'..='9' | '^' => :kept
    else => if before.is_digit() { :starts_word } else { :kept }
  }
}

// The cuts are made first, since the keyboard form makes all dashes alike. The other fates wait
// until the numbers have been read.
pub fn words_of(query: Str) -> List<Text> {
  pieces_between_cuts(query).flat_map(piece => words_in(piece))
}

fn pieces_between_cuts(query: Str) -> List<Text> {
  chars = " {query} ".chars.list()
  enclosing = enclosing_angles(chars)
  var pieces: List<Text> = [""]
  for at in 1..chars.size - 1 {
    fate = fate_of(chars[at - 1], chars[at], chars[at + 1], is_enclosing: enclosing.has(at))
    if fate == :cut { pieces.push("") } else { pieces[pieces.size - 1].push_char(chars[at]) }
  }

  pieces
}

fn words_in(piece: Str) -> List<Text> {
  // Each word is made plain by itself, since "480 240" may be two numbers.
  typed = in_full(piece.words().list().map(word => plain(word)).join(" "))
  chars = " {typed} ".chars.list()
  var spaced = ""
  for at in 1..chars.size - 1 {
    char = chars[at]
    meant = if char == '-' { '−' } else { char }  // Any dash that wasn't cut is a minus sign.
    spaced.add(match fate_of(chars[at - 1], meant, chars[at + 1]) {
      :cut | :dropped => " "
      :sign => " {char} "
      :starts_word => " {char}"
      :kept => "{char}"
    })
  }

  spaced.words().list().map(word => Text(word))
}

// The places of each < that opens a word, and of the > that comes next, if that closes one.
fn enclosing_angles(chars: [Char]) -> Set<Int> {
  var places = Set<Int>(), opened: Int? = none
  for at in 1..chars.size - 1 {
    (before, char, after) = (chars[at - 1], chars[at], chars[at + 1])
    if char == '<' and not is_in_word(before) and is_in_word(after) { opened = at }
    if char == '>' and opened.take() is some(start) and before != ' ' and not is_in_word(after) {
      places.extend([start, at])
    }
  }

  places
}

// A word may be in any alphabet, and a letter's accent may be a character of its own.
fn is_word_letter(char: Char) -> Bool {
  unicode.is_letter(char) or unicode.category(char) == :nonspacing_mark
}

fn is_in_word(char: Char) -> Bool { is_word_letter(char) or char.is_digit() }
