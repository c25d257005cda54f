// The third of README.md's tests for which ports a text points at: whether a label has the typed
// fragments in order, with each typed number whole at the place where it matches.
import unicode
import extra/fuzzy { Query }

// Letters with no number may be spread over a label. Those that were typed together with a number
// have to be beside it, with no other number in between.
type Piece = letters(Query) | number(before: Query, digits: Text, after: Query)

pub type Fragments { pieces: List<Piece> }

pub fn Fragments.new(typed: Str) -> Fragments {
  var pieces = List<Piece>()

  // A dash has to match like any letter, but what's on each side of it wasn't typed together.
  for word in typed.replace("-", " - ").words() {
    if not has_digit(word) { pieces.push(:letters(query(word))) }

    var rest = word
    while has_digit(rest) {
      (before, digits, later) = cut_at_number(rest)

      // Letters between two numbers go with the second, so "r21p5" is read as "r21 p5".
      after = if has_digit(later) { "" } else { later }
      pieces.push(:number(query(before), digits, query(after)))
      rest = later
    }
  }

  Fragments { pieces }
}

// Each piece takes the earliest place that it can, which leaves the most room for the others.
pub fn Fragments.are_in(self, label: Str) -> Bool {
  var rest = label
  for piece in @pieces {
    end = match piece {
      :letters(letters) => end_of_letters(rest, letters)
      :number(before, digits, after) => end_of_number(rest, before, digits, after)
    }

    rest = rest[(end else return false)..]
  }

  true
}

// Returns the size of the shortest start of `text` that has these letters.
fn end_of_letters(text: Str, letters: Query) -> Size? {
  for (end, _) in unicode.char_indices(text) {
    if has_letters(text[..end], letters) { return end }
  }

  if has_letters(text, letters) { text.size } else { none }
}

// Returns the size of the shortest start of `text` that has this number and its letters.
fn end_of_number(text: Str, before: Query, digits: Str, after: Query) -> Size? {
  var rest = text
  while not rest.is_empty() {
    (letters, number, later) = cut_at_number(rest)
    if is_number(number, digits)
        and has_letters(letters, before)
        and end_of_letters(cut_at_number(later).0, after) is some(end) {
      return text.size - later.size + end
    }

    rest = later
  }

  none
}

// Letters are compared as the list compares them, in any case and whatever their accents.
fn has_letters(text: Str, letters: Query) -> Bool { letters.score(text) is not none }

// A label's leading zeros needn't be typed, so 02 is the number 2, but 12 isn't.
fn is_number(number: Str, typed_digits: Str) -> Bool {
  number.strip_suffix(typed_digits) is some(padding) and padding.bytes.all(digit => digit == '0')
}

fn has_digit(text: Str) -> Bool { text.bytes.any(byte => byte.is_digit()) }

// Returns what comes before the first run of digits, that run, and what comes after it.
fn cut_at_number(text: Str) -> (Str, Str, Str) {
  (before, rest) = unicode.split_prefix_where(text, char => not char.is_digit())
  (digits, after) = unicode.split_prefix_where(rest, char => char.is_digit())
  (before, digits, after)
}

// With a capital in it, a query would match by case, and "R12 pp3" would find nothing.
pub fn query(typed: Str) -> Query { fuzzy.query(unicode.lower_simple(typed)) }
