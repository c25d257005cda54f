// The third of README.md's tests for which ports a text points at: whether a label has the typed
// fragments in order, with each typed number whole at the place where it matches.
import unicode
import extra/fuzzy { Query }
import ./matching { cut_at_number, has_number, has_typed_digits, query }

// Letters with no number may be spread over a label. Those that were typed together with a number
// have to be beside it, with no other number in between.
type Piece = letters(Query) | number(before: Query, digits: Text, after: Query)

pub type Fragments { pieces: List<Piece> }

pub fn Fragments.new(typed: Str) -> Fragments {
  var pieces = List<Piece>()

  // A dash has to match like any letter, but what's on each side of it wasn't typed together.
  for word in typed.replace("-", " - ").words() {
    if not has_number(word) { pieces.push(:letters(query(word))) }

    var rest = word
    while has_number(rest) {
      (before, digits, later) = cut_at_number(rest)

      // Letters between two numbers go with the second, so "r21p5" is read as "r21 p5".
      after = if has_number(later) { "" } else { later }
      pieces.push(:number(query(before), digits, query(after)))
      rest = later
    }
  }

  Fragments { pieces }
}

// Each piece takes the earliest place that it can, which leaves the most room for the others.
pub fn Fragments.are_in(self, label: Str) -> Bool {
  var rest = label
  for piece in @pieces {
    end = match piece {
      :letters(letters) => end_of_letters(rest, letters)
      :number(before, digits, after) => end_of_number(rest, before, digits, after)
    }

    rest = rest[(end else return false)..]
  }

  true
}

// Returns the size of the shortest start of `text` that has these letters.
fn end_of_letters(text: Str, letters: Query) -> Size? {
  for (end, _) in unicode.char_indices(text) {
    if has_letters(text[..end], letters) { return end }
  }

  if has_letters(text, letters) { text.size } else { none }
}

// Returns the size of the shortest start of `text` that has this number and its letters.
fn end_of_number(text: Str, before: Query, digits: Str, after: Query) -> Size? {
  var rest = text
  while not rest.is_empty() {
    (letters, number, later) = cut_at_number(rest)
    if has_typed_digits(number, digits)
        and has_letters(letters, before)
        and end_of_letters(cut_at_number(later).0, after) is some(end) {
      return text.size - later.size + end
    }

    rest = later
  }

  none
}

// Letters are compared as the list compares them, in any case and whatever their accents.
fn has_letters(text: Str, letters: Query) -> Bool { letters.score(text) is not none }
