// Which ports a text points at, by README.md's three tests. search.stet ranks those ports.
import unicode
import extra/fuzzy { Query }
import ./matching { cut_at_number, has_number, has_typed_digits, query }
import ./room { PortId, Room }

// The first test that any port passes decides. The third is too slow to try on a whole room, so
// it's tried on `candidates`, which has to have every port that could pass it.
pub fn ports_pointed_at(room: Room, typed: Str, candidates: [PortId]) -> List<PortId> {
  // The first test: the text is the port's whole label.
  if room.find(typed) is some(named) { return [named] }

  same_parts = with_parts(room, typed)
  if not same_parts.is_empty() { return same_parts }

  with_fragments(room, typed, candidates)
}

// The second test: the label has exactly the typed parts, in any case. If some labels have them in
// the typed order, only those pass.
fn with_parts(room: Room, typed: Str) -> List<PortId> {
  key = unicode.name_key(typed)
  wanted = parts(key)
  if wanted.is_empty() { return [] }

  sorted = wanted.sorted()
  least_size = wanted.join("-").size
  in_any_order = room.ports.by_id.ids().filter(port => {
    label = room.ports.name_of(port)

    // The first two conditions are for speed: they rule out most labels without making a list.
    label.size >= least_size
      and label.split('-').all(piece => piece.words().all(part => wanted.has(part)))
      and parts(label).sorted() == sorted
  })

  in_order = in_any_order.filter(port => parts(room.ports.name_of(port)) == wanted)
  if in_order.is_empty() { in_any_order } else { in_order }
}

// Dashes and spaces both separate parts.
fn parts(text: Str) -> List<Str> {
  text.split('-').list().flat_map(piece => piece.words().list())
}

// The third test: the text has a number, and the label has its fragments in order, with each typed
// number whole at the place where it matches.
fn with_fragments(room: Room, typed: Str, candidates: [PortId]) -> List<PortId> {
  if not has_number(typed) { return [] }

  wanted = Fragments.new(typed)
  candidates.filter(port => wanted.are_in(room.label(port)))
}

// Letters with no number may be spread over a label. Those that were typed together with a number
// have to be beside it, with no other number in between.
type Piece = letters(Query) | number(before: Query, digits: Text, after: Query)

type Fragments { pieces: List<Piece> }

fn Fragments.new(typed: Str) -> Fragments {
  var pieces = List<Piece>()

  // A dash has to match like any letter, but what's on each side of it wasn't typed together.
  for word in typed.replace("-", " - ").words() {
    if not has_number(word) { pieces.push(:letters(query(word))) }

    var rest = word
    while has_number(rest) {
      (before, digits, later) = cut_at_number(rest)

      // Letters between two numbers go with the second, so "r21p5" is read as "r21 p5".
      after = if has_number(later) { "" } else { later }
      pieces.push(:number(query(before), digits, query(after)))
      rest = later
    }
  }

  Fragments { pieces }
}

// Each piece takes the earliest place that it can, which leaves the most room for the others.
fn Fragments.are_in(self, label: Str) -> Bool {
  var rest = label
  for piece in @pieces {
    end = match piece {
      :letters(letters) => end_of_letters(rest, letters)
      :number(before, digits, after) => end_of_number(rest, before, digits, after)
    }

    rest = rest[(end else return false)..]
  }

  true
}

// Returns the size of the shortest start of `text` that has these letters.
fn end_of_letters(text: Str, letters: Query) -> Size? {
  for (end, _) in unicode.char_indices(text) {
    if has_letters(text[..end], letters) { return end }
  }

  if has_letters(text, letters) { text.size } else { none }
}

// Returns the size of the shortest start of `text` that has this number and its letters.
fn end_of_number(text: Str, before: Query, digits: Str, after: Query) -> Size? {
  var rest = text
  while not rest.is_empty() {
    (letters, number, later) = cut_at_number(rest)
    if has_typed_digits(number, digits)
        and has_letters(letters, before)
        and end_of_letters(cut_at_number(later).0, after) is some(end) {
      return text.size - later.size + end
    }

    rest = later
  }

  none
}

// Letters are compared as the list compares them, in any case and whatever their accents.
fn has_letters(text: Str, letters: Query) -> Bool { letters.score(text) is not none }
