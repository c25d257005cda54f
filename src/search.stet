// Finds the ports that match typed text, ranks them, and says which of their letters match.
import extra/fuzzy { Query }
import ./matching { has_same_value, numbers_in, query }
import ./pointing { ports_pointed_at }
import ./room { PortId, Room }

// What a search finds, lit or not. Each list has the best match first.
pub data Matches {
  // The ports that the text is taken to mean, as pointing.stet decides.
  pointed_at: List<PortId>,
  // The other ports whose labels match it.
  similar: List<PortId>,
}

pub fn matches(room: Room, typed: Str) -> Matches {
  claim if room.find(typed) is some(named) { result.pointed_at == [named] }
  claim every port in result.pointed_at { room.ports.has(port) }

  ranking = Ranking.new(room, typed)
  pointed_at = ports_pointed_at(room, typed, candidates: ranking.with_numbers)
    .sorted_by(port => ranking.place(port))
  meant = Set.of(pointed_at)
  Matches {
    pointed_at,
    similar: ranking.best_first.into_list().filter(port => not meant.has(port)),
  }
}

data Ranking {
  // Every port whose label has the letters of each fragment.
  best_first: Set<PortId>,
  // The best of those, which have the fragments in order and each typed number somewhere. If no
  // number is typed, there are none. No other port can pass the third test of pointing.
  with_numbers: List<PortId>,
}

// Fragments may match in any order, and may share letters, so "r12 pp3 12" matches every port of
// R12-PP3. The labels that have the fragments one after another are the ones that were meant.
fn Ranking.new(room: Room, typed: Str) -> Ranking {
  in_order = best_matches(room, ordered_query(typed))

  // That query runs the fragments together, so by itself it would take "pp1 2" for PP12.
  numbers = numbers_in(typed)
  with_numbers = in_order.filter(
    port => not numbers.is_empty() and has_numbers_in_order(room.label(port), numbers)
  )
  var best_first = Set.of(with_numbers)
  best_first.extend(in_order)
  if typed.contains(" ") { best_first.extend(best_matches(room, query(typed))) }

  Ranking { best_first, with_numbers }
}

// A port that's pointed at by its parts may not match letter by letter, and then it goes last.
fn Ranking.place(self, port: PortId) -> Size { @best_first.position(port) else @best_first.size }

fn best_matches(room: Room, wanted: Query) -> List<PortId> {
  wanted.best_match_indexes(room.labels, room.labels.size).map(at => room.ports.by_id.id_at(at))
}

// Whether these are among the label's numbers, in order. P02 has the number 2, but P12 doesn't.
fn has_numbers_in_order(label: Str, numbers: [Str]) -> Bool {
  var matched = 0
  for number in numbers_in(label) {
    if numbers.get(matched) is some(typed) and has_same_value(number, typed) { matched += 1 }
  }

  matched == numbers.size
}

// Returns the byte offset of each character in `label` that matches what's typed.
pub fn matched_offsets(label: Str, typed: Str) -> List<Size> {
  in_order = ordered_query(typed).match_offsets(label)
  if in_order.is_empty() { query(typed).match_offsets(label) } else { in_order }
}

fn ordered_query(typed: Str) -> Query { query(typed.replace(" ", "")) }
