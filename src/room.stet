// What's in the equipment room before the session begins.
import idmap { Id, NamedIdMap }
import unicode
import extra/fuzzy
import ./fragments { Fragments }
import ./matching { has_same_value, numbers_in, query }
import ./stock { Length, Millimetres }
import ./trays { Tray, Trays }

// Fiber from the port's panel joins the trays at `tray_point`, after `drop_mm`.
pub data Port { label: Text, is_lit: Bool, tray_point: Text, drop_mm: Millimetres }

pub type PortId = Id<Port>

pub type Room {
  // Each is named by its label's `name_key`, so that one port can't be listed under two spellings.
  pub readonly ports: NamedIdMap<Text, Port> = NamedIdMap.new(),
  // The ports' labels in the same order, as one list for the fuzzy search.
  labels: List<Text> = [],
  pub readonly trays: Trays,
  pub readonly stock_mm: List<Length>,
  // The slack at each end of a jumper.
  pub readonly slack_mm: Millimetres,
}
  claim @labels == @ports.by_id.values.map(port => port.label)

  // A port is found by its own label, and so no two have the same one.
  claim every id: PortId {
    if @ports.get(id) is some(port) { @ports.find(unicode.name_key(port.label)) == id }
  }

pub data LabelTaken { label: Text }

pub fn Room.new(trays: [Tray], stock_mm: [Length], slack_mm: Millimetres) -> Room {
  claim result.trays.listed == trays and result.stock_mm == stock_mm and result.slack_mm == slack_mm
  claim result.ports.by_id.values.is_empty()

  Room { trays: Trays.new(trays), stock_mm, slack_mm }
}

pub fn Room.add_port(edit self, port: Port) {
  claim if succeeds { @ports.by_id.values == old @ports.by_id.values + [port] }
  claim identical(@trays, old @trays) and @stock_mm == old @stock_mm and @slack_mm == old @slack_mm

  _ = @ports.add(unicode.name_key(port.label), port) else fail LabelTaken { label: port.label }
  @labels.push(port.label)
}

// Returns the port that has exactly this label, in any case.
pub fn Room.find(self, label: Str) -> PortId? {
  claim if result is some(id) { @ports.has(id) }

  @ports.find(unicode.name_key(label))
}

pub fn Room.label(self, port: PortId) -> Str { @ports.at(port).label }

// The port's place in the plan file.
pub fn Room.position(self, port: PortId) -> Size {
  claim @ports.by_id.id_at(result) == port

  @ports.by_id.position_of(port)
}

// What a search finds, lit or not. Each list has the best match first.
pub data Matches {
  // The ports that the text is taken to mean, by the rule in README.md.
  pointed_at: List<PortId>,
  // The other ports whose labels match it.
  similar: List<PortId>,
}

pub fn Room.search(self, typed: Str) -> Matches {
  claim if @find(typed) is some(named) { result.pointed_at == [named] }
  claim every port in result.pointed_at { @ports.has(port) }

  (ranked, with_numbers) = @fuzzy_matches(typed)
  pointed_at: List<PortId> = if @find(typed) is some(named) {
    [named]
  } else {
    // If several labels have the typed parts, the ranking knows which is likelier.
    with_parts = @with_parts(typed).sorted_by(port => ranked.position(port) else ranked.size)
    if with_parts.is_empty() { @with_fragments(typed, with_numbers) } else { with_parts }
  }

  meant = Set.of(pointed_at)
  Matches { pointed_at, similar: ranked.into_list().filter(port => not meant.has(port)) }
}

// Returns the ports whose labels have exactly the typed parts, in any case. If some have them in
// the typed order, it returns just those.
fn Room.with_parts(self, typed: Str) -> List<PortId> {
  key = unicode.name_key(typed)
  wanted = parts(key)
  if wanted.is_empty() { return [] }

  sorted = wanted.sorted()
  least_size = wanted.join("-").size
  in_any_order = @ports.by_id.ids().filter(port => {
    label = @ports.name_of(port)

    // The first two tests are for speed: they rule out most labels without making a list.
    label.size >= least_size
      and label.split('-').all(piece => piece.words().all(part => wanted.has(part)))
      and parts(label).sorted() == sorted
  })

  in_order = in_any_order.filter(port => parts(@ports.name_of(port)) == wanted)
  if in_order.is_empty() { in_any_order } else { in_order }
}

// Dashes and spaces both separate parts.
fn parts(text: Str) -> List<Str> {
  text.split('-').list().flat_map(piece => piece.words().list())
}

fn Room.with_fragments(self, typed: Str, among: [PortId]) -> List<PortId> {
  wanted = Fragments.new(typed)
  among.filter(port => wanted.are_in(@label(port)))
}

// Returns every match, with the best first, and then just those that have the fragments in order
// and each typed number somewhere. If no number is typed, there are none of those.
//
// Fragments may match in any order, and may share letters, so "r12 pp3 12" matches every port of
// R12-PP3. The labels that have the fragments one after another are the ones that were meant.
fn Room.fuzzy_matches(self, typed: Str) -> (Set<PortId>, List<PortId>) {
  in_order = @best_matches(ordered_query(typed))

  // That query runs the fragments together, so by itself it would take "pp1 2" for PP12.
  numbers = numbers_in(typed)
  with_numbers =
    in_order.filter(port => not numbers.is_empty() and has_numbers(@label(port), numbers))
  var ranked = Set.of(with_numbers)
  ranked.extend(in_order)
  if typed.contains(" ") { ranked.extend(@best_matches(query(typed))) }

  (ranked, with_numbers)
}

fn Room.best_matches(self, wanted: fuzzy.Query) -> List<PortId> {
  wanted.best_match_indexes(@labels, @labels.size).map(at => @ports.by_id.id_at(at))
}

// Whether these are among the label's numbers, in order. P02 has the number 2, but P12 doesn't.
fn has_numbers(label: Str, numbers: [Str]) -> Bool {
  var matched = 0
  for number in numbers_in(label) {
    if numbers.get(matched) is some(typed) and has_same_value(number, typed) { matched += 1 }
  }

  matched == numbers.size
}

// Returns the byte offset of each character in `label` that matches what's typed.
pub fn matched_offsets(label: Str, typed: Str) -> List<Size> {
  in_order = ordered_query(typed).match_offsets(label)
  if in_order.is_empty() { query(typed).match_offsets(label) } else { in_order }
}

fn ordered_query(typed: Str) -> fuzzy.Query { query(typed.replace(" ", "")) }
