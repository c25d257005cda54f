// What's in the equipment room before the session begins.
import idmap { Id, NamedIdMap }
import unicode
import ./stock { Length, Millimetres }
import ./trays { Tray, Trays }

// Fiber from the port's panel joins the trays at `tray_point`, after `drop_mm`.
pub data Port { label: Text, is_lit: Bool, tray_point: Text, drop_mm: Millimetres }

pub type PortId = Id<Port>

pub type Room {
  // Each is named by its label's `name_key`, so that one port can't be listed under two spellings.
  pub readonly ports: NamedIdMap<Text, Port> = NamedIdMap.new(),
  // The ports' labels in the same order, as one list for the fuzzy search.
  pub readonly labels: List<Text> = [],
  pub readonly trays: Trays,
  pub readonly stock_mm: List<Length>,
  // The slack at each end of a jumper.
  pub readonly slack_mm: Millimetres,
}
  claim @labels == @ports.by_id.values.map(port => port.label)

  // A port is found by its own label, and so no two have the same one.
  claim every id: PortId {
    if @ports.get(id) is some(port) { @ports.find(unicode.name_key(port.label)) == id }
  }

pub data LabelTaken { label: Text }

pub fn Room.new(trays: [Tray], stock_mm: [Length], slack_mm: Millimetres) -> Room {
  claim result.trays.listed == trays and result.stock_mm == stock_mm and result.slack_mm == slack_mm
  claim result.ports.by_id.values.is_empty()

  Room { trays: Trays.new(trays), stock_mm, slack_mm }
}

pub fn Room.add_port(edit self, port: Port) {
  claim if succeeds { @ports.by_id.values == old @ports.by_id.values + [port] }
  claim identical(@trays, old @trays) and @stock_mm == old @stock_mm and @slack_mm == old @slack_mm

  _ = @ports.add(unicode.name_key(port.label), port) else fail LabelTaken { label: port.label }
  @labels.push(port.label)
}

// Returns the port that has exactly this label, in any case.
pub fn Room.find(self, label: Str) -> PortId? {
  claim if result is some(id) { @ports.has(id) }

  @ports.find(unicode.name_key(label))
}

pub fn Room.label(self, port: PortId) -> Str { @ports.at(port).label }

// The port's place in the plan file.
pub fn Room.position(self, port: PortId) -> Size {
  claim @ports.by_id.id_at(result) == port

  @ports.by_id.position_of(port)
}
