// Reads a room from its plan file, whose format README.md describes.
import json { Json }
import unicode
import ./room { Port, PortId, Room }
import ./stock { Length, Millimetres }
import ./trays { Tray }

type Name = Text
  where is_name(it),
    "must be printable, and not empty, with no invisible character and no space at either end"

data PlanFile is Json {
  slack_mm: Millimetres,
  stock_mm: List<Length>,
  trays: List<TrayEntry>,
  panels: List<PanelEntry>,
}

data TrayEntry is Json { from: Name, to: Name, length_mm: Length }

// `lit` has no default, since a panel that left it out would offer its live ports.
data PanelEntry is Json {
  name: Name,
  tray_point: Name,
  drop_mm: Millimetres,
  ports: List<Name>,
  lit: List<Name>,
}

pub data Invalid { reason: Text }

// With an invisible character in it, a name could pass for that of a port that's lit.
fn is_name(text: Str) -> Bool {
  not text.is_empty()
    and unicode.trim(text) == text
    and text.chars.all(
      char => not char.is_unsafe_to_print() and not unicode.is_default_ignorable(char)
    )
}

pub fn parse(text: Str) -> Room {
  claim if succeeds { describes(json.decode_strict<PlanFile>(text), result) }
  claim if succeeds { keeps_lit(json.decode_strict<PlanFile>(text), result) }
  claim if succeeds { spells_points_one_way(json.decode_strict<PlanFile>(text)) }

  file = json.decode_strict<PlanFile>(text) catch e { fail Invalid { reason: "{e}" } }
  check_spellings(file)
  trays = file.trays.map(tray => Tray { from: tray.from, to: tray.to, length_mm: tray.length_mm })
  var room = Room.new(trays, file.stock_mm, file.slack_mm)
  for at, panel in file.panels {
    // The room has the ports of the panels so far.
    invariant has_lengths(file, room) and has_ports(file.panels[..at], room.ports.by_id.values)

    add_panel(edit room, panel)
  }

  proof no_lit_port_is_dark(file, room)
  room
}

// Two spellings would be two points, and a jumper would go the long way round the gap between them.
fn check_spellings(file: PlanFile) {
  claim if succeeds { spells_points_one_way(file) }

  points = file.trays.map(tray => tray.from)
    + file.trays.map(tray => tray.to)
    + file.panels.map(panel => panel.tray_point)
  var by_key = Map<Text, Text>()
  for done, point in points {
    invariant every seen in points[..done] { by_key.get(unicode.name_key(seen)) == seen }

    known = by_key.get_or_insert(unicode.name_key(point), point)
    if known != point {
      both = "\"{known}\" and \"{point}\""
      fail Invalid {
        reason: "the tray points {both} differ only in case or in how they're encoded",
      }
    }
  }
}

fn add_panel(edit room: Room, panel: PanelEntry) {
  spec before = (old room).ports.by_id.values
  claim identical(room.trays, old room.trays)
    and room.stock_mm == old room.stock_mm
    and room.slack_mm == old room.slack_mm
  claim if succeeds {
    before.is_prefix_of(room.ports.by_id.values)
      and panel.has_ports(room.ports.by_id.values[before.size..])
  }

  // If a misspelled name were skipped, the port that was meant would be offered while it's lit.
  names = Set.of(panel.ports)
  if panel.lit.first_where(name => not names.has(name)) is some(stray) {
    fail Invalid { reason: "panel {panel.name} lists {stray} as lit, but has no such port" }
  }

  lit = Set.of(panel.lit)
  for done, name in panel.ports {
    invariant room.ports.by_id.values.size == before.size + done
      and before.is_prefix_of(room.ports.by_id.values)
    invariant every at in 0..done {
      panel.is_port(panel.ports[at], room.ports.by_id.values[before.size + at])
    }

    room.add_port(Port {
      label: "{panel.name}-{name}",
      is_lit: lit.has(name),
      tray_point: panel.tray_point,
      drop_mm: panel.drop_mm,
    }) catch taken {
      fail Invalid { reason: "two ports have the label {taken.label}" }
    }
  }
}

// Whether the room has all that the file lists, and nothing else.
spec fn describes(file: PlanFile, room: Room) -> Bool {
  has_lengths(file, room) and has_ports(file.panels, room.ports.by_id.values)
}

spec fn has_lengths(file: PlanFile, room: Room) -> Bool {
  room.slack_mm == file.slack_mm
    and room.stock_mm == file.stock_mm
    and room.trays.listed.size == file.trays.size
    and every at, entry in file.trays {
      tray = room.trays.listed[at]
      tray.from == entry.from and tray.to == entry.to and tray.length_mm == entry.length_mm
    }
}

// Whether these are the panels' ports, one panel after another.
spec fn has_ports(panels: [PanelEntry], ports: [Port]) -> Bool {
  last = panels.last() else return ports.is_empty()
  start = ports.size - last.ports.size
  start >= 0
    and has_ports(panels[..panels.size - 1], ports[..start])
    and last.has_ports(ports[start..])
}

// A port has its own panel's name, tray point and drop, and is lit just when that panel says so.
spec fn PanelEntry.has_ports(self, ports: [Port]) -> Bool {
  ports.size == @ports.size
    and (every lit in @lit { @ports.has(lit) })
    and every at, name in @ports { @is_port(name, ports[at]) }
}

spec fn PanelEntry.is_port(self, name: Text, port: Port) -> Bool {
  port.label == @name + "-" + name
    and port.is_lit == @lit.has(name)
    and port.tray_point == @tray_point
    and port.drop_mm == @drop_mm
}

// Whether names of tray points that would count as the same label are always the same point.
spec fn spells_points_one_way(file: PlanFile) -> Bool {
  every one: Text {
    every other: Text {
      if file.has_point(one) and file.has_point(other) {
        one == other or unicode.name_key(one) != unicode.name_key(other)
      }
    }
  }
}

spec fn PlanFile.has_point(self, name: Text) -> Bool {
  (any tray in @trays { tray.from == name or tray.to == name })
    or any panel in @panels { panel.tray_point == name }
}

// Whatever else the file says, a port that it calls lit doesn't turn up dark under the same label.
spec fn keeps_lit(file: PlanFile, room: Room) -> Bool {
  every panel in file.panels {
    every name in panel.lit { is_never_dark(room, panel.name + "-" + name) }
  }
}

spec fn is_never_dark(room: Room, label: [u8]) -> Bool {
  every id: PortId {
    if room.ports.get(id) is some(port) { port.is_lit or port.label != label }
  }
}

proof fn no_lit_port_is_dark(file: PlanFile, room: Room) {
  require describes(file, room)
  claim keeps_lit(file, room)

  ports = room.ports.by_id.values
  prove every at, port in ports { room.ports.get(room.ports.by_id.id_at(at)) == port }
  prove every at, panel in file.panels {
    every name in panel.lit { is_never_dark(room, panel.name + "-" + name) }
  } by {
    lit_port_is_listed(file.panels, ports, at, name)
  }
}

proof fn lit_port_is_listed(panels: [PanelEntry], ports: [Port], panel: Size, name: Text) {
  require has_ports(panels, ports), panel < panels.size, panels[panel].lit.has(name)
  claim any port in ports {
    port.is_lit and port.label == panels[panel].name + "-" + name
  }

  last = panels[panels.size - 1]
  start = ports.size - last.ports.size
  if panel < panels.size - 1 {
    lit_port_is_listed(panels[..panels.size - 1], ports[..start], panel, name)
  } else if last.ports.find(name) is some(at) {
    // This is the port that the claim asks for.
    prove last.is_port(name, ports[start + at])
  }
}
