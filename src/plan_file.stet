// Reads a room from its plan file, whose format README.md describes.
import json { Json }
import unicode
import ./room { Port, Room }
import ./stock { Length, Millimetres }
import ./trays { Tray }

type Name = Text where is_name(it), "must be printable, and not empty, with no space at either end"

data PlanFile is Json {
  slack_mm: Millimetres,
  stock_mm: List<Length>,
  trays: List<TrayEntry>,
  panels: List<PanelEntry>,
}

data TrayEntry is Json { from: Name, to: Name, length_mm: Length }

// `lit` has no default, since a panel that left it out would offer its live ports.
data PanelEntry is Json {
  name: Name,
  tray_point: Name,
  drop_mm: Millimetres,
  ports: List<Name>,
  lit: List<Name>,
}

pub data Invalid { reason: Text }

fn is_name(text: Str) -> Bool {
  not text.is_empty()
    and unicode.trim(text) == text
    and text.chars.all(char => not char.is_unsafe_to_print())
}

pub fn parse(text: Str) -> Room {
  file = json.decode_strict<PlanFile>(text) catch e { fail Invalid { reason: "{e}" } }
  trays = file.trays.map(tray => Tray { from: tray.from, to: tray.to, length_mm: tray.length_mm })
  var room = Room.new(trays, file.stock_mm, file.slack_mm)
  for panel in file.panels { add_panel(edit room, panel) }
  room
}

fn add_panel(edit room: Room, panel: PanelEntry) {
  // If a misspelled name were skipped, the port that was meant would be offered while it's lit.
  names = Set.of(panel.ports)
  if panel.lit.first_where(name => not names.has(name)) is some(stray) {
    fail Invalid { reason: "panel {panel.name} lists {stray} as lit, but has no such port" }
  }

  lit = Set.of(panel.lit)
  for name in panel.ports {
    room.add_port(Port {
      label: "{panel.name}-{name}",
      is_lit: lit.has(name),
      tray_point: panel.tray_point,
      drop_mm: panel.drop_mm,
    }) catch taken {
      fail Invalid { reason: "two ports have the label {taken.label}" }
    }
  }
}
