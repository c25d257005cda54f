// A plan file as plain data, so that a test can say what's in its room, or what it changes there.
// Unlike the program's own types, these can hold what the program has to refuse.
import json { Json }
import ./plan_file
import ./room { Room }

pub data RoomFile is Json {
  slack_mm: Int = 0,
  stock_mm: List<Int> = [],
  trays: List<FileTray> = [],
  panels: List<FilePanel> = [],
}

pub data FileTray is Json { from: Text, to: Text, length_mm: Int }

pub data FilePanel is Json {
  name: Text,
  tray_point: Text = "A",
  drop_mm: Int = 0,
  ports: List<Text> = [],
  lit: List<Text> = [],
}

pub fn RoomFile.text(self) -> Text { json.encode(self) }

pub fn RoomFile.room(self) -> Room {
  plan_file.parse(@text()) catch e { panic("{e.reason}") }
}

// Each of these returns the file with one thing changed, and panics if that isn't in it.

pub fn RoomFile.with_slack(self, slack_mm: Int) -> RoomFile { RoomFile { ..self, slack_mm } }

pub fn RoomFile.with_stock(self, stock_mm: [Int]) -> RoomFile { RoomFile { ..self, stock_mm } }

// Adds a name to the panel's lit ports, whether or not it has such a port.
pub fn RoomFile.with_lit(self, panel: Str, port: Str) -> RoomFile {
  @with_panel(panel, found => found.lit.push(port))
}

pub fn RoomFile.with_port(self, panel: Str, port: Str) -> RoomFile {
  @with_panel(panel, found => found.ports.push(port))
}

pub fn RoomFile.with_drop(self, panel: Str, drop_mm: Int) -> RoomFile {
  @with_panel(panel, found => found.drop_mm = drop_mm)
}

pub fn RoomFile.with_panel_at(self, panel: Str, tray_point: Str) -> RoomFile {
  @with_panel(panel, found => found.tray_point = tray_point)
}

pub fn RoomFile.with_panel_renamed(self, panel: Str, name: Str) -> RoomFile {
  @with_panel(panel, found => found.name = name)
}

pub fn RoomFile.with_tray_length(self, from: Str, to: Str, length_mm: Int) -> RoomFile {
  var file = copy self
  file.trays[@tray_position(from, to)].length_mm = length_mm
  file
}

pub fn RoomFile.without_tray(self, from: Str, to: Str) -> RoomFile {
  var file = copy self
  _ = file.trays.remove(@tray_position(from, to))
  file
}

// Has the tray start at another point.
pub fn RoomFile.with_tray_start(self, from: Str, to: Str, start: Str) -> RoomFile {
  var file = copy self
  file.trays[@tray_position(from, to)].from = start
  file
}

// Renames a point that only trays have.
pub fn RoomFile.with_point_renamed(self, point: Str, name: Str) -> RoomFile {
  if not @trays.any(tray => tray.from == point or tray.to == point) { panic("no such point") }

  var file = copy self
  for edit tray in file.trays {
    if tray.from == point { tray.from = name }
    if tray.to == point { tray.to = name }
  }

  file
}

fn RoomFile.with_panel(self, name: Str, change: fn(edit FilePanel)) -> RoomFile {
  var file = copy self
  change(
    edit file.panels[@panels.find_where(panel => panel.name == name) else panic("no such panel")]
  )
  file
}

fn RoomFile.tray_position(self, from: Str, to: Str) -> Size {
  @trays.find_where(tray => tray.from == from and tray.to == to) else panic("no such tray")
}
