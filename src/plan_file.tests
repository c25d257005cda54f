import ./room_file { FilePanel, FileTray, RoomFile }
import ./sample { example_file, plan_text, port_id, sample_file, sample_room }

// Returns why a plan file is refused, or "" if it's accepted.
fn refusal_of(text: Str) -> Text {
  _ = parse(text) catch e { return e.reason }
  ""
}

fn refusal(file: RoomFile) -> Text { refusal_of(file.text()) }

// This is for mistakes in the JSON itself, which a RoomFile can't hold.
fn refusal_after_replacing(before: Str, after: Str) -> Text {
  expect plan_text.contains(before)
  refusal_of(plan_text.replace(before, after))
}

test "a port has its panel's name and place, and is lit only if its own panel says so" {
  room = sample_room()
  expect room.ports.at(port_id(room, "R2-PP1-P1"))
    == Port { label: "R2-PP1-P1", is_lit: false, tray_point: "R2", drop_mm: 700 }

  ports = room.ports.by_id.values
  expect ports.size == 9
  expect ports.filter(port => port.is_lit).map(port => copy port.label)
    == ["R1-PP1-P1", "R2-PP1-P3"]
  expect room.slack_mm == 250 and room.stock_mm == [5000, 2000, 10000, 3000]
  expect room.trays.shortest_route("R3", "R1")?.length_mm == 8401
}

test "a lit port has to be one of its panel's" {
  expect refusal(sample_file().with_lit("R2-PP1", "P03"))
    == "panel R2-PP1 lists P03 as lit, but has no such port"
}

test "a panel has to say which ports are lit" {
  expect refusal_after_replacing(`, "lit": ["P3"]`, "") == `"panels[1].lit": is needed`
  expect refusal_after_replacing(`"lit": ["P3"]`, `"lit": [], "live": ["P3"]`)
    .contains("isn't allowed here")
  expect refusal_after_replacing(`"lit": ["P3"]`, `"lit": ["P3"], "lit": []`).contains("twice")
}

test "no two ports have one label, whatever its case" {
  expect refusal(sample_file().with_port("R1-PP1", "P2")) == "two ports have the label R1-PP1-P2"
  expect refusal(sample_file().with_panel_renamed("R3-PP1", "r1-pp1"))
    == "two ports have the label r1-pp1-P1"
}

test "a length is a whole number of millimetres, and isn't negative" {
  expect refusal_after_replacing("1200", each("1200.5", `"1200"`)).contains("trays[0].length_mm")
  expect refusal(sample_file().with_tray_length("R1", "R2", each(-1, 0, 4_294_967_296)))
    .contains("trays[0].length_mm")
  expect refusal(sample_file().with_slack(-1)).contains("slack_mm")
  expect refusal(sample_file().with_drop("R2-PP1", -1)).contains("panels[1].drop_mm")
  expect refusal(sample_file().with_stock([5000, 0])).contains("stock_mm[1]")
}

test "a name has to be something that can be read and typed" {
  name = each("", "P1 ", "P\n1", "\x1b[2J")
  expect refusal(sample_file().with_port("R1-PP1", name)).contains("must be printable")
}

test "an invisible character can't give a lit port a twin that's offered" {
  twin = each("P1\u{200b}", "\u{feff}P1", "P\u{ad}1", "P\u{2060}1", "P1\u{fe0f}")
  expect refusal(sample_file().with_port("R1-PP1", twin)).contains("must be printable")
}

test "a file that's cut short is refused" {
  expect parse(plan_text[..each(0..plan_text.size)]) fails Invalid { .. }
}

test "a damaged file never causes a panic" (at: u16, inserted: Text) {
  cut = at % plan_text.size
  _ = parse("{plan_text[..cut]}{inserted}{plan_text[cut + 1..]}") catch _ { return }
}

// These few names often clash: by case, by accent, or as "A" with "1-P" does with "A-1" with "P".
table PanelName | text: Str  | key: Str {
  upper         | "A"        | "a"
  lower         | "a"        | "a"
  dashed        | "A-1"      | "a-1"
  composed      | "É"        | "é"
  decomposed    | "E\u{301}" | "é"
  spaced        | "Hall B"   | "hall b"
}

table PortName | text: Str | key: Str {
  upper        | "P"       | "p"
  lower        | "p"       | "p"
  dashed       | "1-P"     | "1-p"
  other        | "Q"       | "q"
}

type Few<T> = List<T> where it.size <= 3
data SomePort { name: PortName, is_lit: Bool }

// `also_lit` may name a port that the panel doesn't have.
data SomePanel { name: PanelName, drop_mm: Millimetres, ports: Few<SomePort>, also_lit: PortName? }

fn SomePanel.has_stray(self) -> Bool {
  @also_lit is some(name) and not @ports.any(port => port.name == name)
}

fn SomePanel.at(self, tray_point: Str) -> FilePanel {
  var lit = @ports.filter(port => port.is_lit).map(port => copy port.name.text)
  if @also_lit is some(name) { lit.push(name.text) }

  ports = @ports.map(port => copy port.name.text)
  FilePanel { name: @name.text, tray_point, drop_mm: @drop_mm, ports, lit }
}

test "a file is refused just when labels clash or a lit port is missing, and else is read exactly" (
  panels: Few<SomePanel>,
) {
  var file = RoomFile {}, expected = List<Port>(), keys = Set<Text>()
  for at, panel in panels {
    file.panels.push(panel.at("T{at}"))
    for port in panel.ports {
      _ = keys.add("{panel.name.key}-{port.name.key}")
      expected.push(Port {
        label: "{panel.name.text}-{port.name.text}",
        is_lit: port.is_lit or port.name == panel.also_lit,
        tray_point: "T{at}",
        drop_mm: panel.drop_mm,
      })
    }
  }

  if keys.size == expected.size and not panels.any(panel => panel.has_stray()) {
    expect parse(file.text()).ports.by_id.values == expected
  } else {
    expect parse(file.text()) fails Invalid { .. }
  }
}

// The example room, with one name for East on two of its trays and another on the tray to R23.
fn with_east_as(usual: Str, other: Str) -> RoomFile {
  example_file().with_tray_start("East", "R23", other).with_point_renamed("East", usual)
}

test "a file is refused if a tray point is spelled in two ways, and both are named" {
  (usual, other) = each(("East", "east"), ("S\u{fc}d", "Su\u{308}d"))
  reason = refusal(with_east_as(usual, other))
  expect reason.contains("\"{usual}\"") and reason.contains("\"{other}\"")
}

test "a file is refused if a panel spells its tray point differently from the trays" {
  reason = refusal(example_file().with_panel_at("R23-PP1", "r23"))
  expect reason.contains(`"R23"`) and reason.contains(`"r23"`)
}

test "tray points that differ by an accent are different points" {
  expect parse(with_east_as("Süd", "Sud").text()) succeeds
}

table PointName | text: Str    | key: Str {
  upper         | "East"       | "east"
  lower         | "east"       | "east"
  composed      | "S\u{fc}d"   | "süd"
  decomposed    | "Su\u{308}d" | "süd"
  unaccented    | "Sud"        | "sud"
  sharp         | "Straße"     | "strasse"
  doubled       | "STRASSE"    | "strasse"
}

test "a file is refused just when it spells a tray point in two ways, and both are named" (
  trays: Few<(PointName, PointName)>,
  panels: Few<PointName>,
) {
  reason = refusal(RoomFile {
    trays: trays.map(((from, to)) => FileTray { from: from.text, to: to.text, length_mm: 1 }),
    panels: panels.map(point => FilePanel { name: "A", tray_point: point.text }),
  })

  points = trays.flat_map(((from, to)) => [from, to]) + panels
  expect reason.is_empty() == not has_clash(points)
  expect reason.is_empty() or has_clash(points.filter(point => reason.contains(point.text)))
}

fn has_clash(points: [PointName]) -> Bool {
  points.any(one => points.any(other => one != other and one.key == other.key))
}
