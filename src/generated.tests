// Rooms made from a seed, with a slow, plain model of each. The model uses none of the program.
import random
import ./room_file { FilePanel, FileTray, RoomFile }

pub data ModelPort { label: Text, is_lit: Bool, point: Size, drop_mm: Int }
data ModelTray { from: Size, to: Size, length_mm: Int }

pub data ModelRoom {
  plan_text: Text,
  ports: List<ModelPort>,
  trays: List<ModelTray>,
  stock_mm: List<Int>,
  slack_mm: Int,
}

pub data ModelJumper { first: Text, second: Text, path_mm: Int, length_mm: Int }

const point_count = 5

const panel_names: List<Text> = [
  "R1-PP1", "R1-PP11", "R11-PP1", "R2-PP1", "Étage 2", "PP1-R1", "R1-P1",
]

const port_names: List<Text> = ["P1", "P2", "P10", "P11", "P12", "P21", "P02", "P1A"]

// Lengths are multiples of 250 mm, or one more, so that many jumpers only just reach or fall short.
fn some_length(edit rng: random.Rng, most: Int) -> Int {
  250 * rng.below(most / 250 + 1) + if rng.below(6) == 0 { 1 } else { 0 }
}

pub fn ModelRoom.new(seed: u64) -> ModelRoom {
  var rng = random.new(seed), ports = List<ModelPort>(), entries = List<FilePanel>()
  var panels = copy panel_names
  rng.shuffle(edit panels)
  for panel in panels[..2 + rng.below(4)] {
    point = rng.below(point_count)
    drop_mm = some_length(edit rng, 750)
    var names = copy port_names, lit = List<Text>()
    rng.shuffle(edit names)
    names.truncate(2 + rng.below(5))
    for name in names {
      is_lit = rng.below(4) == 0
      if is_lit { lit.push(name) }
      ports.push(ModelPort { label: "{panel}-{name}", is_lit, point, drop_mm })
    }

    entries.push(FilePanel { name: panel, tray_point: "T{point}", drop_mm, ports: names, lit })
  }

  trays = List.filled_by(3 + rng.below(6), _ => ModelTray {
    from: rng.below(point_count),
    to: rng.below(point_count),
    length_mm: 250 + some_length(edit rng, 2000),
  })

  stock_mm = List.filled_by(2 + rng.below(5), _ => 750 + some_length(edit rng, 5000))
  slack_mm = some_length(edit rng, 250)
  plan_text = plan_json(slack_mm, stock_mm, trays, entries)
  ModelRoom { plan_text, ports, trays, stock_mm, slack_mm }
}

fn plan_json(slack_mm: Int, stock_mm: [Int], trays: [ModelTray], panels: [FilePanel]) -> Text {
  entries = trays.map(tray => FileTray {
    from: "T{tray.from}",
    to: "T{tray.to}",
    length_mm: tray.length_mm,
  })

  RoomFile { slack_mm, stock_mm, trays: entries, panels }.text()
}

// Returns the room after up to three changes.
pub fn ModelRoom.some_days_later(self, edit rng: random.Rng) -> ModelRoom {
  var room = copy self
  for _ in 0..rng.below(4) {
    (port, tray) = (rng.below(room.ports.size), rng.below(room.trays.size))
    match rng.below(8) {
      0 => room.ports[port].is_lit = true
      1 => room.ports[port].label.add("X")
      2 => room.ports[port].label = room.ports[port].label.lower_ascii()
      3 => room.ports[port].drop_mm = some_length(edit rng, 750)
      4 => room.trays[tray].length_mm = 250 + some_length(edit rng, 2000)
      5 => room.trays[tray].to = rng.below(point_count)
      6 => room.stock_mm[rng.below(room.stock_mm.size)] = 750 + some_length(edit rng, 5000)
      else => room.slack_mm = some_length(edit rng, 250)
    }
  }

  room.plan_text =
    plan_json(room.slack_mm, room.stock_mm, room.trays, room.ports.map(port => own_panel(port)))
  room
}

// Each port gets a panel of its own, so that its label and its drop can change by themselves.
fn own_panel(port: ModelPort) -> FilePanel {
  (panel, some(name)) = port.label.cut_last('-') else panic("a label has a dash")
  FilePanel {
    name: panel,
    tray_point: "T{port.point}",
    drop_mm: port.drop_mm,
    ports: [name],
    lit: if port.is_lit { [name] } else { [] },
  }
}

// Returns up to this many jumpers that could be in one plan.
pub fn ModelRoom.some_jumpers(self, edit rng: random.Rng, most: Size) -> List<ModelJumper> {
  var dark = @ports.filter(port => not port.is_lit), jumpers = List<ModelJumper>()
  rng.shuffle(edit dark)
  for at in 1..dark.size by 2 {
    if @jumper(dark[at - 1].label, dark[at].label) is some(jumper) { jumpers.push(jumper) }
  }

  copy jumpers.first_items(most)
}

pub fn ModelRoom.port(self, label: Str) -> ModelPort {
  @ports.first_where(port => port.label == label) else panic("no port is labeled {label}")
}

// Tries every way along at most `steps` trays.
fn ModelRoom.distance(self, from: Size, to: Size, steps: Int) -> Int? {
  if from == to { return 0 }
  if steps == 0 { return none }

  distances = @trays.filter_map(tray => {
    if tray.from != from and tray.to != from { return none }
    next = if tray.from == from { tray.to } else { tray.from }
    tray.length_mm + try @distance(next, to, steps - 1)
  })

  distances.min()
}

// Returns none if the pair should be refused.
pub fn ModelRoom.jumper(self, first: Str, second: Str) -> ModelJumper? {
  (from, to) = (@port(first), @port(second))
  path_mm = from.drop_mm + to.drop_mm + try @distance(from.point, to.point, point_count - 1)
  for length_mm in @stock_mm.sorted() {
    if length_mm - @slack_mm - @slack_mm >= path_mm {
      return ModelJumper { first, second, path_mm, length_mm }
    }
  }

  none
}

// Returns the tray path between the jumper's ends by way of a route such as "T1 > T4".
fn ModelRoom.path_along(self, jumper: ModelJumper, route: Str) -> Int? {
  (from, to) = (@port(jumper.first), @port(jumper.second))
  points = route.split_text(" > ").map(name => name.trim_prefix("T").to_int() else panic("{name}?"))
  if points.first() != from.point or points.last() != to.point { return none }

  var path_mm = from.drop_mm + to.drop_mm
  for at in 1..points.size {
    ends = [points[at - 1], points[at]].sorted()
    direct = @trays.filter(tray => [Int(tray.from), Int(tray.to)].sorted() == ends)
    path_mm += try direct.map(tray => tray.length_mm).min()
  }

  path_mm
}

// No length in these rooms is as long as a kilometre.
pub fn model_mm(length_mm: Int) -> Text {
  if length_mm < 1000 {
    "{length_mm} mm"
  } else {
    "{length_mm / 1000},{(length_mm % 1000).zero_pad(3)} mm"
  }
}

// A table's columns are at least two spaces apart.
pub fn cells(line: Str) -> List<Text> {
  line.split_text("  ").map(cell => copy cell.trim()).filter(cell => not cell.is_empty())
}

// Reads every line of a work order, which has to list these jumpers and no others.
pub fn ModelRoom.expect_order(self, order: Str, jumpers: [ModelJumper]) {
  lines = order.lines().map(line => cells(line))
  expect lines[0] == ["Work order: {jumpers.size} jumper{if jumpers.size == 1 { "" } else { "s" }}"]
  if jumpers.is_empty() {
    expect lines.size == 1
    return
  }

  expect lines[1] == ["Slack: {model_mm(@slack_mm)} at each end"] and lines[2].is_empty()
  expect lines[3] == ["No.", "From", "To", "Jumper", "Tray path", "Route"]
  for at, jumper in jumpers {
    row = lines[4 + at]
    expect row.size == 6 and row[..3] == ["{at + 1}", jumper.first, jumper.second]
    expect row[3] == model_mm(jumper.length_mm) and row[4] == model_mm(jumper.path_mm)
    expect @path_along(jumper, row[5]) == jumper.path_mm
  }

  var stock_lines: List<List<Text>> = [[], ["Take from stock"]]
  for length_mm in Set.of(@stock_mm).keys().sorted() {
    count = jumpers.count(jumper => jumper.length_mm == length_mm)
    if count > 0 { stock_lines.push(["{count} x", model_mm(length_mm)]) }
  }

  expect lines[4 + jumpers.size..] == stock_lines
}
