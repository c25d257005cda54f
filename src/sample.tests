// The rooms, orders and plans that the tests of several modules share.
import json
import ./jumper
import ./order_reader
import ./other_orders { OtherOrder }
import ./plan { Plan }
import ./room { Port, PortId, Room }
import ./room_file { FilePanel, RoomFile }
import ./work_order { Entry, WorkOrder }

// R1 to R2 takes exactly a 3,000 mm jumper, and R2 to R3 one of 10,000 mm. R1 to R3 needs a
// millimetre more than that, and no tray leads to R4.
pub const plan_text = """
  \{
    "slack_mm": 250,
    "stock_mm": [5000, 2000, 10000, 3000],
    "trays": [
      \{"from": "R1", "to": "R2", "length_mm": 1200},
      \{"from": "R2", "to": "R3", "length_mm": 7201}
    ],
    "panels": [
      \{"name": "R1-PP1", "tray_point": "R1", "drop_mm": 600, "ports": ["P1", "P2", "P3", "P10"], "lit": ["P1"]},
      \{"name": "R2-PP1", "tray_point": "R2", "drop_mm": 700, "ports": ["P1", "P2", "P3"], "lit": ["P3"]},
      \{"name": "R3-PP1", "tray_point": "R3", "drop_mm": 500, "ports": ["P1"], "lit": []},
      \{"name": "R4-PP1", "tray_point": "R4", "drop_mm": 500, "ports": ["P1"], "lit": []}
    ]
  }
  """

pub fn sample_file() -> RoomFile { file_of(plan_text) }

pub fn sample_room() -> Room { sample_file().room() }

const example_bytes: [u8] = embed "../examples/room.json"

pub fn example_text() -> Text { example_bytes.utf8_lossy() }

pub fn example_file() -> RoomFile { file_of(example_text()) }

pub fn example_room() -> Room { example_file().room() }

fn file_of(text: Str) -> RoomFile {
  json.decode_strict<RoomFile>(text) catch e { panic("{e}") }
}

// An order for the room in examples/, as it was written before orders could be read back.
pub const monday_text = """
  Work order: 3 jumpers
  Slack: 300 mm at each end

  No.  From         To            Jumper  Tray path  Route
    1  R12-PP3-P17  R23-PP1-P5  7,000 mm   5,250 mm  R12 > R13 > East > R23
    2  R13-PP1-P2   R23-PP1-P6  5,000 mm   4,400 mm  R13 > East > R23
    3  R11-PP1-P3   R12-PP1-P5  2,000 mm   1,400 mm  R11 > R12

  Take from stock
  1 x  2,000 mm
  1 x  5,000 mm
  1 x  7,000 mm

  """

pub fn monday() -> WorkOrder {
  order_reader.parse(monday_text) catch _ { panic("it's whole") }
}

pub fn monday_as_other() -> OtherOrder { OtherOrder { name: "mon.txt", order: monday() } }

// Returns an order with a jumper between each pair of labels, whose lengths don't matter.
pub fn other_order(name: Str, pairs: [(Str, Str)]) -> OtherOrder {
  entries =
    pairs.map(((first, second)) => Entry { first, second, length_mm: 1000, path_mm: 0, route: "A" })
  OtherOrder { name, order: WorkOrder { slack_mm: 0, entries } }
}

// Returns a room with these panels, each given as its name, its ports and those that are lit.
pub fn room_of(panels: [(Str, Str, Str)]) -> Room {
  entries =
    panels.map(((name, ports, lit)) => FilePanel { name, ports: names(ports), lit: names(lit) })
  RoomFile { stock_mm: [1000], panels: entries }.room()
}

fn names(words: Str) -> List<Text> { words.words().map(word => copy word) }

// Returns a room with just these labels, none of them lit.
pub fn room_with(labels: [Text]) -> Room {
  var room = Room.new([], [], 0)
  for label in labels {
    room.add_port(Port { label, is_lit: false, tray_point: "A", drop_mm: 0 }) catch e {
      panic("{e.label} is taken")
    }
  }

  room
}

// One of these numbers often begins another, or is two others run together.
pub const place_numbers: List<Int> = [1, 2, 10, 11, 12, 21, 112]

// The hall's number, and another panel's, are the same as one rack's.
pub fn hall_two() -> Room {
  room_of([
    ("DC1-HALL2-R2-PP3", "P7 P8", "P7"),
    ("DC1-HALL2-R12-PP3", "P7 P8", ""),
    ("DC1-HALL2-R12-PP2", "P7 P8", ""),
  ])
}

pub fn port_id(room: Room, label: Str) -> PortId { room.find(label) else panic("no such port") }

// Returns a plan for the sample room, with a jumper between each pair of labels.
pub fn plan_with(pairs: [(Str, Str)]) -> Plan {
  var plan = Plan.new(sample_room())
  for (first, second) in pairs {
    proposed = jumper.between(
      plan.room,
      port_id(plan.room, first),
      port_id(plan.room, second),
    ) catch _ {
      panic("the pair was refused")
    }

    plan.accept(proposed)
  }

  plan
}
