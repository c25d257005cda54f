import random
import ./pointing { model_pointed_at }
import ./sample { sample_room }

fn found(room: Room, typed: Str) -> List<Text> {
  matches = room.search(typed)
  (matches.pointed_at + matches.similar).map(port => copy room.label(port))
}

fn pointed_at(room: Room, typed: Str) -> List<Text> {
  room.search(typed).pointed_at.map(port => copy room.label(port))
}

fn room_with(labels: [Text]) -> Room {
  var room = Room.new([], [], 0)
  for label in labels {
    room.add_port(Port { label, is_lit: false, tray_point: "A", drop_mm: 0 })
  }

  room
}

test "with nothing typed, every port is found in the plan file's order" {
  room = sample_room()
  expect room.search("") == Matches { pointed_at: [], similar: room.ports.by_id.ids() }
}

test "fragments match in any case and any order" {
  expect found(sample_room(), each("r2p3", "R2 p3", "p3 r2", " R2-pp1-P3 ")) == ["R2-PP1-P3"]
  expect found(room_with(["ÉTAGE-1", "HALL-1"]), each("étage", "Étage", "etage")) == ["ÉTAGE-1"]
  expect found(sample_room(), "r9").is_empty()
}

test "a whole label comes first among those that it matches" {
  var labels = List<Text>()
  for rack in [112, 21, 12, 2, 1] {
    for panel in [11, 2, 1] {
      for port in [21, 17, 12, 11, 7, 2, 1] { labels.push("R{rack}-PP{panel}-P{port}") }
    }
  }

  room = room_with(labels)
  for label in labels { expect found(room, label)[0] == label }
}

test "labels that have the fragments one after another come first" {
  room = room_with(["R12-PP3-P2", "R12-PP3-P12", "R12-PP3-P21"])
  expect found(room, "r12 pp3 12") == ["R12-PP3-P12", "R12-PP3-P2", "R12-PP3-P21"]
  expect matched_offsets("R12-PP3-P12", "r12 pp3 12") == [0, 1, 2, 4, 5, 6, 9, 10]
  expect matched_offsets("R12-PP3-P17", "17 r") == [0, 9, 10]
}

test "a space keeps two numbers apart" {
  room = room_with(["R1-PP1-P2", "R1-PP1-P11", "R1-PP11-P1", "R1-PP12-P1"])
  expect found(room, "r1 pp1 2")[0] == "R1-PP1-P2"
  expect found(room, "r1 pp11 1")[0] == "R1-PP11-P1"
}

test "fragments point at the labels with just those parts, in the typed order if any has it" {
  room = room_with(["A-1-2", "A-2-1", "A-2-2", "A-2-1-1", "A-2-01"])
  expect pointed_at(room, "a 2 1") == ["A-2-1"]
  expect pointed_at(room, "2 1 a").sorted() == ["A-1-2", "A-2-1"]
  expect pointed_at(room, " 1  A 1 2") == ["A-2-1-1"]
  expect pointed_at(room, "a-2-1") == ["A-2-1"]
}

test "parts in order point at every label that has them, unless the text is one's whole label" {
  room = room_with(["A-1-2", "A 1-2", "A-2-1"])
  expect pointed_at(room, "a 1 2").sorted() == ["A 1-2", "A-1-2"]
  expect pointed_at(room, "a 1-2") == ["A 1-2"]
}

test "text with no parts doesn't point at a label that has none" {
  expect pointed_at(room_with(["---"]), each("", " ", "-")).is_empty()
}

test "a label's parts are compared as a whole label is: in any case, but with their accents" {
  room = room_with(["SUD-P1", "SÜD-P1", "Straße-P1"])
  expect pointed_at(room, each("süd p1", "P1 SU\u{308}D")) == ["SÜD-P1"]
  expect pointed_at(room, "sud p1") == ["SUD-P1"]
  expect pointed_at(room, each("STRASSE-P1", "STRASSE P1")) == ["Straße-P1"]
}

test "text with no number points only at a label that it spells out" {
  room = room_with(["MDF-A", "MDF-AB"])
  expect pointed_at(room, "a mdf") == ["MDF-A"]
  expect pointed_at(room, each("", " ", "mdf", "mdfa")).is_empty()
}

test "a typed number is a whole number of the label, with no other between it and its letters" {
  room = room_with(["R2-A", "R02-A", "Rack 2-A", "R12-A", "R12-PP2", "PP1-P3"])
  expect pointed_at(room, "r2").sorted() == ["R02-A", "R2-A", "Rack 2-A"]
  expect pointed_at(room, "pp3").is_empty()
  expect pointed_at(room, each("pp 3", "pp-3")) == ["PP1-P3"]
}

test "letters go with the number after them, or else with the one before" {
  room = room_with(["R21-PP2-P5", "R1-PP3-P1A", "R1-PP3-P3A"])
  expect pointed_at(room, "r21p5") == ["R21-PP2-P5"]
  expect pointed_at(room, each("p3a", "3a")) == ["R1-PP3-P3A"]
}

test "a typed leading zero isn't taken from another number" {
  expect pointed_at(room_with(["PP10-P7", "PP10-P07"]), "p07") == ["PP10-P07"]
}

test "letters beside a number match in any case and script, with or without their accents" {
  (panel, typed) = each(
    ("ÉTAGE", "etage"),
    ("Su\u{308}d", "SÜD"),
    ("Øst", "ost"),
    ("СТОЙКА", "стойка"),
    (unicode.nfd("랙"), "랙"),
  )
  room = room_with(["{panel}2-P1", "{panel}12-P2"])
  expect pointed_at(room, "{typed}2") == ["{panel}2-P1"]
  expect pointed_at(room, "{typed} 12") == ["{panel}12-P2"]
}

test "a rack's letter isn't kept whole" {
  room = room_with(["RACK-A-PP1-P7", "RACK-B-PP1-P7", "R12-PP3-P7", "R12A-PP3-P7"])
  expect pointed_at(room, "a pp1 p7").sorted() == ["RACK-A-PP1-P7", "RACK-B-PP1-P7"]
  expect pointed_at(room, "r12 pp3 7").sorted() == ["R12-PP3-P7", "R12A-PP3-P7"]
}

test "only 0 to 9 are digits" {
  room = room_with(["R1-P7", "R1-P７", "R1-P１７"])
  expect pointed_at(room, "1 7") == ["R1-P7"]
  expect pointed_at(room, "1 ７").sorted() == ["R1-P１７", "R1-P７"]
}

// One of these numbers often begins another, or is two others run together.
const place_numbers: List<Int> = [1, 2, 10, 11, 12, 21, 112]

test "typing a port's rack, panel and number puts it first, in any room" (seed: u64) {
  var rng = random.new(seed), places = Set<(Int, Int, Int)>()
  for _ in 0..150 {
    numbers = List.filled_by(3, _ => place_numbers[rng.below(place_numbers.size)])
    places.add((numbers[0], numbers[1], numbers[2]))
  }

  digits = 1 + rng.below(2)
  labels = places.map(((rack, panel, port)) => {
    "R{rack.zero_pad(digits)}-PP{panel.zero_pad(digits)}-P{port.zero_pad(digits)}"
  })

  room = room_with(labels)
  for at, (rack, panel, port) in places.keys()[..10] {
    for typed in ["r{rack} pp{panel} {port}", "r{rack}pp{panel}p{port}", "{rack} {panel} {port}"] {
      expect found(room, typed)[0] == labels[at]
    }
  }
}

fn one_of<T: Copy>(edit rng: random.Rng, choices: [T]) -> T { choices[rng.below(choices.size)] }

test "text never points at another hall, rack, panel or port than the one that it names" (
  seed: u64,
) {
  var rng = random.new(seed), places = Map<Text, List<Int>>()
  digits = 1 + rng.below(2)
  for _ in 0..150 {
    place = List.filled_by(4, _ => one_of(edit rng, place_numbers))
    n = place.map(number => number.zero_pad(digits))
    places["DC1-HALL{n[0]}-R{n[1]}-PP{n[2]}-P{n[3]}"] = place
  }

  room = room_with(places.keys())
  for _ in 0..20 {
    // A port is named only after its panel, since "p2" by itself could mean PP2.
    named = one_of<List<Size>>(edit rng, [[0], [1], [2], [0, 2], [1, 2], [1, 2, 3], [0, 1, 2, 3]])
    wanted = List.filled_by(4, _ => one_of(edit rng, place_numbers))
    fragments = named.map(at => "{["h", "r", "pp", "p"][at]}{wanted[at]}")
    meant = places.keys().filter(label => named.all(at => places[label][at] == wanted[at]))
    typed = fragments.join(one_of(edit rng, [" ", ""]))
    expect pointed_at(room, typed).sorted() == meant.sorted()
  }
}

// Joins the parts in any way, and in any case.
fn spelled(edit rng: random.Rng, parts: [Text]) -> Text {
  var text = ""
  for at, part in parts {
    if at > 0 {
      text.add(one_of(edit rng, ["-", "-", " ", " ", "  ", " - ", "--"]))
    }

    text.add(if rng.below(2) == 0 { part.lower_ascii() } else { copy part })
  }

  text
}

test "a label's parts in order point at it, and at no label with other parts or another order" (
  seed: u64,
) {
  var rng = random.new(seed), room = room_with([]), parts_of = Map<Text, List<Text>>()
  for _ in 0..80 {
    parts =
      List.filled_by(2 + rng.below(3), _ => one_of<Text>(edit rng, ["A", "1", "2", "1A", "01"]))
    label = spelled(edit rng, parts)
    room.add_port(Port { label, is_lit: false, tray_point: "A", drop_mm: 0 }) catch _ { continue }
    parts_of[label] = parts
  }

  for label, parts in parts_of {
    typed = spelled(edit rng, parts)
    labels = pointed_at(room, typed)
    expect labels.all(other => parts_of[other] == parts)

    // The text may happen to be another's whole label.
    expect labels.has(label) or labels.map(other => other.lower_ascii()) == [typed.lower_ascii()]
  }
}

// Returns up to this many letters, digits and separators, in any order at all.
fn jumble(edit rng: random.Rng, most: Int) -> Text {
  List
    .filled_by(1 + rng.below(most), _ => one_of(edit rng, "aApp01122- ".char_list()))
    .map(char => "{char}")
    .join("")
}

test "text points at the labels that the plain model says, however odd they both are" (seed: u64) {
  var rng = random.new(seed), by_key = Map<Text, Text>()
  for _ in 0..60 {
    label = "{jumble(edit rng, 8)}-{jumble(edit rng, 4)}"
    by_key[label.trim().lower_ascii()] = label.trim()
  }

  labels = by_key.values()
  room = room_with(labels)
  for _ in 0..30 {
    typed = jumble(edit rng, 6)
    expect (typed, pointed_at(room, typed).sorted())
      == (typed, model_pointed_at(labels, typed).sorted())
  }
}

type Key = r | p | one | two | dash | space

fn has_in_order(label: Str, fragment: Str) -> Bool {
  var matched = 0
  for letter in label.lower_ascii().bytes {
    if fragment.get(matched) == letter { matched += 1 }
  }

  matched == fragment.size
}

test "a port is found once if it's pointed at or has each fragment's letters, or else not at all" (
  keys: List<Key>,
) {
  room = sample_room()
  var typed = ""
  for key in keys {
    typed.push("rp12- "[Int(key)])
    meant = model_pointed_at(room.labels, typed)
    expected = room.labels.filter(
      label => meant.has(label) or typed.words().all(word => has_in_order(label, word))
    )
    expect found(room, typed).sorted() == expected.sorted()
  }
}

test "the offsets are those of the letters that were typed" {
  expect matched_offsets("R12-PP3-P17", "R12 17") == [0, 1, 2, 9, 10]
  expect matched_offsets("R12-PP3-P17", "").is_empty()
}
