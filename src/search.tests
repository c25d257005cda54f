import random
import ./pointing_model { model_pointed_at }
import ./sample { place_numbers, room_with, sample_room }

fn found(room: Room, typed: Str) -> List<Text> {
  both = matches(room, typed)
  (both.pointed_at + both.similar).map(port => copy room.label(port))
}

test "with nothing typed, every port is found in the plan file's order" {
  room = sample_room()
  expect matches(room, "") == Matches { pointed_at: [], similar: room.ports.by_id.ids() }
}

test "fragments match in any case and any order" {
  expect found(sample_room(), each("r2p3", "R2 p3", "p3 r2", " R2-pp1-P3 ")) == ["R2-PP1-P3"]
  expect found(room_with(["ÉTAGE-1", "HALL-1"]), each("étage", "Étage", "etage")) == ["ÉTAGE-1"]
  expect found(sample_room(), "r9").is_empty()
}

test "a whole label comes first among those that it matches" {
  var labels = List<Text>()
  for rack in [112, 21, 12, 2, 1] {
    for panel in [11, 2, 1] {
      for port in [21, 17, 12, 11, 7, 2, 1] { labels.push("R{rack}-PP{panel}-P{port}") }
    }
  }

  room = room_with(labels)
  for label in labels { expect found(room, label)[0] == label }
}

test "labels that have the fragments one after another come first" {
  room = room_with(["R12-PP3-P2", "R12-PP3-P12", "R12-PP3-P21"])
  expect found(room, "r12 pp3 12") == ["R12-PP3-P12", "R12-PP3-P2", "R12-PP3-P21"]
  expect matched_offsets("R12-PP3-P12", "r12 pp3 12") == [0, 1, 2, 4, 5, 6, 9, 10]
  expect matched_offsets("R12-PP3-P17", "17 r") == [0, 9, 10]
}

test "a space keeps two numbers apart" {
  room = room_with(["R1-PP1-P2", "R1-PP1-P11", "R1-PP11-P1", "R1-PP12-P1"])
  expect found(room, "r1 pp1 2")[0] == "R1-PP1-P2"
  expect found(room, "r1 pp11 1")[0] == "R1-PP11-P1"
}

test "typing a port's rack, panel and number puts it first, in any room" (seed: u64) {
  var rng = random.new(seed), places = Set<(Int, Int, Int)>()
  for _ in 0..150 {
    numbers = List.filled_by(3, _ => place_numbers[rng.below(place_numbers.size)])
    places.add((numbers[0], numbers[1], numbers[2]))
  }

  digits = 1 + rng.below(2)
  labels = places.map(((rack, panel, port)) => {
    "R{rack.zero_pad(digits)}-PP{panel.zero_pad(digits)}-P{port.zero_pad(digits)}"
  })

  room = room_with(labels)
  for at, (rack, panel, port) in places.keys()[..10] {
    for typed in ["r{rack} pp{panel} {port}", "r{rack}pp{panel}p{port}", "{rack} {panel} {port}"] {
      expect found(room, typed)[0] == labels[at]
    }
  }
}

type Key = r | p | one | two | dash | space

fn has_in_order(label: Str, fragment: Str) -> Bool {
  var matched = 0
  for letter in label.lower_ascii().bytes {
    if fragment.get(matched) == letter { matched += 1 }
  }

  matched == fragment.size
}

test "a port is found once if it's pointed at or has each fragment's letters, or else not at all" (
  keys: List<Key>,
) {
  room = sample_room()
  var typed = ""
  for key in keys {
    typed.push("rp12- "[Int(key)])
    meant = model_pointed_at(room.labels, typed)
    expected = room.labels.filter(
      label => meant.has(label) or typed.words().all(word => has_in_order(label, word))
    )
    expect found(room, typed).sorted() == expected.sorted()
  }
}

test "the offsets are those of the letters that were typed" {
  expect matched_offsets("R12-PP3-P17", "R12 17") == [0, 1, 2, 9, 10]
  expect matched_offsets("R12-PP3-P17", "").is_empty()
}
