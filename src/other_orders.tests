import ./sample { other_order, sample_room }

fn reserved_labels(others: [OtherOrder]) -> List<Text> {
  room = sample_room()
  reservations(room, others).map((port, name) => "{room.label(port)} {name}")
}

test "both ends of each jumper are reserved, in any case" {
  other = other_order("a.txt", [("R1-PP1-P2", "r2-pp1-p1"), ("r3-pp1-p1", "R4-PP1-P1")])
  expect reserved_labels([other])
    == ["R1-PP1-P2 a.txt", "R2-PP1-P1 a.txt", "R3-PP1-P1 a.txt", "R4-PP1-P1 a.txt"]
}

test "a label that isn't in the room is ignored, and the other end is still reserved" {
  other = other_order("a.txt", [("R9-PP1-P1", "R2-PP1-P1"), ("R3-PP1-P1", "R3-PP1")])
  expect reserved_labels([other]) == ["R2-PP1-P1 a.txt", "R3-PP1-P1 a.txt"]
}

test "a port that two orders share is reserved by the first" {
  others = [
    other_order("b.txt", [("R1-PP1-P2", "R2-PP1-P1")]),
    other_order("a.txt", [("R2-PP1-P1", "R3-PP1-P1")]),
  ]
  expect reserved_labels(others) == ["R1-PP1-P2 b.txt", "R2-PP1-P1 b.txt", "R3-PP1-P1 a.txt"]
}
