import system { FakeDisk }
import ./desk { Desk }
import ./keys { escape }
import ./sample { example_file, example_room, monday_as_other, other_order, sample_room }

with Fs, Disk, FileInfo, FileControl = FakeDisk.new()

fn reserved_labels(others: [OtherOrder]) -> List<Text> {
  room = sample_room()
  reservations(room, others).map((port, name) => "{room.label(port)} {name}")
}

test "both ends of each jumper are reserved, in any case" {
  other = other_order("a.txt", [("R1-PP1-P2", "r2-pp1-p1"), ("r3-pp1-p1", "R4-PP1-P1")])
  expect reserved_labels([other])
    == ["R1-PP1-P2 a.txt", "R2-PP1-P1 a.txt", "R3-PP1-P1 a.txt", "R4-PP1-P1 a.txt"]
}

test "a label that isn't in the room is ignored, and the other end is still reserved" {
  other = other_order("a.txt", [("R9-PP1-P1", "R2-PP1-P1"), ("R3-PP1-P1", "R3-PP1")])
  expect reserved_labels([other]) == ["R2-PP1-P1 a.txt", "R3-PP1-P1 a.txt"]
}

test "a port that two orders share is reserved by the first" {
  others = [
    other_order("b.txt", [("R1-PP1-P2", "R2-PP1-P1")]),
    other_order("a.txt", [("R2-PP1-P1", "R3-PP1-P1")]),
  ]
  expect reserved_labels(others) == ["R1-PP1-P2 b.txt", "R2-PP1-P1 b.txt", "R3-PP1-P1 a.txt"]
}

test "a port that another order has isn't offered, and the screen says which order" {
  var desk = Desk.new(example_room(), [monday_as_other()])
  screen = desk.draw()
  expect screen.contains("147 free ports") and screen.contains("Plan: 0 jumpers ─")

  if each(false, true) { desk.expect_chosen("r13 pp1 p3", "R13-PP1-P3") }
  desk.expect_refused("r12 pp3 17", "R12-PP3-P17 is reserved by mon.txt.")
}

test "a reserved port that's lit is called lit, and its jumper's other end is still reserved" {
  room = example_file().with_lit("R12-PP3", "P17").room()
  var desk = Desk.new(room, [monday_as_other()])
  desk.expect_refused("r12 pp3 17", "R12-PP3-P17 is already lit.")
  _ = desk.press(escape)
  desk.expect_refused("r23 pp1 p5", "R23-PP1-P5 is reserved by mon.txt.")
}
