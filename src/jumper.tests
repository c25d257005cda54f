import ./sample { port_id, sample_file, sample_room }

fn join(room: Room, first: Str, second: Str) -> Jumper {
  between(room, port_id(room, first), port_id(room, second))
}

test "a jumper covers both drops, the trays and the slack at both ends" {
  jumper = join(sample_room(), "R1-PP1-P2", "R2-PP1-P1")
  expect (jumper.path_mm, jumper.needed_mm, jumper.length_mm) == (2500, 3000, 3000)
  expect jumper.route.points == ["R1", "R2"]
}

test "one more millimetre anywhere takes the next length" {
  file = each(
    sample_file().with_tray_length("R1", "R2", 1201),
    sample_file().with_drop("R1-PP1", 601),
    sample_file().with_drop("R2-PP1", 701),
    sample_file().with_slack(251),
  )
  expect join(file.room(), "R1-PP1-P2", "R2-PP1-P1").length_mm == 5000
}

test "a jumper between two ports of one panel goes to the tray and back" {
  jumper = join(sample_room(), "R1-PP1-P2", "R1-PP1-P3")
  expect (jumper.path_mm, jumper.length_mm) == (1200, 2000)
}

test "a pair is refused if the longest jumper is a millimetre short" {
  expect join(sample_room(), "R1-PP1-P2", "R3-PP1-P1") fails Refusal.out_of_reach(10001)
  expect join(sample_room(), "R2-PP1-P2", "R3-PP1-P1").length_mm == 10000
}

test "a pair is refused if no trays join it" {
  expect join(sample_room(), "R1-PP1-P2", "R4-PP1-P1") fails Refusal.no_route
}
