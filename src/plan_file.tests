import ./sample { plan_text, port_id, sample_room }

// Returns why the sample is refused once `before` has been changed to `after`.
fn refusal(before: Str, after: Str) -> Text {
  expect plan_text.contains(before)
  _ = parse(plan_text.replace(before, after)) catch e { return e.reason }
  "it was accepted"
}

test "a port has its panel's name and place, and is lit only if its own panel says so" {
  room = sample_room()
  expect room.ports.at(port_id(room, "R2-PP1-P1"))
    == Port { label: "R2-PP1-P1", is_lit: false, tray_point: "R2", drop_mm: 700 }

  ports = room.ports.by_id.values
  expect ports.size == 9
  expect ports.filter(port => port.is_lit).map(port => copy port.label)
    == ["R1-PP1-P1", "R2-PP1-P3"]
  expect room.slack_mm == 250 and room.stock_mm == [5000, 2000, 10000, 3000]
  expect room.trays.shortest_route("R3", "R1")?.length_mm == 8401
}

test "a lit port has to be one of its panel's" {
  expect refusal(`"lit": ["P3"]`, `"lit": ["P03"]`)
    == "panel R2-PP1 lists P03 as lit, but has no such port"
}

test "a panel has to say which ports are lit" {
  expect refusal(`, "lit": ["P3"]`, "") == `"panels[1].lit": is needed`
  expect refusal(`"lit": ["P3"]`, `"lit": [], "live": ["P3"]`).contains("isn't allowed here")
  expect refusal(`"lit": ["P3"]`, `"lit": ["P3"], "lit": []`).contains("twice")
}

test "no two ports have one label, whatever its case" {
  expect refusal(`"P10"`, `"P2"`) == "two ports have the label R1-PP1-P2"
  expect refusal("R3-PP1", "r1-pp1") == "two ports have the label r1-pp1-P1"
}

test "a length is a whole number of millimetres, and isn't negative" {
  expect refusal("1200", each("1200.5", "-1", "0", "4294967296", `"1200"`))
    .contains("trays[0].length_mm")
  expect refusal("250", "-1").contains("slack_mm")
  expect refusal("700", "-1").contains("panels[1].drop_mm")
  expect refusal("2000", "0").contains("stock_mm[1]")
}

test "a name has to be something that can be read and typed" {
  expect refusal(`"P10"`, each(`""`, `"P1 "`, `"P\n1"`, `"\u001b[2J"`))
    .contains("must be printable")
}

test "a file that's cut short is refused" {
  expect parse(plan_text[..each(0..plan_text.size)]) fails Invalid { .. }
}

test "a damaged file never causes a panic" (at: u16, inserted: Text) {
  cut = at % plan_text.size
  _ = parse("{plan_text[..cut]}{inserted}{plan_text[cut + 1..]}") catch _ { return }
}
