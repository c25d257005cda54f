// Which ports a text points at, and then what the screen and Enter make of that.
import random
import system { FakeDisk }
import ./desk { Desk, screen_after }
import ./keys { clear, down, escape, undo }
import ./pointing_model { model_pointed_at }
import ./room { Port }
import ./sample { example_room, hall_two, place_numbers, room_of, room_with, sample_file }
import ./search

with Fs, Disk, FileInfo, FileControl = FakeDisk.new()

fn pointed_at(room: Room, typed: Str) -> List<Text> {
  search.matches(room, typed).pointed_at.map(port => copy room.label(port))
}

test "fragments point at the labels with just those parts, in the typed order if any has it" {
  room = room_with(["A-1-2", "A-2-1", "A-2-2", "A-2-1-1", "A-2-01"])
  expect pointed_at(room, "a 2 1") == ["A-2-1"]
  expect pointed_at(room, "2 1 a").sorted() == ["A-1-2", "A-2-1"]
  expect pointed_at(room, " 1  A 1 2") == ["A-2-1-1"]
  expect pointed_at(room, "a-2-1") == ["A-2-1"]
}

test "parts in order point at every label that has them, unless the text is one's whole label" {
  room = room_with(["A-1-2", "A 1-2", "A-2-1"])
  expect pointed_at(room, "a 1 2").sorted() == ["A 1-2", "A-1-2"]
  expect pointed_at(room, "a 1-2") == ["A 1-2"]
}

test "text with no parts doesn't point at a label that has none" {
  expect pointed_at(room_with(["---"]), each("", " ", "-")).is_empty()
}

test "a label's parts are compared as a whole label is: in any case, but with their accents" {
  room = room_with(["SUD-P1", "SÜD-P1", "Straße-P1"])
  expect pointed_at(room, each("süd p1", "P1 SU\u{308}D")) == ["SÜD-P1"]
  expect pointed_at(room, "sud p1") == ["SUD-P1"]
  expect pointed_at(room, each("STRASSE-P1", "STRASSE P1")) == ["Straße-P1"]
}

test "text with no number points only at a label that it spells out" {
  room = room_with(["MDF-A", "MDF-AB"])
  expect pointed_at(room, "a mdf") == ["MDF-A"]
  expect pointed_at(room, each("", " ", "mdf", "mdfa")).is_empty()
}

test "a typed number is a whole number of the label, with no other between it and its letters" {
  room = room_with(["R2-A", "R02-A", "Rack 2-A", "R12-A", "R12-PP2", "PP1-P3"])
  expect pointed_at(room, "r2").sorted() == ["R02-A", "R2-A", "Rack 2-A"]
  expect pointed_at(room, "pp3").is_empty()
  expect pointed_at(room, each("pp 3", "pp-3")) == ["PP1-P3"]
}

test "letters go with the number after them, or else with the one before" {
  room = room_with(["R21-PP2-P5", "R1-PP3-P1A", "R1-PP3-P3A"])
  expect pointed_at(room, "r21p5") == ["R21-PP2-P5"]
  expect pointed_at(room, each("p3a", "3a")) == ["R1-PP3-P3A"]
}

test "a typed leading zero isn't taken from another number" {
  expect pointed_at(room_with(["PP10-P7", "PP10-P07"]), "p07") == ["PP10-P07"]
}

test "letters beside a number match in any case and script, with or without their accents" {
  (panel, typed) = each(
    ("ÉTAGE", "etage"),
    ("Su\u{308}d", "SÜD"),
    ("Øst", "ost"),
    ("СТОЙКА", "стойка"),
    (unicode.nfd("랙"), "랙"),
  )
  room = room_with(["{panel}2-P1", "{panel}12-P2"])
  expect pointed_at(room, "{typed}2") == ["{panel}2-P1"]
  expect pointed_at(room, "{typed} 12") == ["{panel}12-P2"]
}

test "a rack's letter isn't kept whole" {
  room = room_with(["RACK-A-PP1-P7", "RACK-B-PP1-P7", "R12-PP3-P7", "R12A-PP3-P7"])
  expect pointed_at(room, "a pp1 p7").sorted() == ["RACK-A-PP1-P7", "RACK-B-PP1-P7"]
  expect pointed_at(room, "r12 pp3 7").sorted() == ["R12-PP3-P7", "R12A-PP3-P7"]
}

test "only 0 to 9 are digits" {
  room = room_with(["R1-P7", "R1-P７", "R1-P１７"])
  expect pointed_at(room, "1 7") == ["R1-P7"]
  expect pointed_at(room, "1 ７").sorted() == ["R1-P１７", "R1-P７"]
}

fn one_of<T: Copy>(edit rng: random.Rng, choices: [T]) -> T { choices[rng.below(choices.size)] }

test "text never points at another hall, rack, panel or port than the one that it names" (
  seed: u64,
) {
  var rng = random.new(seed), places = Map<Text, List<Int>>()
  digits = 1 + rng.below(2)
  for _ in 0..150 {
    place = List.filled_by(4, _ => one_of(edit rng, place_numbers))
    n = place.map(number => number.zero_pad(digits))
    places["DC1-HALL{n[0]}-R{n[1]}-PP{n[2]}-P{n[3]}"] = place
  }

  room = room_with(places.keys())
  for _ in 0..20 {
    // A port is named only after its panel, since "p2" by itself could mean PP2.
    named = one_of<List<Size>>(edit rng, [[0], [1], [2], [0, 2], [1, 2], [1, 2, 3], [0, 1, 2, 3]])
    wanted = List.filled_by(4, _ => one_of(edit rng, place_numbers))
    fragments = named.map(at => "{["h", "r", "pp", "p"][at]}{wanted[at]}")
    meant = places.keys().filter(label => named.all(at => places[label][at] == wanted[at]))
    typed = fragments.join(one_of(edit rng, [" ", ""]))
    expect pointed_at(room, typed).sorted() == meant.sorted()
  }
}

// Joins the parts in any way, and in any case.
fn spelled(edit rng: random.Rng, parts: [Text]) -> Text {
  var text = ""
  for at, part in parts {
    if at > 0 {
      text.add(one_of(edit rng, ["-", "-", " ", " ", "  ", " - ", "--"]))
    }

    text.add(if rng.below(2) == 0 { part.lower_ascii() } else { copy part })
  }

  text
}

test "a label's parts in order point at it, and at no label with other parts or another order" (
  seed: u64,
) {
  var rng = random.new(seed), room = room_with([]), parts_of = Map<Text, List<Text>>()
  for _ in 0..80 {
    parts =
      List.filled_by(2 + rng.below(3), _ => one_of<Text>(edit rng, ["A", "1", "2", "1A", "01"]))
    label = spelled(edit rng, parts)
    room.add_port(Port { label, is_lit: false, tray_point: "A", drop_mm: 0 }) catch _ { continue }
    parts_of[label] = parts
  }

  for label, parts in parts_of {
    typed = spelled(edit rng, parts)
    labels = pointed_at(room, typed)
    expect labels.all(other => parts_of[other] == parts)

    // The text may happen to be another's whole label.
    expect labels.has(label) or labels.map(other => other.lower_ascii()) == [typed.lower_ascii()]
  }
}

// Returns up to this many letters, digits and separators, in any order at all.
fn jumble(edit rng: random.Rng, most: Int) -> Text {
  List
    .filled_by(1 + rng.below(most), _ => one_of(edit rng, "aApp01122- ".char_list()))
    .map(char => "{char}")
    .join("")
}

test "text points at the labels that the plain model says, however odd they both are" (seed: u64) {
  var rng = random.new(seed), by_key = Map<Text, Text>()
  for _ in 0..60 {
    label = "{jumble(edit rng, 8)}-{jumble(edit rng, 4)}"
    by_key[label.trim().lower_ascii()] = label.trim()
  }

  labels = by_key.values()
  room = room_with(labels)
  for _ in 0..30 {
    typed = jumble(edit rng, 6)
    expect (typed, pointed_at(room, typed).sorted())
      == (typed, model_pointed_at(labels, typed).sorted())
  }
}

test "typing the whole label of a port that isn't offered says why" {
  expect screen_after("r1-pp1-p1").contains("R1-PP1-P1 is already lit.")
  expect screen_after("r1 p2\rR1-PP1-P2").contains("R1-PP1-P2 is the first end.")
  expect screen_after("r1 p2\rr2-\r\rR2-PP1-P1").contains("R2-PP1-P1 is already in the plan.")
  expect not screen_after("R2-PP1-P1").contains(" is ")
}

test "Enter on a lit port's whole label doesn't choose a similar port" {
  screen = screen_after("R1-PP1-P1\r")
  expect screen.contains("Refused: R1-PP1-P1 is already lit.") and screen.contains("First end")
  expect screen_after("R1-PP1-P1\r0\r").contains("from R1-PP1-P10")
}

test "a similar port can still be chosen with the arrows" {
  var desk = Desk.new(sample_file().with_port("R1-PP1", "P11").room())
  expect desk.press("R1-PP1-P1{down}\r").contains("from R1-PP1-P11")
}

test "Enter on a free port's whole label takes that port, and not a similar one" {
  (wanted, similar) = each(("R1 1", "R11"), ("SÜD", "SUD"))
  room =
    sample_file().with_panel_renamed("R3-PP1", similar).with_panel_renamed("R4-PP1", wanted).room()
  var desk = Desk.new(room)
  expect desk.press("{wanted}-P1\r").contains("Second end, from {wanted}-P1")
}

test "Enter on a lit port's fragments doesn't choose a similar port" {
  var desk = Desk.new(example_room())
  typed = each("r12 pp3 p7", "r12 pp3 7", "12 3 7", "r12pp3p7", "P7 r12 pp3")
  desk.expect_refused(typed, "R12-PP3-P7 is already lit.")
  expect desk.all_offered() == ["R12-PP3-P17"]
}

test "fragments can point at a lit port without naming its panel" {
  var desk = Desk.new(example_room())
  (typed, lit) = each(("r21 p5", "R21-PP2-P5"), ("r23 p11", "R23-PP1-P11"), ("mdf 3", "MDF-PP1-P3"))
  desk.expect_refused(typed, "{lit} is already lit.")
}

test "fragments are refused while their port is the first end or in the plan" {
  var desk = Desk.new(example_room())
  desk.expect_chosen("r13 pp1 p2", "R13-PP1-P2")
  desk.expect_refused("r13 pp1 p2", "R13-PP1-P2 is the first end.")
  _ = desk.press(escape)
  expect desk.press("r23 p5\r\r").contains("Added R13-PP1-P2 to R23-PP1-P5, 5,000 mm.")
  desk.expect_refused("r13 pp1 p2", "R13-PP1-P2 is already in the plan.")
  desk.expect_chosen(undo, "R13-PP1-P2")
}

test "a lower row can be chosen when fragments point at a lit port" {
  var desk = Desk.new(example_room())
  expect desk.press("r12 pp3 p1").contains("R12-PP3-P1 is already lit.")
  expect desk.all_offered()[..2] == ["R12-PP3-P10", "R12-PP3-P11"]
  expect desk.press("{down}\r").contains("from R12-PP3-P11")
}

test "text that points at a free port takes the top row, even if it points at lit ones too" {
  var desk = Desk.new(example_room())
  (typed, free) =
    each(("r23 p5", "R23-PP1-P5"), ("r12 pp3", "R12-PP3-P2"), ("r12 p1", "R12-PP1-P5"))
  desk.expect_chosen(typed, free)
}

fn odd_ports() -> Room { room_of([("R1-PP2", "P3 P3A P04 P40", "P3 P04")]) }

test "a lit port isn't mistaken for one with a suffix, or missed for its leading zero" {
  var desk = Desk.new(odd_ports())
  (typed, lit) = each(("r1 pp2 p3", "R1-PP2-P3"), ("1 2 4", "R1-PP2-P04"))
  desk.expect_refused(typed, "{lit} is already lit.")
}

test "with a typed leading zero, text doesn't point at a lit port that has none" {
  var desk = Desk.new(room_of([("R1-PP1", "P7 P17 P70 P107", "P7"), ("R1-PP10", "P7", "")]))
  expect desk.press("r1 pp1 p7").says("R1-PP1-P7 is already lit.")

  var screen = desk.press("{clear}r1 pp1 p07")
  expect not screen.contains(" is ") and screen.offered() == ["R1-PP1-P107", "R1-PP10-P7"]

  // The ranking does count 07 as the number 7.
  screen = desk.press("{clear}r1 p07")
  expect not screen.contains(" is ") and screen.offered() == ["R1-PP10-P7", "R1-PP1-P107"]
}

test "a port with a suffix can be chosen beside a lit one without it" {
  var desk = Desk.new(odd_ports())
  desk.expect_chosen("r1 pp2 p3a", "R1-PP2-P3A")
}

test "text that points only at lit ports names the first of them" {
  var desk = Desk.new(room_of([("R1-PP2", "P1 P2", "P1 P2"), ("R1-PP12", "P1", "")]))
  desk.expect_refused("r1 pp2", "R1-PP2-P1 is already lit.")
  expect desk.all_offered() == ["R1-PP12-P1"]
}

test "a lit port in rack 2 isn't mistaken for one in rack 12 of hall 2" {
  var desk = Desk.new(hall_two())
  desk.expect_refused(each("r2 pp3 p7", "r2 p7", "h2 r2 7"), "DC1-HALL2-R2-PP3-P7 is already lit.")
}

test "rack 1 is R01, and not R10" {
  room = room_of([("DC1-HALL2-R01-PP3", "P7", ""), ("DC1-HALL2-R10-PP3", "P7", "")])
  var desk = Desk.new(room, size: (120, 24))
  desk.expect_chosen("r1 pp3 p7", "DC1-HALL2-R01-PP3-P7")
}

test "a panel's number isn't taken from a port's" {
  room = room_of([("R1-PP2", "P1 P2", "P1 P2"), ("R1-PP1", "P2", ""), ("R10-PP1", "P2", "")])
  var desk = Desk.new(room)
  desk.expect_refused("r1 pp2", "R1-PP2-P1 is already lit.")
}

fn bare_numbers() -> Room {
  room_of([("A-1", "2", "2"), ("A-2", "1", ""), ("Rack 12-PP3", "P7 P17", "P7")])
}

test "all of a lit port's parts in order aren't taken for the same parts in another order" {
  var desk = Desk.new(bare_numbers())
  desk.expect_refused("a 1 2", "A-1-2 is already lit.")
}

test "the free port with the same parts is chosen in its own order, or in one that no label has" {
  var desk = Desk.new(bare_numbers())
  desk.expect_chosen(each("a 2 1", "2 1 a"), "A-2-1")
}

test "a space separates a label's parts" {
  var desk = Desk.new(bare_numbers())
  desk.expect_refused("p7 rack 12 pp3", "Rack 12-PP3-P7 is already lit.")
}

test "a dash separates typed parts, so a rack isn't mistaken for one with a suffix" {
  var desk = Desk.new(room_of([("R12-PP3", "P7", "P7"), ("R12A-PP3", "P7", "")]))
  desk.expect_refused("r12-pp3 p7", "R12-PP3-P7 is already lit.")
}

test "parts that are typed with dashes may be in any order" {
  var desk = Desk.new(example_room())
  desk.expect_refused("p7 r12-pp3", "R12-PP3-P7 is already lit.")
  _ = desk.press(escape)
  desk.expect_chosen("p17-r12 pp3", "R12-PP3-P17")
}

test "text that points at no port takes the top row" {
  var desk = Desk.new(example_room())
  desk.expect_chosen("7 pp3 r12", "R12-PP3-P17")
}
