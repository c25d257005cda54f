import random
import ./desk { Desk, disk_with_monday }
import ./keys { down, escape, interrupt, page_down, put_back, quit, tab, take_out, undo, write }
import ./order_reader
import ./sample { example_file, example_room, monday_text, other_order }
import ./work_order { WorkOrder }

with Fs, Disk, FileInfo, FileControl = disk_with_monday()

test "with nothing to list, it goes straight to picking, and is written unless the slack is new" {
  (slack_mm, title) = each((300, "Plan: 3 jumpers ─"), (250, "Plan: 3 jumpers, not written"))
  var desk = Desk.reopen(example_file().with_slack(slack_mm).room())
  screen = desk.draw()
  expect screen.contains("147 free ports") and screen.contains(title)
}

test "new lengths are listed, and Esc goes on to picking" {
  var desk = Desk.reopen(example_file().with_slack(400).room())
  expect desk.draw().changes() == [
    "2. R13-PP1-P2 to R23-PP1-P6",
    "Jumper: was 5,000 mm, now 7,000 mm",
    "3. R11-PP1-P3 to R12-PP1-P5",
    "Jumper: was 2,000 mm, now 3,000 mm",
  ]

  screen = desk.press(escape)
  expect screen.contains("Plan: 3 jumpers, not written") and screen.contains("First end")
  expect desk.press("r13 pp1 p3\r").contains("Second end, from R13-PP1-P3")
}

test "a new tray path and a new route are listed" {
  var desk = Desk.reopen(example_file().with_panel_at("R12-PP3", "R11").room())
  expect desk.draw().changes() == [
    "1. R12-PP3-P17 to R23-PP1-P5",
    "Tray path: was 5,250 mm, now 5,850 mm",
    "Old route: R12 > R13 > East > R23",
    "New route: R11 > R12 > R13 > East > R23",
  ]
}

test "a jumper's length, tray path and route are listed in that order" {
  var desk = Desk.reopen(example_file().without_tray("East", "R23").room())
  screen = desk.draw()
  expect screen.contains("was written: 2 jumpers")
    and screen.changes()[..6] == [
      "1. R12-PP3-P17 to R23-PP1-P5",
      "Jumper: was 7,000 mm, now 10,000 mm",
      "Tray path: was 5,250 mm, now 7,650 mm",
      "Old route: R12 > R13 > East > R23",
      "New route: R12 > R11 > West > R21 > R23",
      "2. R13-PP1-P2 to R23-PP1-P6",
    ]
}

test "jumpers that are too short or lit are listed as dropped, and their free ends are offered" {
  var desk =
    Desk.reopen(example_file().with_stock([2000, 3000, 5000]).with_lit("R23-PP1", "P6").room())
  expect desk.draw().changes() == [
    "1. R12-PP3-P17 to R23-PP1-P5",
    "Dropped: it needs 5,850 mm, and the longest in stock is 5,000 mm.",
    "2. R13-PP1-P2 to R23-PP1-P6",
    "Dropped: R23-PP1-P6 is lit.",
  ]

  screen = desk.press(escape)
  expect screen.contains("Plan: 1 jumper, not") and screen.contains("R11-PP1-P3 to R12-PP1-P5")
  expect desk.press("r13 pp1 p2\r").contains("Second end, from R13-PP1-P2")
}

test "jumpers that are cut off, reserved or gone are listed as dropped" {
  file = example_file().with_panel_at("R12-PP3", "Attic").with_panel_renamed("R11-PP1", "R11-PP2")
  wednesday = other_order("wed.txt", [("R13-PP1-P2", "R21-PP2-P1")])
  var desk = Desk.reopen(file.room(), others: [wednesday])
  expect desk.draw().changes() == [
    "1. R12-PP3-P17 to R23-PP1-P5",
    "Dropped: no tray route joins its ends.",
    "2. R13-PP1-P2 to R23-PP1-P6",
    "Dropped: R13-PP1-P2 is reserved by wed.txt.",
    "3. R11-PP1-P3 to R12-PP1-P5",
    "Dropped: R11-PP1-P3 is no longer in the room.",
  ]
}

test "a dropped jumper has one reason, which is about its From if both ends have one" {
  file = example_file().with_lit("R12-PP3", "P17").with_panel_renamed("R23-PP1", "R23-PP2")
  var desk = Desk.reopen(file.room())
  expect desk.draw().changes() == [
    "1. R12-PP3-P17 to R23-PP1-P5",
    "Dropped: R12-PP3-P17 is lit.",
    "2. R13-PP1-P2 to R23-PP1-P6",
    "Dropped: R23-PP1-P6 is no longer in the room.",
  ]
}

test "the list stays up after Enter, and its help says that Esc goes on" {
  var desk = Desk.reopen(example_file().with_lit("R23-PP1", "P6").room())
  screen = desk.press("\r\r{write}")
  expect screen.changes().has("Dropped: R23-PP1-P6 is lit.")
    and Fs.files["order.txt"] == monday_text
  expect screen.lines().last() == "escape go on  ctrl+q quit"
  expect desk.press(escape).contains("Plan: 2 jumpers, not written")
}

test "at the list, no other key changes anything, and Ctrl-Q quits without asking" {
  var desk = Desk.reopen(example_file().with_slack(400).room())
  before = desk.draw().text()
  expect desk.press(each(write, undo, take_out, put_back, "\r", tab, "r12 ", "w")).text() == before
  expect desk.app.picker.plan.jumpers.size == 3 and not desk.session.has_quit()

  _ = desk.press(quit)
  expect desk.session.has_quit() and Fs.files["order.txt"] == monday_text
}

// Ctrl-C and Ctrl-Q end the session, and Esc goes on.
type StrayKey = u8 where it < 128 and it != interrupt[0] and it != quit[0] and it != escape[0]

test "whatever is typed before Esc, the list stays up and the order keeps its jumpers" (
  keys: List<StrayKey>,
) {
  var desk = Desk.reopen(example_file().with_lit("R23-PP1", "P6").room())
  before = desk.draw().text()
  expect desk.press("{keys.map(key => "{Char(key)}").join("")}{write}").text() == before
  expect Fs.files["order.txt"] == monday_text
}

// Returns words that are numbered, so that no two rows of the list are alike.
fn numbered_words(prefix: Str, count: Int, separator: Str) -> Text {
  List.filled_by(count, at => "{prefix}w{at}東").join(separator)
}

test "all of a list can be read at 80 by 24, however many and however tall its jumpers are" (
  seed: u64,
) {
  set_time_limit(120s)
  var rng = random.new(seed)
  (count, most_words) = [(40, 3), (2, 300)][rng.below(2)]
  entries = List.filled_by(1 + rng.below(count), at => Entry {
    first: numbered_words("f{at}", 1 + rng.below(most_words), ["", " ", "  "][rng.below(3)]),
    second: numbered_words("s{at}", 1 + rng.below(most_words), "-"),
    length_mm: 1000,
    path_mm: 0,
    route: "A",
  })

  var desk = Desk.reopen(example_room(), WorkOrder { slack_mm: 0, entries })
  key = [down, page_down][rng.below(2)]
  var rows = desk.draw().changes(), seen = copy rows
  loop {
    next = desk.press(key).changes()
    if next == rows { break }
    var overlap = next.size
    while rows.last_items(overlap) != next[..overlap] { overlap -= 1 }
    seen.extend(next[overlap..])
    rows = next
  }

  // A space can't be seen at the end of a row.
  var expected = ""
  for at, entry in entries {
    expected.add("{at + 1}. {entry.first} to {entry.second}")
    expected.add("Dropped: {entry.first} is no longer in the room.")
  }

  expect seen.join("").replace(" ", "") == expected.replace(" ", "")
}

test "the list can be drawn on a screen of any size" (columns: u8, rows: u8) {
  var desk = Desk.reopen(example_file().with_slack(400).room())
  desk.session.resize((Int(columns), Int(rows)))
  _ = desk.press("{page_down}{escape}")
  expect desk.app.is_picking()
}

test "a note at the end of a row can't be told from a route, so it's listed as the old route" {
  found = order_reader.parse(monday_text.replace("R11 > R12", "R11 > R12  done"))
  var desk = Desk.reopen(example_room(), found)
  expect desk.draw().changes()
    == ["3. R11-PP1-P3 to R12-PP1-P5", "Old route: R11 > R12  done", "New route: R11 > R12"]
}
