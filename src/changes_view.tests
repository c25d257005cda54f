import random
import system { FakeDisk }
import ./order_reader
import ./other_orders { OtherOrder }
import ./plan_file
import ./sample { example_text, monday, monday_text, other_order }
import ./view
import ./work_order { WorkOrder }

const down = "\x1b[B"
const escape = "\x1b"
const page_down = "\x1b[6~"

with Fs, Disk, FileInfo, FileControl = FakeDisk.new()

type Desk { app: App, session: ui.Session }

fn Desk.new(room_text: Str, found: WorkOrder = monday(), others: [OtherOrder] = []) -> Desk {
  Fs.files["mon.txt"] = found.text().into_bytes()
  Desk {
    app: App.reopen(plan_file.parse(room_text), "mon.txt", found, others),
    session: ui.Session.new((80, 24)),
  }
}

// Types the keys, and returns the screen that results.
fn Desk.press(edit self, keys: Str) -> Text {
  @session.send_keys(keys)
  @session.render((edit provider) => with ui.View = edit provider { view.show(edit @app) }).text()
}

// Returns the rows inside the list's border, less any scroll bar.
fn listed(screen: Str) -> List<Text> {
  rows = screen.lines().filter(line => line.starts_with("│"))
  rows
    .map(row => copy row.replace("│", "").replace("┃", "").trim())
    .filter(row => not row.is_empty())
}

fn with_slack(slack_mm: Int) -> Text {
  example_text().replace(`"slack_mm": 300`, "\"slack_mm\": {slack_mm}")
}

test "with nothing to list, it goes straight to picking, and is written unless the slack is new" {
  (slack_mm, title) = each((300, "Plan: 3 jumpers ─"), (250, "Plan: 3 jumpers, not written"))
  var desk = Desk.new(with_slack(slack_mm))
  screen = desk.press("")
  expect screen.contains("147 free ports") and screen.contains(title)
}

test "new lengths are listed, and Esc goes on to picking" {
  var desk = Desk.new(with_slack(400))
  expect listed(desk.press("")) == [
    "2. R13-PP1-P2 to R23-PP1-P6",
    "Jumper: was 5,000 mm, now 7,000 mm",
    "3. R11-PP1-P3 to R12-PP1-P5",
    "Jumper: was 2,000 mm, now 3,000 mm",
  ]

  screen = desk.press(escape)
  expect screen.contains("Plan: 3 jumpers, not written") and screen.contains("First end")
  expect desk.press("r13 pp1 p3\r").contains("Second end, from R13-PP1-P3")
}

test "a new tray path and a new route are listed" {
  var desk = Desk.new(example_text().replace(`"R12", "drop_mm": 650`, `"R11", "drop_mm": 650`))
  expect listed(desk.press("")) == [
    "1. R12-PP3-P17 to R23-PP1-P5",
    "Tray path: was 5,250 mm, now 5,850 mm",
    "Old route: R12 > R13 > East > R23",
    "New route: R11 > R12 > R13 > East > R23",
  ]
}

test "jumpers that are too short or lit are listed as dropped, and their free ends are offered" {
  var desk =
    Desk.new(example_text().replace(", 7000, 10000", "").replace(`["P11",`, `["P6", "P11",`))
  expect listed(desk.press("")) == [
    "1. R12-PP3-P17 to R23-PP1-P5",
    "Dropped: it needs 5,850 mm, and the longest in stock is 5,000 mm.",
    "2. R13-PP1-P2 to R23-PP1-P6",
    "Dropped: R23-PP1-P6 is lit.",
  ]

  screen = desk.press(escape)
  expect screen.contains("Plan: 1 jumper, not") and screen.contains("R11-PP1-P3 to R12-PP1-P5")
  expect desk.press("r13 pp1 p2\r").contains("Second end, from R13-PP1-P2")
}

test "jumpers that are cut off, reserved or gone are listed as dropped" {
  room_text = example_text()
    .replace(`"R12", "drop_mm": 650`, `"Attic", "drop_mm": 650`)
    .replace("R11-PP1", "R11-PP2")
  var desk = Desk.new(room_text, others: [other_order("wed.txt", [("R13-PP1-P2", "R21-PP2-P1")])])
  expect listed(desk.press("")) == [
    "1. R12-PP3-P17 to R23-PP1-P5",
    "Dropped: no tray route joins its ends.",
    "2. R13-PP1-P2 to R23-PP1-P6",
    "Dropped: R13-PP1-P2 is reserved by wed.txt.",
    "3. R11-PP1-P3 to R12-PP1-P5",
    "Dropped: R11-PP1-P3 is no longer in the room.",
  ]
}

test "the list stays up after Enter, and its help says that Esc goes on" {
  var desk = Desk.new(example_text().replace(`["P11",`, `["P6", "P11",`))
  screen = desk.press("\r\r\x13")
  expect listed(screen).has("Dropped: R23-PP1-P6 is lit.") and Fs.files["mon.txt"] == monday_text
  expect screen.lines().last() == "escape go on  ctrl+q quit"
  expect desk.press(escape).contains("Plan: 2 jumpers, not written")
}

test "at the list, no other key changes anything, and Ctrl-Q quits without asking" {
  var desk = Desk.new(with_slack(400))
  before = desk.press("")
  expect desk.press(each("\x13", "\x1a", "\x18", "\x12", "\r", "\t", "r12 ", "w")) == before
  expect desk.app.picker.plan.jumpers.size == 3 and not desk.session.has_quit()

  _ = desk.press("\x11")
  expect desk.session.has_quit() and Fs.files["mon.txt"] == monday_text
}

// Ctrl-C and Ctrl-Q end the session, and Esc goes on.
type StrayKey = u8 where it < 128 and it != 0x03 and it != 0x11 and it != 0x1b

test "whatever is typed before Esc, the list stays up and the order keeps its jumpers" (
  keys: List<StrayKey>,
) {
  var desk = Desk.new(example_text().replace(`["P11",`, `["P6", "P11",`))
  before = desk.press("")
  expect desk.press("{keys.map(key => "{Char(key)}").join("")}\x13") == before
  expect Fs.files["mon.txt"] == monday_text
}

// Returns words that are numbered, so that no two rows of the list are alike.
fn numbered_words(prefix: Str, count: Int, separator: Str) -> Text {
  List.filled_by(count, at => "{prefix}w{at}東").join(separator)
}

test "all of a list can be read at 80 by 24, however many and however tall its jumpers are" (
  seed: u64,
) {
  set_time_limit(120s)
  var rng = random.new(seed)
  (count, most_words) = [(40, 3), (2, 300)][rng.below(2)]
  entries = List.filled_by(1 + rng.below(count), at => Entry {
    first: numbered_words("f{at}", 1 + rng.below(most_words), ["", " ", "  "][rng.below(3)]),
    second: numbered_words("s{at}", 1 + rng.below(most_words), "-"),
    length_mm: 1000,
    path_mm: 0,
    route: "A",
  })

  var desk = Desk.new(example_text(), WorkOrder { slack_mm: 0, entries })
  key = [down, page_down][rng.below(2)]
  var rows = listed(desk.press("")), seen = copy rows
  loop {
    next = listed(desk.press(key))
    if next == rows { break }
    var overlap = next.size
    while rows.last_items(overlap) != next[..overlap] { overlap -= 1 }
    seen.extend(next[overlap..])
    rows = next
  }

  // A space can't be seen at the end of a row.
  var expected = ""
  for at, entry in entries {
    expected.add("{at + 1}. {entry.first} to {entry.second}")
    expected.add("Dropped: {entry.first} is no longer in the room.")
  }

  expect seen.join("").replace(" ", "") == expected.replace(" ", "")
}

test "the list can be drawn on a screen of any size" (columns: u8, rows: u8) {
  var desk = Desk.new(with_slack(400))
  desk.session.resize((Int(columns), Int(rows)))
  _ = desk.press("{page_down}{escape}")
  expect desk.app.is_picking()
}

test "a reopened order that another program has added to is left alone, and the screen says so" {
  run_as_written()
  var desk = Desk.new(example_text())
  Fs.files["mon.txt"].extend("Done up to 2\n")
  expect desk.press("\x13").contains("Not written: someone else")
  expect Fs.files["mon.txt"] == "{monday_text}Done up to 2\n"
}

test "a note at the end of a row can't be told from a route, so it's listed as the old route" {
  found = order_reader.parse(monday_text.replace("R11 > R12", "R11 > R12  done"))
  var desk = Desk.new(example_text(), found)
  expect listed(desk.press(""))
    == ["3. R11-PP1-P3 to R12-PP1-P5", "Old route: R11 > R12  done", "New route: R11 > R12"]
}
