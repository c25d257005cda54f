import system { FakeDisk }
import ./desk { Desk, screen_after }
import ./keys { backspace, down, escape, quit, undo, write }
import ./sample { example_room, monday_text, sample_file, sample_room }

// Chooses R1-PP1-P2 and R2-PP1-P1.
const pair = "r1 p2\rr2-\r"

with Fs, Disk, FileInfo, FileControl = FakeDisk.new()

test "the list narrows with each key, and widens again at Backspace" {
  var desk = Desk.new(sample_room())
  expect desk.draw().contains("7 free ports")
  expect desk.press("r2").contains("3 free ports")

  narrowed = desk.press("-")
  expect narrowed.contains("R2-PP1-P2") and not narrowed.contains("R1-PP1-P2")
  expect desk.press("x").contains("0 free ports")
  expect desk.press(backspace + backspace).contains("3 free ports")
}

test "a lit port isn't listed" { expect not screen_after("").contains("R2-PP1-P3") }

test "the matching letters are highlighted" {
  expect screen_after("r1 10").highlighted() == ["R1", "10"]
}

test "the port that's pointed at is listed first, and then those with the fragments in order" {
  var desk = Desk.new(example_room())
  screen = desk.press("r13 2")
  expect screen.count() == "38 free ports" and screen.highlighted_in_top_row() == ["R13", "2"]
  expect screen.offered()[..7] == [
    "R13-PP1-P2", "R13-PP1-P20", "R13-PP1-P21", "R13-PP1-P22", "R13-PP1-P23", "R13-PP1-P24",
    "R12-PP3-P2",
  ]
}

test "the arrows move the selection, and typing puts it back on the best match" {
  expect screen_after(down).selected() == "R1-PP1-P3"
  expect screen_after("{down}r2-").selected() == "R2-PP1-P1"
}

test "highlighting doesn't change a label" (label: Text, typed: Text) {
  expect highlighted(label, typed).map(run => copy run.text).join("") == label
}

test "after the first end, the list starts again without it" {
  screen = screen_after("r1 p2\r")
  expect screen.contains("Second end, from R1-PP1-P2") and screen.text().count("R1-PP1-P2") == 1
  expect screen.contains("6 free ports")
}

test "Enter chooses the selected port" {
  expect screen_after("r1-{down}{down}\r").contains("from R1-PP1-P10")
}

test "the proposal names both ends, the tray path and the jumper" {
  screen = screen_after("r1 p2\rr1 p3\r")
  expect screen.contains(
    each(
      "From       R1-PP1-P2",
      "To         R1-PP1-P3",
      "Tray path  1,200 mm",
      "Slack      250 mm at each end",
      "Needs      1,700 mm",
      "Jumper     2,000 mm",
    )
  )
  expect screen_after(pair).contains("Route      R1 > R2")
}

test "Enter adds the proposal to the plan" {
  screen = screen_after("{pair}\r")
  expect screen.contains("Plan: 1 jumper") and screen.contains("5 free ports")
  expect screen.contains("Added R1-PP1-P2 to R2-PP1-P1, 3,000 mm.") and screen.contains("First end")
}

test "Esc declines the proposal, and the list is as it was" {
  screen = screen_after("r1 p2\rr2-{down}\r{escape}")
  expect screen.contains("Plan: 0 jumpers") and screen.contains("Second end")
  expect screen.selected() == "R2-PP1-P2"
}

test "a refusal says why" {
  expect screen_after("r1 p2\rr3-\r")
    .contains("Refused R3-PP1-P1: it needs 10,001 mm, and the longest in stock is 10,000 mm.")
  expect screen_after("r1 p2\rr4-\r").contains("Refused R4-PP1-P1: no tray route")
  expect screen_after("nothing\r").contains("No free port matches.")
}

test "Ctrl-Z takes back the last jumper" {
  screen = screen_after("{pair}\r{undo}")
  expect screen.contains("Took back R1-PP1-P2 to R2-PP1-P1.") and screen.contains("7 free ports")
  expect screen_after(undo).contains("There's no jumper to undo.")
}

test "the plan is marked whenever it differs from the work order" {
  var desk = Desk.new(sample_room())
  expect not desk.draw().contains("not written")
  expect desk.press("{pair}\r").contains("1 jumper, not written")

  screen = desk.press(write)
  expect screen.contains("Wrote the work order, with 1 jumper.")
    and not screen.contains("not written")
  expect desk.press(undo).contains("0 jumpers, not written")
}

test "a write that fails says why, and the plan stays marked" {
  run_as_written()
  Fs.free_bytes = 0
  screen = screen_after("{pair}\r{write}")
  expect screen.contains("Not written: order.txt") and screen.contains("1 jumper, not written")
}

test "quitting with changes asks first, and Esc stays" {
  var desk = Desk.new(sample_room())
  expect desk.press("{pair}\r{quit}").contains("Quit?")
  expect not desk.press(escape).contains("Quit?") and not desk.session.has_quit()
}

test "write and quit doesn't quit if the write fails" {
  run_as_written()
  Fs.free_bytes = 0
  var desk = Desk.new(sample_room())
  expect desk.press("{pair}\r{quit}w").contains("Not written") and not desk.session.has_quit()
}

test "no keys or clicks move the selection off the list" (choices: List<u8>) {
  var desk = Desk.new(sample_room())
  _ = desk.press("{pair}\r")
  for choice in choices {
    events = desk.session.active_events()
    desk.session.send_event(events[choice % events.size])
    _ = desk.draw()
    expect desk.app.selected < max(desk.app.picker.offered.size, 1)
  }
}

test "a screen of any size can be drawn" (columns: u8, rows: u8) {
  var desk = Desk.new(sample_room(), size: (Int(columns), Int(rows)))
  _ = desk.press("{pair}\r\r\r")
  expect desk.app.picker.proposal is not none and desk.app.picker.plan.jumpers.size == 1
}

test "a label that's wider than the list is shown whole, so that two ports never look alike" {
  panel = "BUILDING7-HALL2-ROW14-RACK12-PANEL03"
  var desk = Desk.new(sample_file().with_panel_renamed("R1-PP1", panel).room())
  expect desk.press(down).selected().words().list().join("") == "{panel}-P3"
  expect desk.press("\r").contains("Second end")
    and desk.app.picker.first == desk.app.picker.plan.room.find("{panel}-P3")
}

test "with nothing in stock, a pair is refused and the screen says so" {
  var desk = Desk.new(sample_file().with_stock([]).room())
  expect desk.press(pair).contains("it needs 3,000 mm, and there are no stock lengths.")
}

test "a work order that someone else has edited is left alone, and the screen says so" {
  run_as_written()
  var desk = Desk.new(sample_room())
  _ = desk.press("{pair}\r{write}")
  Fs.files["order.txt"] = copy "Ann's notes".bytes

  screen = desk.press(write)
  expect screen.contains("Not written: someone else") and screen.contains("1 jumper, not written")
  expect Fs.files["order.txt"] == "Ann's notes"
}

test "a reopened order that another program has added to is left alone, and the screen says so" {
  run_as_written()
  var desk = Desk.reopen(example_room())
  Fs.files["order.txt"] = "{monday_text}Done up to 2\n".into_bytes()
  expect desk.press(write).contains("Not written: someone else")
  expect Fs.files["order.txt"] == "{monday_text}Done up to 2\n"
}

test "the help for all the keys fits at 80 by 24" {
  var desk = Desk.reopen(example_room())
  screen = desk.draw()
  expect screen.lines().last_items(2) == [
    "escape back  ctrl+z undo  ctrl+x take out  ctrl+r put back  ctrl+s write order",
    "ctrl+q quit",
  ]
}

test "on a small terminal, the help leaves the list a row for one port" {
  var desk = Desk.new(sample_room(), size: (each(40, 60, 80), each(7, 8)))
  expect desk.draw().selected() == "R1-PP1-P2"
}
