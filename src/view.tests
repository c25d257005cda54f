// A Session runs the view with no terminal.
import system { FakeDisk }
import extra/tui { Frame }
import ./plan_file
import ./sample { plan_text, sample_room }

const down = "\x1b[B"
const escape = "\x1b"
const write = "\x13"
const quit = "\x11"
const undo = "\x1a"

// Chooses R1-PP1-P2 and R2-PP1-P1.
const pair = "r1 p2\rr2-\r"

with Fs, Disk, FileInfo, FileControl = FakeDisk.new()

type Desk { app: App, session: ui.Session }

fn Desk.new(size: (Int, Int) = (80, 24)) -> Desk {
  Desk { app: App.new(sample_room(), "order.txt"), session: ui.Session.new(size) }
}

// Types the keys, and returns the screen that results.
fn Desk.press(edit self, keys: Str) -> Frame {
  @session.send_keys(keys)
  @session.render((edit provider) => with ui.View = edit provider { show(edit @app) })
}

fn screen_after(keys: Str) -> Frame {
  var desk = Desk.new()
  desk.press(keys)
}

test "the list narrows with each key, and widens again at Backspace" {
  var desk = Desk.new()
  expect desk.press("").text().contains("7 free ports")
  expect desk.press("r2").text().contains("3 free ports")

  narrowed = desk.press("-").text()
  expect narrowed.contains("R2-PP1-P2") and not narrowed.contains("R1-PP1-P2")
  expect desk.press("x").text().contains("0 free ports")
  expect desk.press("\x7f\x7f").text().contains("3 free ports")
}

test "a lit port isn't listed" { expect not screen_after("").text().contains("R2-PP1-P3") }

test "the matching letters are highlighted" {
  runs = screen_after("r1 10").runs().flat_map(row => row.filter(run => run.style.color == :yellow))
  expect runs.map(run => copy run.text) == ["R1", "10"]
}

test "the arrows move the selection, and typing puts it back on the best match" {
  expect ui.highlighted_text(screen_after(down)).trim() == "R1-PP1-P3"
  expect ui.highlighted_text(screen_after("{down}r2-")).trim() == "R2-PP1-P1"
}

test "highlighting doesn't change a label" (label: Text, typed: Text) {
  expect highlighted(label, typed).map(run => copy run.text).join("") == label
}

test "after the first end, the list starts again without it" {
  screen = screen_after("r1 p2\r").text()
  expect screen.contains("Second end, from R1-PP1-P2") and screen.count("R1-PP1-P2") == 1
  expect screen.contains("6 free ports")
}

test "Enter chooses the selected port" {
  expect screen_after("r1-{down}{down}\r").text().contains("from R1-PP1-P10")
}

test "the proposal names both ends, the tray path and the jumper" {
  screen = screen_after("r1 p2\rr1 p3\r").text()
  expect screen.contains(
    each(
      "From       R1-PP1-P2",
      "To         R1-PP1-P3",
      "Tray path  1,200 mm",
      "Slack      250 mm at each end",
      "Needs      1,700 mm",
      "Jumper     2,000 mm",
    )
  )
  expect screen_after(pair).text().contains("Route      R1 > R2")
}

test "Enter adds the proposal to the plan" {
  screen = screen_after("{pair}\r").text()
  expect screen.contains("Plan: 1 jumper") and screen.contains("5 free ports")
  expect screen.contains("Added R1-PP1-P2 to R2-PP1-P1, 3,000 mm.") and screen.contains("First end")
}

test "Esc declines the proposal, and the list is as it was" {
  frame = screen_after("r1 p2\rr2-{down}\r{escape}")
  expect frame.text().contains("Plan: 0 jumpers") and frame.text().contains("Second end")
  expect ui.highlighted_text(frame).trim() == "R2-PP1-P2"
}

test "a refusal says why" {
  expect screen_after("r1 p2\rr3-\r")
    .text()
    .contains("Refused R3-PP1-P1: it needs 10,001 mm, and the longest in stock is 10,000 mm.")
  expect screen_after("r1 p2\rr4-\r").text().contains("Refused R4-PP1-P1: no tray route")
  expect screen_after("nothing\r").text().contains("No free port matches.")
}

test "typing the whole label of a port that isn't offered says why" {
  expect screen_after("r1-pp1-p1").text().contains("R1-PP1-P1 is already lit.")
  expect screen_after("r1 p2\rR1-PP1-P2").text().contains("R1-PP1-P2 is the first end.")
  expect screen_after("{pair}\rR2-PP1-P1").text().contains("R2-PP1-P1 is already in the plan.")
  expect not screen_after("R2-PP1-P1").text().contains(" is ")
}

test "Enter on a lit port's whole label doesn't choose a similar port" {
  screen = screen_after("R1-PP1-P1\r").text()
  expect screen.contains("Refused: R1-PP1-P1 is already lit.") and screen.contains("First end")
  expect screen_after("R1-PP1-P1\r0\r").text().contains("from R1-PP1-P10")
}

test "a similar port can still be chosen with the arrows" {
  var desk = Desk.new()
  desk.app = App.new(plan_file.parse(plan_text.replace(`"P10"`, `"P10", "P11"`)), "order.txt")
  expect desk.press("R1-PP1-P1{down}\r").text().contains("from R1-PP1-P11")
}

test "Ctrl-Z takes back the last jumper" {
  screen = screen_after("{pair}\r{undo}").text()
  expect screen.contains("Took back R1-PP1-P2 to R2-PP1-P1.") and screen.contains("7 free ports")
  expect screen_after(undo).text().contains("There's no jumper to undo.")
}

test "the plan is marked whenever it differs from the work order" {
  var desk = Desk.new()
  expect not desk.press("").text().contains("not written")
  expect desk.press("{pair}\r").text().contains("1 jumper, not written")

  screen = desk.press(write).text()
  expect screen.contains("Wrote the work order, with 1 jumper.")
    and not screen.contains("not written")
  expect desk.press(undo).text().contains("0 jumpers, not written")
}

test "a write that fails says why, and the plan stays marked" {
  run_as_written()
  Fs.free_bytes = 0
  screen = screen_after("{pair}\r{write}").text()
  expect screen.contains("Not written: order.txt") and screen.contains("1 jumper, not written")
}

test "quitting with changes asks first, and Esc stays" {
  var desk = Desk.new()
  expect desk.press("{pair}\r{quit}").text().contains("Quit?")
  expect not desk.press(escape).text().contains("Quit?") and not desk.session.has_quit()
}

test "write and quit doesn't quit if the write fails" {
  run_as_written()
  Fs.free_bytes = 0
  var desk = Desk.new()
  expect desk.press("{pair}\r{quit}w").text().contains("Not written")
    and not desk.session.has_quit()
}

test "no keys or clicks move the selection off the list" (choices: List<u8>) {
  var desk = Desk.new()
  _ = desk.press("{pair}\r")
  for choice in choices {
    events = desk.session.active_events()
    desk.session.send_event(events[choice % events.size])
    _ = desk.press("")
    expect desk.app.selected < max(desk.app.picker.offered.size, 1)
  }
}

test "a screen of any size can be drawn" (columns: u8, rows: u8) {
  var desk = Desk.new((Int(columns), Int(rows)))
  _ = desk.press("{pair}\r\r\r")
  expect desk.app.picker.proposal is not none and desk.app.picker.plan.jumpers.size() == 1
}

test "a label that's wider than the list is shown whole, so that two ports never look alike" {
  panel = "BUILDING7-HALL2-ROW14-RACK12-PANEL03"
  var desk = Desk.new()
  desk.app = App.new(plan_file.parse(plan_text.replace("R1-PP1", panel)), "order.txt")
  expect ui.highlighted_text(desk.press(down)).words().list().join("") == "{panel}-P3"
  expect desk.press("\r").text().contains("Second end")
    and desk.app.picker.first == desk.app.picker.plan.room.find("{panel}-P3")
}

test "with nothing in stock, a pair is refused and the screen says so" {
  var desk = Desk.new()
  desk.app = App.new(plan_file.parse(plan_text.replace("5000, 2000, 10000, 3000", "")), "order.txt")
  expect desk.press(pair).text().contains("it needs 3,000 mm, and there are no stock lengths.")
}

test "a work order that someone else has edited is left alone, and the screen says so" {
  run_as_written()
  var desk = Desk.new()
  _ = desk.press("{pair}\r{write}")
  Fs.files["order.txt"] = copy "Ann's notes".bytes

  screen = desk.press(write).text()
  expect screen.contains("Not written: someone else") and screen.contains("1 jumper, not written")
  expect Fs.files["order.txt"] == "Ann's notes"
}

test "Enter on a free port's whole label takes that port, and not a similar one" {
  (wanted, similar) = each(("R1 1", "R11"), ("SÜD", "SUD"))
  var desk = Desk.new()
  room = plan_file.parse(plan_text.replace("R3-PP1", similar).replace("R4-PP1", wanted))
  desk.app = App.new(room, "order.txt")
  expect desk.press("{wanted}-P1\r").text().contains("Second end, from {wanted}-P1")
}
