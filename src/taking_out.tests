// Taking jumpers out of Monday's order and putting them back, at 80 by 24.
import system { FakeDisk }
import extra/term_ui as ui
import ./app { App }
import ./other_orders { OtherOrder }
import ./plan_file
import ./sample { example_text, hall_two, monday, monday_text }
import ./view

const clear = "\x15"
const down = "\x1b[B"
const escape = "\x1b"
const put_back = "\x12"
const quit = "\x11"
const take_out = "\x18"
const undo = "\x1a"
const write = "\x13"

const one = "R12-PP3-P17 to R23-PP1-P5"
const two = "R13-PP1-P2 to R23-PP1-P6"
const three = "R11-PP1-P3 to R12-PP1-P5"
const added = "R13-PP1-P3 to MDF-PP1-P4"

// Chooses the two ends of `added`.
const pair = "r13 pp1 p3\rmdf pp1 p4\r"

with Fs, Disk, FileInfo, FileControl = FakeDisk.new()

type Desk { app: App, session: ui.Session, screen: Text = "" }

fn Desk.new() -> Desk {
  run_as_written()
  Fs.files["mon.txt"] = copy monday_text.bytes
  Desk {
    app: App.reopen(plan_file.parse(example_text()), "mon.txt", monday()),
    session: ui.Session.new((80, 24)),
  }
}

fn Desk.press(edit self, keys: Str) {
  @session.send_keys(keys)
  @screen =
    @session.render((edit provider) => with ui.View = edit provider { view.show(edit @app) }).text()
}

fn Desk.says(self, notice: Str) -> Bool { @screen.lines().has(notice) }

// Returns the rows between the border at this position and the next, up to any length.
fn Desk.pane(self, border: Size) -> List<Text> {
  rows = @screen.replace("┃", " ").lines().filter_map(line => {
    line.split_text("│").get(border + 1).map(row => copy row.trim().cut_text("  ").0)
  })

  rows.filter(row => not row.is_empty())
}

fn Desk.typed(self) -> Text { @pane(0)[0] }

fn Desk.offered(self) -> List<Text> { copy @pane(0)[2..] }

fn Desk.plan(self) -> List<Text> { @pane(2) }

fn Desk.is_written(self) -> Bool { not @screen.contains("not written") }

test "Ctrl-X takes out the jumper that the text points at, and the later ones move up" {
  var desk = Desk.new()
  desk.press("r12 pp3 17{take_out}")
  expect desk.says("Took out {one}.") and desk.plan() == [two, three] and not desk.is_written()
  expect desk.typed() == "r12 pp3 17" and desk.offered()[0] == "R12-PP3-P17"

  desk.press(write)
  expect Fs.files["mon.txt"] == """
    Work order: 2 jumpers
    Slack: 300 mm at each end

    No.  From        To            Jumper  Tray path  Route
      1  R13-PP1-P2  R23-PP1-P6  5,000 mm   4,400 mm  R13 > East > R23
      2  R11-PP1-P3  R12-PP1-P5  2,000 mm   1,400 mm  R11 > R12

    Take from stock
    1 x  2,000 mm
    1 x  5,000 mm

    """
}

test "Ctrl-X goes by the text, wherever the selection and the focus are" {
  var desk = Desk.new()
  desk.press("r23-pp1-p6{each("", down, "\t")}{take_out}")
  expect desk.says("Took out {two}.") and desk.plan() == [one, three] and desk.app.selected == 0
}

test "Ctrl-X needs text that points at just one port, which is in the plan" {
  var desk = Desk.new()
  desk.press(each("", "p5", "r12-pp1-p1", "r13-pp1-p3", "nothing") + take_out)
  expect desk.says("Type one end of a jumper in the plan.")
  expect desk.plan() == [one, two, three] and desk.is_written()
}

test "Ctrl-X doesn't choose between two ports, even if both are in the plan" {
  var desk = Desk.new()
  desk.press("r21-pp2-p1\rr21-pp2-p10\r\rr21 pp2{take_out}")
  expect desk.says("Type one end of a jumper in the plan.") and desk.plan().size == 4
}

test "Ctrl-X tells rack 2 from rack 12 of hall 2" {
  var desk = Desk.new()
  desk.app = App.new(hall_two(), "new.txt")
  desk.press("DC1-HALL2-R12-PP3-P7\rDC1-HALL2-R12-PP2-P7\r\r")
  desk.press("DC1-HALL2-R2-PP3-P8\rDC1-HALL2-R12-PP3-P8\r\r")
  desk.press("r2 pp3 p7{take_out}")
  expect desk.says("Type one end of a jumper in the plan.")
  desk.press("{clear}r2 pp3 p8{take_out}")
  expect desk.says("Took out DC1-HALL2-R2-PP3-P8 to DC1-HALL2-R12-PP3-P8.")
  expect desk.screen.contains("Plan: 1 jumper")
}

test "Ctrl-X takes out nothing for a rack that the room doesn't have" {
  var desk = Desk.new()
  desk.press("R21-PP2-P1\rR13-PP1-P3\r\r{each("r2 pp1", "r2 p1")}{take_out}")
  expect desk.says("Type one end of a jumper in the plan.") and desk.plan().size == 4
}

test "Ctrl-X doesn't take out another order's jumper" {
  var desk = Desk.new()
  others = [OtherOrder { name: "mon.txt", order: monday() }]
  desk.app = App.new(plan_file.parse(example_text()), "tue.txt", others)
  desk.press("r12 pp3 17{take_out}")
  expect desk.says("Type one end of a jumper in the plan.")

  desk.press(clear)
  expect desk.screen.contains("147 free ports")
}

test "Ctrl-R puts back what was taken out or undone, from the latest, until there's none" {
  var desk = Desk.new()
  desk.press("r23-pp1-p5{take_out}")
  expect desk.says("Took out {one}.")
  desk.press(undo)
  expect desk.says("Took back {three}.")
  desk.press(put_back)
  expect desk.says("Put back {three}.") and desk.plan() == [two, three]
  desk.press(put_back)
  expect desk.says("Put back {one}.") and desk.plan() == [one, two, three] and desk.is_written()
  desk.press(put_back)
  expect desk.says("There's no jumper to put back.") and desk.plan() == [one, two, three]
}

test "a jumper goes back to its place after another is added, and Ctrl-Z takes the last row" {
  var desk = Desk.new()
  desk.press("r23 pp1 p6{take_out}{clear}{pair}\r{put_back}")
  expect desk.plan() == [one, two, three, added] and desk.screen.contains("145 free ports")
  desk.press(undo)
  expect desk.says("Took back {added}.") and desk.plan() == [one, two, three]
}

test "a jumper can be put back after a write, and the next write gives the order as it was" {
  var desk = Desk.new()
  desk.press("r12 pp3 17{take_out}{write}{put_back}")
  expect desk.plan() == [one, two, three] and not desk.is_written()
  expect Fs.files["mon.txt"].starts_with("Work order: 2 jumpers")
  desk.press(write)
  expect Fs.files["mon.txt"] == monday_text and desk.is_written()
}

test "both keys leave the text and the first end alone" {
  var desk = Desk.new()
  desk.press("r13 pp1 p3\rr13 pp1 p2{take_out}")
  expect desk.plan() == [one, three] and desk.offered()[0] == "R13-PP1-P2"
  expect desk.screen.contains("Second end, from R13-PP1-P3")

  desk.press(put_back)
  expect desk.plan() == [one, two, three] and not desk.offered().has("R13-PP1-P2")
  expect desk.screen.contains("Second end, from R13-PP1-P3") and desk.typed() == "r13 pp1 p2"
  desk.press("\r")
  expect desk.says("Refused: R13-PP1-P2 is already in the plan.")
}

test "neither key works while a proposal is open" {
  var desk = Desk.new()
  desk.press(undo + pair)
  proposal = copy desk.screen
  desk.press(put_back + take_out)
  expect desk.screen == proposal
  desk.press("\r")
  expect desk.plan() == [one, two, added]
}

test "neither key works while the question about quitting is open, even if they come with Ctrl-Q" {
  var desk = Desk.new()
  desk.press("{undo}r12 pp3 17{quit}{each(put_back, take_out)}")
  expect desk.screen.contains("Quit?")
  desk.press(escape)
  expect desk.plan() == [one, two]
}

test "a jumper isn't put back while either end is the first end, and isn't forgotten" {
  var desk = Desk.new()
  port = each("R11-PP1-P3", "R12-PP1-P5")
  desk.press("{undo}{port}\r{put_back}")
  expect desk.says("Can't put back {three}: {port} is the first end.")
  expect desk.plan() == [one, two] and desk.screen.contains("Second end, from {port}")

  desk.press(escape)
  desk.press(put_back)
  expect desk.plan() == [one, two, three]
}

test "a jumper isn't put back if either end is in another, but an earlier one is" {
  var desk = Desk.new()
  port = each("R13-PP1-P2", "R23-PP1-P6")
  desk.press("{undo}{undo}r13 pp1 p3\r{port}\r\r{put_back}")
  expect desk.says("Put back {three}.")
  for _ in 0..2 {
    desk.press(put_back)
    expect desk.says("Can't put back {two}: {port} is already in the plan.")
    expect desk.plan() == [one, "R13-PP1-P3 to {port}", three]
  }
}

test "Ctrl-R passes over a jumper whose end is in another, and puts it back once that's free" {
  var desk = Desk.new()
  (moved, another) = ("R13-PP1-P2 to R21-PP2-P1", "R21-PP2-P1 to R21-PP2-P2")
  desk.press("r11 pp1 p3{take_out}{clear}r13 pp1 p2{take_out}\rr21 pp2 p1\r\r{put_back}")
  expect desk.says("Put back {three}.") and desk.plan() == [one, moved, three]
  desk.press(put_back)
  expect desk.says("Can't put back {two}: R13-PP1-P2 is already in the plan.")

  desk.press("r21 pp2 p1{take_out}\rr21 pp2 p2\r\r{put_back}")
  expect desk.says("Put back {two}.") and desk.plan() == [one, two, three, another]
}

test "Ctrl-R stops at a jumper with the first end, which then goes last in a plan that's too short" {
  var desk = Desk.new()
  desk.press("{undo}{undo}{undo}r12 pp3 p17\rr13 pp1 p2\r\rr11 pp1 p3\r{put_back}")
  expect desk.says("Can't put back {three}: R11-PP1-P3 is the first end.")

  desk.press(escape)
  desk.press(put_back)
  expect desk.says("Put back {three}.") and desk.plan() == ["R12-PP3-P17 to R13-PP1-P2", three]

  // Both of the others are passed over, and the refusal is for the latest.
  desk.press(put_back)
  expect desk.says("Can't put back {one}: R12-PP3-P17 is already in the plan.")
}

test "a jumper with the first end is passed over if its other end is in the plan" {
  var desk = Desk.new()
  desk.press("{undo}{undo}r13 pp1 p3\rr23 pp1 p6\r\rr13 pp1 p2\r{put_back}")
  expect desk.says("Put back {three}.")
  desk.press(put_back)
  expect desk.says("Can't put back {two}: R13-PP1-P2 is the first end.")
}

test "an earlier jumper isn't put back in place of one that only has the first end" {
  var desk = Desk.new()
  desk.press("{undo}{undo}r13 pp1 p2\r{put_back}")
  expect desk.says("Can't put back {two}: R13-PP1-P2 is the first end.") and desk.plan() == [one]
}

test "a jumper that reopening dropped can't be put back" {
  var desk = Desk.new()
  room = plan_file.parse(example_text().replace(`["P11",`, `["P6", "P11",`))
  desk.app = App.reopen(room, "mon.txt", monday())
  desk.press(escape)
  desk.press(put_back)
  expect desk.says("There's no jumper to put back.") and desk.plan() == [one, three]
}

test "the help for all the keys fits at 80 by 24" {
  var desk = Desk.new()
  desk.press("")
  expect desk.screen.lines().last_items(2) == [
    "escape back  ctrl+z undo  ctrl+x take out  ctrl+r put back  ctrl+s write order",
    "ctrl+q quit",
  ]
}
