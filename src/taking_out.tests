// Taking jumpers out of Monday's order and putting them back, at 80 by 24.
import ./desk { Desk, disk_with_monday }
import ./keys { clear, down, escape, put_back, quit, tab, take_out, undo, write }
import ./sample { example_file, example_room, hall_two, monday_as_other, monday_text }

const one = "R12-PP3-P17 to R23-PP1-P5"
const two = "R13-PP1-P2 to R23-PP1-P6"
const three = "R11-PP1-P3 to R12-PP1-P5"
const added = "R13-PP1-P3 to MDF-PP1-P4"

// Chooses the two ends of `added`.
const pair = "r13 pp1 p3\rmdf pp1 p4\r"

with Fs, Disk, FileInfo, FileControl = disk_with_monday()

fn reopen_monday() -> Desk {
  run_as_written()
  Desk.reopen(example_room())
}

test "Ctrl-X takes out the jumper that the text points at, and the later ones move up" {
  var desk = reopen_monday()
  screen = desk.press("r12 pp3 17{take_out}")
  expect screen.says("Took out {one}.")
    and screen.plan() == [two, three]
    and not screen.is_written()
  expect screen.typed() == "r12 pp3 17" and screen.offered()[0] == "R12-PP3-P17"

  _ = desk.press(write)
  expect Fs.files["order.txt"] == """
    Work order: 2 jumpers
    Slack: 300 mm at each end

    No.  From        To            Jumper  Tray path  Route
      1  R13-PP1-P2  R23-PP1-P6  5,000 mm   4,400 mm  R13 > East > R23
      2  R11-PP1-P3  R12-PP1-P5  2,000 mm   1,400 mm  R11 > R12

    Take from stock
    1 x  2,000 mm
    1 x  5,000 mm

    """
}

test "a port that's found only by its parts is taken out, and is then the only one listed" {
  var desk = reopen_monday()
  var screen = desk.press("p17-r12 pp3")
  expect screen.count() == "0 free ports" and screen.says("R12-PP3-P17 is already in the plan.")
  screen = desk.press(take_out)
  expect screen.says("Took out {one}.") and screen.offered() == ["R12-PP3-P17"]
}

test "Ctrl-X goes by the text, wherever the selection and the focus are" {
  var desk = reopen_monday()
  screen = desk.press("r23-pp1-p6{each("", down, tab)}{take_out}")
  expect screen.says("Took out {two}.") and screen.plan() == [one, three] and desk.app.selected == 0
}

test "Ctrl-X needs text that points at just one port, which is in the plan" {
  var desk = reopen_monday()
  screen = desk.press(each("", "p5", "r12-pp1-p1", "r13-pp1-p3", "nothing") + take_out)
  expect screen.says("Type one end of a jumper in the plan.")
  expect screen.plan() == [one, two, three] and screen.is_written()
}

test "Ctrl-X doesn't choose between two ports, even if both are in the plan" {
  var desk = reopen_monday()
  screen = desk.press("r21-pp2-p1\rr21-pp2-p10\r\rr21 pp2{take_out}")
  expect screen.says("Type one end of a jumper in the plan.") and screen.plan().size == 4
}

test "Ctrl-X tells rack 2 from rack 12 of hall 2" {
  var desk = Desk.new(hall_two())
  _ = desk.press("DC1-HALL2-R12-PP3-P7\rDC1-HALL2-R12-PP2-P7\r\r")
  _ = desk.press("DC1-HALL2-R2-PP3-P8\rDC1-HALL2-R12-PP3-P8\r\r")
  var screen = desk.press("r2 pp3 p7{take_out}")
  expect screen.says("Type one end of a jumper in the plan.")
  screen = desk.press("{clear}r2 pp3 p8{take_out}")
  expect screen.says("Took out DC1-HALL2-R2-PP3-P8 to DC1-HALL2-R12-PP3-P8.")
  expect screen.contains("Plan: 1 jumper")
}

test "Ctrl-X takes out nothing for a rack that the room doesn't have" {
  var desk = reopen_monday()
  screen = desk.press("R21-PP2-P1\rR13-PP1-P3\r\r{each("r2 pp1", "r2 p1")}{take_out}")
  expect screen.says("Type one end of a jumper in the plan.") and screen.plan().size == 4
}

test "Ctrl-X doesn't take out another order's jumper" {
  var desk = Desk.new(example_room(), [monday_as_other()])
  var screen = desk.press("r12 pp3 17{take_out}")
  expect screen.says("Type one end of a jumper in the plan.")

  screen = desk.press(clear)
  expect screen.contains("147 free ports")
}

test "Ctrl-R puts back what was taken out or undone, from the latest, until there's none" {
  var desk = reopen_monday()
  var screen = desk.press("r23-pp1-p5{take_out}")
  expect screen.says("Took out {one}.")
  screen = desk.press(undo)
  expect screen.says("Took back {three}.")
  screen = desk.press(put_back)
  expect screen.says("Put back {three}.") and screen.plan() == [two, three]
  screen = desk.press(put_back)
  expect screen.says("Put back {one}.")
    and screen.plan() == [one, two, three]
    and screen.is_written()
  screen = desk.press(put_back)
  expect screen.says("There's no jumper to put back.") and screen.plan() == [one, two, three]
}

test "a jumper goes back to its place after another is added, and Ctrl-Z takes the last row" {
  var desk = reopen_monday()
  var screen = desk.press("r23 pp1 p6{take_out}{clear}{pair}\r{put_back}")
  expect screen.plan() == [one, two, three, added] and screen.contains("145 free ports")
  screen = desk.press(undo)
  expect screen.says("Took back {added}.") and screen.plan() == [one, two, three]
}

test "a jumper can be put back after a write, and the next write gives the order as it was" {
  var desk = reopen_monday()
  var screen = desk.press("r12 pp3 17{take_out}{write}{put_back}")
  expect screen.plan() == [one, two, three] and not screen.is_written()
  expect Fs.files["order.txt"].starts_with("Work order: 2 jumpers")
  screen = desk.press(write)
  expect Fs.files["order.txt"] == monday_text and screen.is_written()
}

test "both keys leave the text and the first end alone" {
  var desk = reopen_monday()
  var screen = desk.press("r13 pp1 p3\rr13 pp1 p2{take_out}")
  expect screen.plan() == [one, three] and screen.offered()[0] == "R13-PP1-P2"
  expect screen.contains("Second end, from R13-PP1-P3")

  screen = desk.press(put_back)
  expect screen.plan() == [one, two, three] and not screen.offered().has("R13-PP1-P2")
  expect screen.contains("Second end, from R13-PP1-P3") and screen.typed() == "r13 pp1 p2"
  screen = desk.press("\r")
  expect screen.says("Refused: R13-PP1-P2 is already in the plan.")
}

test "Ctrl-Z leaves the text and the first end alone, and a port that it frees can be chosen" {
  var desk = reopen_monday()
  expect desk.press("r13 pp1 p3\rr12 pp1 p5").says("R12-PP1-P5 is already in the plan.")

  var screen = desk.press(undo)
  expect screen.contains("Second end, from R13-PP1-P3") and screen.typed() == "r12 pp1 p5"
  screen = desk.press("\r")
  expect screen.proposes("From", "R13-PP1-P3") and screen.proposes("To", "R12-PP1-P5")
  expect screen.proposes("Tray path", "1,400 mm") and screen.proposes("Jumper", "2,000 mm")
}

test "a refused key leaves the selection, and one that changes the plan returns it to the top" {
  var desk = reopen_monday()
  expect desk.press("mdf{down}{down}").selected() == "MDF-PP1-P6"

  var screen = desk.press(put_back)
  expect screen.says("There's no jumper to put back.") and screen.selected() == "MDF-PP1-P6"
  screen = desk.press(take_out)
  expect screen.says("Type one end of a jumper in the plan.") and screen.selected() == "MDF-PP1-P6"

  expect desk.press(undo).selected() == "MDF-PP1-P4"
  expect desk.press(down + down).selected() == "MDF-PP1-P6"
  screen = desk.press(put_back)
  expect screen.says("Put back {three}.") and screen.selected() == "MDF-PP1-P4"
}

test "neither key works while a proposal is open" {
  var desk = reopen_monday()
  var screen = desk.press(undo + pair)
  proposal = screen.text()
  screen = desk.press(put_back + take_out)
  expect screen.text() == proposal
  screen = desk.press("\r")
  expect screen.plan() == [one, two, added]
}

test "neither key works while the question about quitting is open, even if they come with Ctrl-Q" {
  var desk = reopen_monday()
  var screen = desk.press("{undo}r12 pp3 17{quit}{each(put_back, take_out)}")
  expect screen.contains("Quit?")
  screen = desk.press(escape)
  expect screen.plan() == [one, two]
}

test "a jumper isn't put back while either end is the first end, and isn't forgotten" {
  var desk = reopen_monday()
  port = each("R11-PP1-P3", "R12-PP1-P5")
  var screen = desk.press("{undo}{port}\r{put_back}")
  expect screen.says("Can't put back {three}: {port} is the first end.")
  expect screen.plan() == [one, two] and screen.contains("Second end, from {port}")

  _ = desk.press(escape)
  screen = desk.press(put_back)
  expect screen.plan() == [one, two, three]
}

test "a jumper isn't put back if either end is in another, but an earlier one is" {
  var desk = reopen_monday()
  port = each("R13-PP1-P2", "R23-PP1-P6")
  var screen = desk.press("{undo}{undo}r13 pp1 p3\r{port}\r\r{put_back}")
  expect screen.says("Put back {three}.")
  for _ in 0..2 {
    screen = desk.press(put_back)
    expect screen.says("Can't put back {two}: {port} is already in the plan.")
    expect screen.plan() == [one, "R13-PP1-P3 to {port}", three]
  }
}

test "Ctrl-R passes over a jumper whose end is in another, and puts it back once that's free" {
  var desk = reopen_monday()
  (moved, another) = ("R13-PP1-P2 to R21-PP2-P1", "R21-PP2-P1 to R21-PP2-P2")
  var screen =
    desk.press("r11 pp1 p3{take_out}{clear}r13 pp1 p2{take_out}\rr21 pp2 p1\r\r{put_back}")
  expect screen.says("Put back {three}.") and screen.plan() == [one, moved, three]
  screen = desk.press(put_back)
  expect screen.says("Can't put back {two}: R13-PP1-P2 is already in the plan.")

  screen = desk.press("r21 pp2 p1{take_out}\rr21 pp2 p2\r\r{put_back}")
  expect screen.says("Put back {two}.") and screen.plan() == [one, two, three, another]
}

test "Ctrl-R stops at a jumper with the first end, which then goes last in a plan that's too short" {
  var desk = reopen_monday()
  var screen = desk.press("{undo}{undo}{undo}r12 pp3 p17\rr13 pp1 p2\r\rr11 pp1 p3\r{put_back}")
  expect screen.says("Can't put back {three}: R11-PP1-P3 is the first end.")

  _ = desk.press(escape)
  screen = desk.press(put_back)
  expect screen.says("Put back {three}.") and screen.plan() == ["R12-PP3-P17 to R13-PP1-P2", three]

  // Both of the others are passed over, and the refusal is for the latest.
  screen = desk.press(put_back)
  expect screen.says("Can't put back {one}: R12-PP3-P17 is already in the plan.")
}

test "a jumper with the first end is passed over if its other end is in the plan" {
  var desk = reopen_monday()
  var screen = desk.press("{undo}{undo}r13 pp1 p3\rr23 pp1 p6\r\rr13 pp1 p2\r{put_back}")
  expect screen.says("Put back {three}.")
  screen = desk.press(put_back)
  expect screen.says("Can't put back {two}: R13-PP1-P2 is the first end.")
}

test "an earlier jumper isn't put back in place of one that only has the first end" {
  var desk = reopen_monday()
  screen = desk.press("{undo}{undo}r13 pp1 p2\r{put_back}")
  expect screen.says("Can't put back {two}: R13-PP1-P2 is the first end.")
    and screen.plan() == [one]
}

test "a jumper that reopening dropped can't be put back" {
  room = example_file().with_lit("R23-PP1", "P6").room()
  var desk = Desk.reopen(room)
  _ = desk.press(escape)
  screen = desk.press(put_back)
  expect screen.says("There's no jumper to put back.") and screen.plan() == [one, three]
}
