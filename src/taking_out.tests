// Taking jumpers out of Monday's order and putting them back, at 80 by 24.
import system { FakeDisk }
import extra/term_ui as ui
import ./app { App }
import ./other_orders { OtherOrder }
import ./plan_file
import ./sample { example_text, monday, monday_text }
import ./view

const clear = "\x15"
const down = "\x1b[B"
const take_out = "\x18"
const write = "\x13"

const one = "R12-PP3-P17 to R23-PP1-P5"
const two = "R13-PP1-P2 to R23-PP1-P6"
const three = "R11-PP1-P3 to R12-PP1-P5"

with Fs, Disk, FileInfo, FileControl = FakeDisk.new()

type Desk { app: App, session: ui.Session, screen: Text = "" }

fn Desk.new() -> Desk {
  run_as_written()
  Fs.files["mon.txt"] = copy monday_text.bytes
  Desk {
    app: App.reopen(plan_file.parse(example_text()), "mon.txt", monday()),
    session: ui.Session.new((80, 24)),
  }
}

fn Desk.press(edit self, keys: Str) {
  @session.send_keys(keys)
  @screen =
    @session.render((edit provider) => with ui.View = edit provider { view.show(edit @app) }).text()
}

fn Desk.says(self, notice: Str) -> Bool { @screen.lines().has(notice) }

// Returns the rows between the border at this position and the next, up to any length.
fn Desk.pane(self, border: Size) -> List<Text> {
  rows = @screen.replace("┃", " ").lines().filter_map(line => {
    line.split_text("│").get(border + 1).map(row => copy row.trim().cut_text("  ").0)
  })

  rows.filter(row => not row.is_empty())
}

fn Desk.typed(self) -> Text { @pane(0)[0] }

fn Desk.offered(self) -> List<Text> { copy @pane(0)[2..] }

fn Desk.plan(self) -> List<Text> { @pane(2) }

fn Desk.is_written(self) -> Bool { not @screen.contains("not written") }

test "Ctrl-X takes out the jumper that the text points at, and the later ones move up" {
  var desk = Desk.new()
  desk.press("r12 pp3 17{take_out}")
  expect desk.says("Took out {one}.") and desk.plan() == [two, three] and not desk.is_written()
  expect desk.typed() == "r12 pp3 17" and desk.offered()[0] == "R12-PP3-P17"

  desk.press(write)
  expect Fs.files["mon.txt"] == """
    Work order: 2 jumpers
    Slack: 300 mm at each end

    No.  From        To            Jumper  Tray path  Route
      1  R13-PP1-P2  R23-PP1-P6  5,000 mm   4,400 mm  R13 > East > R23
      2  R11-PP1-P3  R12-PP1-P5  2,000 mm   1,400 mm  R11 > R12

    Take from stock
    1 x  2,000 mm
    1 x  5,000 mm

    """
}

test "Ctrl-X goes by the text, wherever the selection and the focus are" {
  var desk = Desk.new()
  desk.press("r23-pp1-p6{each("", down, "\t")}{take_out}")
  expect desk.says("Took out {two}.") and desk.plan() == [one, three] and desk.app.selected == 0
}

test "Ctrl-X needs text that points at just one port, which is in the plan" {
  var desk = Desk.new()
  desk.press(each("", "p5", "r12-pp1-p1", "r13-pp1-p3", "nothing") + take_out)
  expect desk.says("Type one end of a jumper in the plan.")
  expect desk.plan() == [one, two, three] and desk.is_written()
}

test "Ctrl-X doesn't choose between two ports, even if both are in the plan" {
  var desk = Desk.new()
  desk.press("r21-pp2-p1\rr21-pp2-p10\r\rr21 pp2{take_out}")
  expect desk.says("Type one end of a jumper in the plan.") and desk.plan().size == 4
}

test "Ctrl-X doesn't take out another order's jumper" {
  var desk = Desk.new()
  others = [OtherOrder { name: "mon.txt", order: monday() }]
  desk.app = App.new(plan_file.parse(example_text()), "tue.txt", others)
  desk.press("r12 pp3 17{take_out}")
  expect desk.says("Type one end of a jumper in the plan.")

  desk.press(clear)
  expect desk.screen.contains("147 free ports")
}
