// A Session runs the view with no terminal.
import extra/tui { Frame }
import ./sample { sample_room }

const down = "\x1b[B"

type Desk { app: App, session: ui.Session }

fn Desk.new(size: (Int, Int) = (80, 24)) -> Desk {
  Desk { app: App.new(sample_room()), session: ui.Session.new(size) }
}

// Types the keys, and returns the screen that results.
fn Desk.press(edit self, keys: Str) -> Frame {
  @session.send_keys(keys)
  @session.render((edit provider) => with ui.View = edit provider { show(edit @app) })
}

fn screen_after(keys: Str) -> Frame {
  var desk = Desk.new()
  desk.press(keys)
}

test "the list narrows with each key, and widens again at Backspace" {
  var desk = Desk.new()
  expect desk.press("").text().contains("7 free ports")
  expect desk.press("r2").text().contains("3 free ports")

  narrowed = desk.press("-").text()
  expect narrowed.contains("R2-PP1-P2") and not narrowed.contains("R1-PP1-P2")
  expect desk.press("x").text().contains("0 free ports")
  expect desk.press("\x7f\x7f").text().contains("3 free ports")
}

test "a lit port isn't listed" { expect not screen_after("").text().contains("R2-PP1-P3") }

test "the matching letters are highlighted" {
  runs = screen_after("r1 10").runs().flat_map(row => row.filter(run => run.style.color == :yellow))
  expect runs.map(run => copy run.text) == ["R1", "10"]
}

test "the arrows move the selection, and typing puts it back on the best match" {
  expect ui.highlighted_text(screen_after(down)).trim() == "R1-PP1-P3"
  expect ui.highlighted_text(screen_after("{down}r2-")).trim() == "R2-PP1-P1"
}

test "highlighting doesn't change a label" (label: Text, typed: Text) {
  expect highlighted(label, typed).map(run => copy run.text).join("") == label
}
