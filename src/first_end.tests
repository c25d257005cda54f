// The first end's label, of any length, on a terminal of any size.
import random
import system { FakeDisk }
import unicode
import extra/term_ui as ui
import ./app { App }
import ./sample { room_of }
import ./view

with Fs, Disk, FileInfo, FileControl = FakeDisk.new()

// The list's border, the input, the count and one port, and then the notice and the keys.
const needed_rows = 7

// Chooses the first of the panel's two ports, and returns the screen's lines.
fn screen_after_choosing(panel: Str, size: (Int, Int)) -> List<Text> {
  var app = App.new(room_of([(panel, "P17 P18", "")]), "order.txt"), session = ui.Session.new(size)
  session.send_keys("\r")
  frame = session.render((edit provider) => with ui.View = edit provider { view.show(edit app) })
  frame.text().lines().map(line => copy line)
}

// There's a space, a letter that's two columns wide and one with a separate accent.
const letters: List<Text> = ["A", "B", "1", "2", "-", "-", " x", "東", "E\u{301}"]

test "the first end is shown whole, or else fills the rows that are spare and keeps its end" (
  seed: u64,
) {
  var rng = random.new(seed)
  (columns, rows) = (20 + rng.below(100), needed_rows + 1 + rng.below([3, 20][rng.below(2)]))
  length = rng.below([20, 300][rng.below(2)])
  panel = "R" + List.filled_by(length, _ => copy letters[rng.below(letters.size)]).join("")
  lines = screen_after_choosing(panel, (columns, rows))

  // The list is never pushed off the screen.
  top = lines.find_where(line => line.starts_with("╭")) else panic("there's no list")
  expect top <= rows - needed_rows and lines[top + 3].starts_with("│ ")

  // A space can't be seen at the end of a row.
  label = "{panel}-P17".replace(" ", "")
  shown = lines[..max(top, 1)].join("").replace(" ", "")
  if shown.contains(label) { return }

  expect shown.starts_with("…") and label.ends_with(shown.trim_prefix("…"))
  expect top == rows - needed_rows
  expect unicode.display_width("{panel}-P17") > top * (columns - 1)
  expect lines[..top].all(line => unicode.display_width(line) >= columns - 2 - top)
}

test "with no row to spare, the list's title has as much of the first end's end as fits" {
  (columns, title) = each((80, "DC1-HALL2-R12-PP3-P17"), (40, "…-R12-PP3-P17"))
  lines = screen_after_choosing("DC1-HALL2-R12-PP3", (columns, each(5, needed_rows)))
  expect lines[0].starts_with("╭ {title} ")
}
