// The first end's label, of any length, on a terminal of any size.
import random
import system { FakeDisk }
import unicode
import ./desk { Desk }
import ./sample { room_of }

with Fs, Disk, FileInfo, FileControl = FakeDisk.new()

// The list's border, the input, the count and one port.
const list_rows = 5

// Chooses the first of the panel's two ports, and returns the screen's lines.
fn screen_after_choosing(panel: Str, size: (Int, Int)) -> List<Text> {
  var desk = Desk.new(room_of([(panel, "P17 P18", "")]), size: size)
  desk.press("\r").lines()
}

test "a first end that's too long for the list's title can still be read" {
  var desk = Desk.new(room_of([("DC1-HALL2-R12-PP3", "P1 P17 P18", "")]))
  expect desk.press("p17\r").contains("Second end, from DC1-HALL2-R12-PP3-P17")
  expect desk.press("p18").contains("Second end, from DC1-HALL2-R12-PP3-P17")
}

// There's a space, a letter that's two columns wide and one with a separate accent.
const letters: List<Text> = ["A", "B", "1", "2", "-", "-", " x", "東", "E\u{301}"]

test "the first end is shown whole, or else fills the rows that are spare and keeps its end" (
  seed: u64,
) {
  var rng = random.new(seed)
  (columns, rows) = (20 + rng.below(100), 6 + rng.below([6, 20][rng.below(2)]))
  length = rng.below([20, 300][rng.below(2)])
  panel = "R" + List.filled_by(length, _ => copy letters[rng.below(letters.size)]).join("")
  lines = screen_after_choosing(panel, (columns, rows))

  // The list is never pushed off the screen.
  top = lines.find_where(line => line.starts_with("╭")) else panic("there's no list")
  bottom = lines.find_where(line => line.starts_with("╰")) else panic("the list has no end")
  spare_rows = max(bottom + 1 - list_rows, 0)
  expect top <= spare_rows

  // With no rows above the list, the label is in its title.
  frame_top = lines[top].cut_text("╮").0
  title = frame_top.trim_prefix("╭").replace("─", "")
  places: List<Text> = if top == 0 { [title] } else { copy lines[..top] }
  width = if top == 0 { unicode.display_width(frame_top) - 3 } else { columns }

  // A space can't be seen at the end of a row.
  label = "{panel}-P17"
  shown = places.join("").replace(" ", "")
  if shown.ends_with(label.replace(" ", "")) { return }

  expect shown.starts_with("…") and label.replace(" ", "").ends_with(shown.trim_prefix("…"))

  // A wide letter may leave a column unused in each row.
  expect top == spare_rows and unicode.display_width(label) > places.size * (width - 1)
  expect places.all(line => unicode.display_width(line) >= width - 2 - places.size)
}

test "with no row to spare, the list's title has as much of the first end's end as fits" {
  (columns, title) = each((80, "DC1-HALL2-R12-PP3-P17"), (40, "…-R12-PP3-P17"))
  lines = screen_after_choosing("DC1-HALL2-R12-PP3", (columns, each(5, 7)))
  expect lines[0].starts_with("╭ {title} ")
}
