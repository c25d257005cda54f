// Reads a screen as the technician does.
import extra/term_ui as ui
import extra/tui { Frame, Run }
import ./generated { cells }

pub data Screen { frame: Frame }

pub fn Screen.text(self) -> Text { @frame.text() }

pub fn Screen.lines(self) -> List<Text> { @text().lines().map(line => copy line) }

pub fn Screen.contains(self, text: Str) -> Bool { @text().contains(text) }

// Whether this is a whole line, as a notice is.
pub fn Screen.says(self, notice: Str) -> Bool { @text().lines().has(notice) }

// Returns the row that's drawn as selected, or "" if there's none.
pub fn Screen.selected(self) -> Text { ui.highlighted_text(@frame).trim() }

// Returns each run of highlighted letters.
pub fn Screen.highlighted(self) -> List<Text> {
  @frame.runs().flat_map(line => highlighted_in(line))
}

// The border, the text and the count are above the top row.
pub fn Screen.highlighted_in_top_row(self) -> List<Text> { highlighted_in(@frame.runs()[3]) }

fn highlighted_in(line: [Run]) -> List<Text> {
  line.filter(run => run.style.color == :yellow).map(run => copy run.text)
}

// The list of ports has the text, the count and then the ports, one to a row.
pub fn Screen.typed(self) -> Text { @pane(:left)[0] }

pub fn Screen.count(self) -> Text { @pane(:left)[1] }

pub fn Screen.top_row(self) -> Text { @pane(:left)[2] }

pub fn Screen.offered(self) -> List<Text> { filled(@pane(:left)[2..]) }

// Each of the plan's rows has a jumper's two ends, and then its length.
pub fn Screen.plan_rows(self) -> List<List<Text>> { filled(@pane(:right)).map(row => cells(row)) }

// Returns just the ends.
pub fn Screen.plan(self) -> List<Text> { @plan_rows().map(row => copy row[0]) }

pub fn Screen.is_written(self) -> Bool { not @contains("not written") }

// Returns the rows of the list after reopening, which is then the only pane.
pub fn Screen.changes(self) -> List<Text> { filled(@pane(:left)) }

// Whether the proposal has a row with this name and value.
pub fn Screen.proposes(self, name: Text, value: Text) -> Bool {
  @lines().any(line => line.split_text("│").any(row => cells(row) == [name, value]))
}

table Side | borders_before: Size {
  left     | 1
  right    | 3
}

// Returns each row inside a pane's border, less any scroll bar.
fn Screen.pane(self, side: Side) -> List<Text> {
  @text().replace("┃", " ").lines().filter_map(line => {
    line.split_text("│").get(side.borders_before).map(row => copy row.trim())
  })
}

fn filled(rows: [Text]) -> List<Text> { rows.filter(row => not row.is_empty()) }
