// Reads a screen as the technician does.
import extra/term_ui as ui
import extra/tui { Frame }

pub data Screen { frame: Frame }

pub fn Screen.text(self) -> Text { @frame.text() }

pub fn Screen.lines(self) -> List<Text> { @text().lines().map(line => copy line) }

pub fn Screen.contains(self, text: Str) -> Bool { @text().contains(text) }

// Whether this is a whole line, as a notice is.
pub fn Screen.says(self, notice: Str) -> Bool { @text().lines().has(notice) }

// Returns the row that's drawn as selected, or "" if there's none.
pub fn Screen.selected(self) -> Text { ui.highlighted_text(@frame).trim() }

// Returns each run of highlighted letters.
pub fn Screen.highlighted(self) -> List<Text> {
  runs = @frame.runs().flat_map(row => row.filter(run => run.style.color == :yellow))
  runs.map(run => copy run.text)
}
