// What the screen shows, and what each key does.
import unicode
import extra/term_ui as ui
import extra/tui { Run, Style }
import ./app { App }
import ./room { matched_offsets }

// The underline shows on a terminal with no colors.
const matched = Style { color: :yellow, bold: true, underline: true }
const muted = Style { dim: true }

// This runs again after every key, so change the state only inside a handler.
pub fn show(edit app: App) {
  ports_panel(edit app)
  if ui.is_pressed(:char('q'), mods: :ctrl, help: "quit") { ui.quit() }
  ui.key_help()
}

fn ports_panel(edit app: App) {
  ui.panel("First end", width: :fill, height: :fill, padding: (1, 0), () => {
    var typed = copy app.picker.typed
    _ = ui.text_input("search", edit typed, placeholder: "Type part of a label")
    if typed != app.picker.typed { app.search(typed) }

    ui.label(app.picker.offered.size.with_noun("free port"), style: muted)
    app.selected = ui.list(
      "ports",
      app.picker.offered.size,
      app.selected,
      takes_focus: false,
      at => {
        port = app.picker.plan.room.ports.at(app.picker.offered[at])
        ui.styled_text(highlighted(port.label, app.picker.typed), wraps: false)
      },
    )
  })
}

// Splits a label into runs, so that the characters that match what's typed stand out.
fn highlighted(label: Str, typed: Str) -> List<Run> {
  offsets = matched_offsets(label, typed)
  var runs = List<Run>(), start = 0

  // A letter and its accent have to stay in one run.
  for letter in unicode.graphemes(label) {
    end = start + letter.size
    is_match = offsets.any(offset => start <= offset < end)
    runs.push(Run { text: letter, style: if is_match { matched } else { Style {} } })
    start = end
  }

  runs
}
