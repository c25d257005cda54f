// What the screen shows, and what each key does.
import unicode
import extra/term_ui as ui
import extra/tui { Run, Style }
import ./app { App }
import ./changes_view
import ./jumper { Jumper }
import ./search { matched_offsets }
import ./wording { along, mm }

// The underline shows on a terminal with no colors.
const matched = Style { color: :yellow, bold: true, underline: true }
const muted = Style { dim: true }
const strong = Style { color: :green, bold: true }
const max_route_columns = 160

// A panel's corners, and a space on each side of its title.
const title_margin = 4

// The list's border, the input, the count and one port.
const min_ports_rows = 5

// This runs again after every key, so change the state only inside a handler.
pub fn show(edit app: App) {
  if app.is_picking() {
    ui.with_size((_, rows) => show_picking(edit app, rows))
  } else {
    changes_view.show(edit app)
  }
}

fn show_picking(edit app: App, screen_rows: Size) {
  ui.with_size((columns, rows) => {
    (banner, title) = heading(app, columns, rows)
    for line in banner { ui.label(line) }
    ui.row(height: :fill, () => {
      ports_panel(edit app, title, ports_width(columns))
      plan_panel(app)
    })
  })

  notice_line(app)
  if ui.is_pressed(:escape, help: "back") { app.go_back() }
  if ui.is_pressed(:char('z'), mods: :ctrl, help: "undo") { app.undo() }
  if ui.is_pressed(:char('x'), mods: :ctrl, help: "take out") { app.take_out() }
  if ui.is_pressed(:char('r'), mods: :ctrl, help: "put back") { app.put_back() }
  if ui.is_pressed(:char('s'), mods: :ctrl, help: "write order") { app.write_order() }
  if ui.is_pressed(:char('q'), mods: :ctrl, help: "quit") {
    if app.has_unwritten_changes() { app.is_confirming_quit = true } else { ui.quit() }
  }

  // The help wraps, but not into the rows that the list and the notice need.
  ui.column(height: :at_most(max(screen_rows - min_ports_rows - 1, 1)), () => ui.key_help())
  if app.picker.proposal is some(proposal) { proposal_dialog(edit app, proposal) }
  if app.is_confirming_quit { quit_dialog(edit app) }
}

fn ports_width(columns: Size) -> Size { columns * 4 / 9 }

// Returns the lines to draw above the panels, and the list's title. One of them has the first end.
fn heading(app: App, columns: Size, rows: Size) -> (List<Text>, Text) {
  first = app.picker.first else return ([], "First end")
  label = app.label(first)
  whole = "Second end, from {label}"
  title_columns = ports_width(columns) - title_margin
  if unicode.display_width(whole) <= title_columns { return ([], whole) }

  spare_rows = rows - min_ports_rows
  if spare_rows <= 0 { return ([], unicode.truncate_start(label, title_columns)) }

  lines = wrapped(whole, columns)
  banner = if lines.size <= spare_rows { lines } else { wrapped_end(label, columns, spare_rows) }
  (banner, "Second end")
}

// Fills each row, where `ui.text` would break at spaces and might need more rows.
fn wrapped(text: Str, columns: Int) -> List<Text> {
  var lines = List<Text>(), columns_left = 0
  for letter in unicode.graphemes(text) {
    width = unicode.display_width(letter)
    if lines.is_empty() or width > columns_left {
      lines.push("")
      columns_left = columns
    }

    lines[lines.size - 1].add(letter)
    columns_left -= width
  }

  lines
}

// Wraps as much of the text's end as fits in these rows.
fn wrapped_end(text: Str, columns: Int, rows: Int) -> List<Text> {
  // A wide letter can't be split, so the rows may hold less than their area.
  for kept in reverse 1..=columns * rows {
    lines = wrapped(unicode.truncate_start(text, kept), columns)
    if lines.size <= rows { return lines }
  }

  []
}

fn ports_panel(edit app: App, title: Str, columns: Size) {
  ui.panel(title, width: :fixed(columns), padding: (1, 0), () => {
    var typed = copy app.picker.typed
    is_entered = ui.text_input("search", edit typed, placeholder: "Type part of a label")
    if typed != app.picker.typed { app.search(typed) }
    if is_entered { app.choose_selected() }

    offered = app.picker.offered[..]
    ui.label(offered.size.with_noun("free port"), style: muted)
    app.selected = ui.list("ports", offered.size, app.selected, takes_focus: false, at => {
      // This wraps, since the end of a label is what tells a panel's ports apart.
      ui.styled_text(highlighted(app.label(offered[at]), app.picker.typed))
    })
  })
}

fn plan_panel(app: App) {
  jumpers = app.picker.plan.jumpers[..]
  status = if app.has_unwritten_changes() { ", not written" } else { "" }
  title = "Plan: {jumpers.size.with_noun("jumper")}{status}"
  ui.panel(title, width: :fill, padding: (1, 0), () => {
    ui.scroll_list("plan", jumpers.size, follows_end: true, at => ui.row(gap: 1, () => {
      ui.text(app.ends(jumpers[at]), width: :fill)
      ui.label(mm(jumpers[at].length_mm), style: strong)
    }))
  })
}

fn notice_line(app: App) {
  match app.notice {
    some(:done(message)) => ui.text(message, style: Style { color: :green })
    some(:problem(message)) => ui.text(message, style: Style { color: :red, bold: true })
    none if app.why_withheld() is some(reason) => ui.text(reason, style: Style { color: :yellow })
    none => ui.label("")
  }
}

fn proposal_dialog(edit app: App, proposal: Jumper) {
  ui.dialog("proposal", "Add this jumper?", width: :fixed(60), () => {
    ui.column(padding: (1, 1), () => {
      fact("From", app.label(proposal.first))
      fact("To", app.label(proposal.second))
      fact("Tray path", mm(proposal.path_mm))
      fact("Slack", "{mm(app.picker.plan.room.slack_mm)} at each end")
      fact("Needs", mm(proposal.needed_mm))
      fact("Jumper", mm(proposal.length_mm), style: strong)

      // The work order has the whole route. Here a long one would push the keys off the screen.
      fact("Route", unicode.truncate(along(proposal.route), max_route_columns))
    })

    if ui.is_pressed(:enter, help: "accept") { app.accept() }
    if ui.is_pressed(:escape, help: "back") { app.go_back() }
    ui.key_help()
  })
}

fn fact(name: Str, value: Str, style: Style = Style {}) {
  ui.row(() => {
    ui.label(name, style: muted, width: :fixed(11))
    ui.text(value, style: style, width: :fill)
  })
}

fn quit_dialog(edit app: App) {
  ui.dialog("quit", "Quit?", width: :fixed(60), () => {
    ui.column(padding: (1, 1), () => ui.text("The work order doesn't have your latest changes."))
    if ui.is_pressed(:char('w'), help: "write and quit") {
      app.is_confirming_quit = false
      app.write_order()
      if not app.has_unwritten_changes() { ui.quit() }
    }

    if ui.is_pressed(:char('q'), help: "just quit") { ui.quit() }
    if ui.is_pressed(:escape, help: "stay") { app.is_confirming_quit = false }
    ui.key_help()
  })
}

// Splits a label into runs, so that the characters that match what's typed stand out.
fn highlighted(label: Str, typed: Str) -> List<Run> {
  offsets = matched_offsets(label, typed)
  var runs = List<Run>(), start = 0

  // A letter and its accent have to stay in one run.
  for letter in unicode.graphemes(label) {
    end = start + letter.size
    is_match = offsets.any(offset => start <= offset < end)
    runs.push(Run { text: letter, style: if is_match { matched } else { Style {} } })
    start = end
  }

  runs
}
