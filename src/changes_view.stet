// The list of a reopened order's jumpers that are dropped or changed, which comes before picking.
import extra/term_ui as ui
import extra/tui { Style }
import ./app { App }
import ./jumper { Jumper }
import ./reopening { Change, Difference, Obstacle, differences }
import ./room { Room }
import ./wording { along, mm, shortfall }
import ./work_order { Entry }

pub fn show(edit app: App) {
  changes = app.unseen_changes.value[..]
  title = "Dropped or changed since the order was written: {changes.size.with_noun("jumper")}"
  ui.panel(title, height: :fill, padding: (1, 0), () => {
    ui.scroll_list("changes", changes.size, at => item(changes[at], app.picker.plan.room))
  })

  ui.label("Up, Down, Page Up and Page Down scroll the list.", style: Style { dim: true })

  // This isn't Enter, since a second one at the end of the command would hide the list unread.
  if ui.is_pressed(:escape, help: "go on") { app.start_picking() }
  if ui.is_pressed(:char('q'), mods: :ctrl, help: "quit") { ui.quit() }

  // Left alone, Ctrl-Z would suspend the program for someone who meant to undo.
  _ = ui.is_pressed(:char('z'), mods: :ctrl)
  ui.key_help()
}

// Everything here wraps, so that none of it is cut short.
fn item(change: Change, room: Room) {
  ui.column(() => {
    ui.text("{change.number}. {change.was.first} to {change.was.second}", style: Style {
      bold: true,
    })

    ui.column(padding: (2, 0), () => match change.now {
      :dropped(obstacle) =>
        ui.text("Dropped: {explain(obstacle, room)}.", style: Style { color: :red })
      :kept(today) => for difference in differences(change.was, today) {
        show_difference(difference, change.was, today)
      }
    })
  })
}

fn show_difference(difference: Difference, was: Entry, today: Jumper) {
  match difference {
    :length => ui.text("Jumper: was {mm(was.length_mm)}, now {mm(today.length_mm)}")
    :tray_path => ui.text("Tray path: was {mm(was.path_mm)}, now {mm(today.path_mm)}")
    :route => {
      ui.text("Old route: {was.route}")
      ui.text("New route: {along(today.route)}")
    }
  }
}

fn explain(obstacle: Obstacle, room: Room) -> Text {
  match obstacle {
    :missing(label) => "{label} is no longer in the room"
    :lit(port) => "{room.label(port)} is lit"
    :reserved(port, order_name) => "{room.label(port)} is reserved by {order_name}"
    :refused(:no_route) => "no tray route joins its ends"
    :refused(:out_of_reach(needed_mm)) => shortfall(needed_mm, room.stock_mm)
  }
}
