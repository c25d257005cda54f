// Drives the screen with no terminal. A test that uses a Desk has to provide a fake disk.
import system { FakeDisk }
import extra/term_ui as ui
import ./app { App }
import ./other_orders { OtherOrder }
import ./room { Room }
import ./sample { monday, monday_text, sample_room }
import ./screen { Screen }
import ./view
import ./work_order { WorkOrder }

pub type Desk { pub readonly app: App, pub session: ui.Session }

// Starts a new order, order.txt.
pub fn Desk.new(take room: Room, others: [OtherOrder] = [], size: (Int, Int) = (80, 24)) -> Desk {
  Desk { app: App.new(room, "order.txt", others), session: ui.Session.new(size) }
}

// Reopens order.txt, in which this order was `found`.
pub fn Desk.reopen(
  take room: Room,
  found: WorkOrder = monday(),
  others: [OtherOrder] = [],
  size: (Int, Int) = (80, 24),
) -> Desk {
  Desk { app: App.reopen(room, "order.txt", found, others), session: ui.Session.new(size) }
}

pub fn disk_with_monday() -> FakeDisk {
  var disk = FakeDisk.new()
  disk.files["order.txt"] = copy monday_text.bytes
  disk
}

// Sends the keys together, and returns the screen that results.
pub fn Desk.press(edit self, keys: Str) -> Screen {
  @session.send_keys(keys)
  @draw()
}

pub fn Desk.draw(edit self) -> Screen {
  frame = @session.render((edit provider) => with ui.View = edit provider { view.show(edit @app) })
  Screen { frame }
}

// Returns the screen after these keys, in a new session in the sample room.
pub fn screen_after(keys: Str) -> Screen {
  var desk = Desk.new(sample_room())
  desk.press(keys)
}

pub fn Desk.is_searching(self) -> Bool { @session.focused_name() != "plan" }

// Returns the labels of all the ports that are offered, whether or not they fit on the screen.
pub fn Desk.all_offered(self) -> List<Text> {
  @app.picker.offered.map(port => copy @app.label(port))
}

// Types the text and then Enter, which has to take no port, for a reason that's shown beforehand.
pub fn Desk.expect_refused(edit self, typed: Str, reason: Str) {
  first = @app.picker.first
  expect @press(typed).says(reason)
  expect @press("\r").says("Refused: {reason}")
  expect @app.picker.first == first and @app.picker.proposal is none
}

// Types the keys and then Enter, which has to choose this first end with no warning.
pub fn Desk.expect_chosen(edit self, keys: Str, label: Str) {
  expect not @press(keys).contains(" is ")
  expect @press("\r").contains("Second end, from {label} ")
}
