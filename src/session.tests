// A technician presses keys at random in a generated room, and goes by what's on the screen.
import random
import system { FakeDisk }
import ./app { App }
import ./desk { Desk }
import ./generated { ModelJumper, ModelRoom }
import ./keys
import ./order_reader
import ./other_orders { OtherOrder }
import ./plan_file
import ./reopening_model { expect_changes, work_out }
import ./session_model { Model, Step }
import ./session_screen {
  expect_plan, expect_pointing, expect_ports, expect_proposal, notice, screen_size,
}
import ./session_steps { Manner, keys_for, some_step }

with Fs, Disk, FileInfo, FileControl = FakeDisk.new()

fn expect_file(model: Model) {
  saved = Fs.files.get("order.txt")
  if model.stale_order is some(order) {
    expect saved == order.bytes
    return
  }

  expect (saved is none) == (model.written is none)
  if saved is some(order) and model.written is some(jumpers) {
    model.room.expect_order(order.utf8_lossy(), jumpers)
  }
}

fn new_desk(room: ModelRoom) -> Desk {
  Desk.new(plan_file.parse(room.plan_text), size: screen_size)
}

// Checks the screen and the file after every step, and returns the steps.
fn play(edit model: Model, take desk: Desk, seed: u64, manner: Manner = :random) -> List<Step> {
  var rng = random.new(seed), steps = List<Step>()
  var screen = desk.draw()
  for _ in 0..60 {
    step = some_step(model, edit rng, manner, desk.is_searching())
    selected = screen.selected()
    offered_before = model.offered()
    refusal = if step is :enter and desk.is_searching() and desk.app.selected == 0 {
      model.warning()
    } else {
      none
    }

    model.take_step(step, desk.is_searching(), selected, is_on_top: desk.app.selected == 0)
    screen = desk.press(keys_for(step))
    steps.push(step)

    expect screen.contains("Add this jumper?") == (model.proposal is not none)
    if model.proposal is some(proposal) {
      expect_proposal(model, screen, proposal)
    } else {
      expect_ports(model, screen, desk.is_searching())
      expect_plan(model, screen)
      if step is :type_text(_) and desk.is_searching() { expect_pointing(model, screen) }
      if refusal is some(reason) { expect notice(screen) == "Refused: {reason}" }
      if model.answer is some(answer) { expect notice(screen) == answer }
    }

    // When the list changes, the selection mustn't stay at a position that's now another port's.
    if model.offered() != offered_before and desk.is_searching() {
      expect desk.app.selected == 0 and screen.selected() == screen.top_row()
    }

    expect_file(model)
  }

  steps
}

test "Enter takes the row that's selected, and the jumper that's shown is accepted and written" (
  seed: u64,
) {
  run_as_written()
  set_time_limit(120s)
  var model = Model { room: ModelRoom.new(seed) }
  steps = play(edit model, new_desk(model.room), seed)
  expect_same_when_hurried(model, steps)
}

// Keys that arrive together, as on a slow link, do the same.
fn expect_same_when_hurried(model: Model, steps: [Step]) {
  _ = Fs.files.swap_remove("order.txt")
  var hurried = new_desk(model.room)
  for step in steps { hurried.session.send_keys(keys_for(step)) }
  screen = hurried.draw()
  if model.proposal is some(proposal) {
    expect_proposal(model, screen, proposal)
  } else {
    expect_plan(model, screen)
  }

  expect_file(model)
}

test "the top row is a port that the text points at, or else Enter is refused" (seed: u64) {
  run_as_written()
  set_time_limit(120s)
  var model = Model { room: ModelRoom.new(seed) }
  _ = play(edit model, new_desk(model.room), seed, :aimed)
}

test "jumpers are taken out and put back in their places, and the others stay as they are" (
  seed: u64,
) {
  run_as_written()
  set_time_limit(120s)
  var model = Model { room: ModelRoom.new(seed) }
  steps = play(edit model, new_desk(model.room), seed, :reworking)
  expect_same_when_hurried(model, steps)
}

// Returns the order that a session writes after accepting these jumpers.
fn order_with(room: ModelRoom, jumpers: [ModelJumper]) -> Text {
  var app = App.new(plan_file.parse(room.plan_text), "scratch.txt")
  for jumper in jumpers {
    for label in [copy jumper.first, copy jumper.second] {
      app.search(label)
      app.choose_selected()
    }

    app.accept()
  }

  app.write_order()
  order = (Fs.files.swap_remove("scratch.txt") else panic("it wasn't written")).utf8_lossy()
  room.expect_order(order, jumpers)
  order
}

test "a reopened order's jumpers are each kept or listed, and then the session is like any other" (
  seed: u64,
) {
  run_as_written()
  set_time_limit(120s)
  var rng = random.new(seed)
  earlier = ModelRoom.new(seed)
  jumpers = earlier.some_jumpers(edit rng, 5)
  found = order_with(earlier, jumpers)
  others =
    List.filled_by(rng.below(3), at => ("day{at}.txt", earlier.some_jumpers(edit rng, 1 + at)))

  var model = Model { room: earlier.some_days_later(edit rng), others }
  model.jumpers = jumpers.filter_map(was => work_out(model, was).0)
  today = order_with(model.room, model.jumpers)
  if today == found { model.written = model.jumpers } else { model.stale_order = found }

  var other_orders = List<OtherOrder>()
  for (name, reserved) in others {
    other_orders.push(OtherOrder { name, order: order_reader.parse(order_with(earlier, reserved)) })
  }

  Fs.files["order.txt"] = copy found.bytes
  room = plan_file.parse(model.room.plan_text)

  // This screen is tall enough for the whole list.
  var desk = Desk.reopen(room, order_reader.parse(found), other_orders, (100, 40))
  screen = desk.draw()
  is_listing = not screen.contains("First end")
  rows = if is_listing { screen.changes() } else { [] }
  expect is_listing == not rows.is_empty()
  expect_changes(model, rows, jumpers, found, today)

  if is_listing { desk.session.send_keys(keys.escape) }
  desk.session.resize(screen_size)
  expect_plan(model, desk.draw())
  _ = play(edit model, desk, seed, Manner.all[rng.below(Manner.all.size)])
}
