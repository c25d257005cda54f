// A technician presses keys at random in a generated room, and goes by what's on the screen.
import random
import system { FakeDisk }
import ./app { App }
import ./desk { Desk }
import ./generated { ModelJumper, ModelRoom, cells, model_mm }
import ./keys
import ./order_reader
import ./other_orders { OtherOrder }
import ./plan_file
import ./pointing { folded, model_pointed_at }
import ./screen { Screen }

with Fs, Disk, FileInfo, FileControl = FakeDisk.new()

// The screen is low, so that the list of ports often has to scroll.
const screen_size = (100, 13)
const input_columns = 40
const port_rows = 7
const plan_rows = 9

type Step =
  | type_text(Text)
  | backspace
  | move(keys: Text)
  | enter
  | escape
  | undo
  | take_out
  | put_back
  | write

// How the technician chooses the next step.
type Manner = random | aimed | reworking

fn Step.keys(self) -> Text {
  match self {
    :type_text(text) | :move(text) => text
    :backspace => keys.backspace
    :enter => "\r"
    :escape => keys.escape
    :undo => keys.undo
    :take_out => keys.take_out
    :put_back => keys.put_back
    :write => keys.write
  }
}

const fragments: List<Text> = ["r", "R1", "p", "1", "2", "-", " ", "e", "p2 r", "11 "]

const moves: List<Text> = [keys.up, keys.down, keys.page_up, keys.page_down, keys.wheel_down]

// A session in the words of SPEC.md, README.md and NOTES.md.
data Model {
  room: ModelRoom,
  typed: Text = "",
  first: Text? = none,
  proposal: ModelJumper? = none,
  jumpers: List<ModelJumper> = [],
  // Those that were taken out or undone, each with the number that it had.
  removed: List<(Int, ModelJumper)> = [],
  written: List<ModelJumper>? = none,
  // What the screen has to say, if the last step was Ctrl-X or Ctrl-R.
  answer: Text? = none,
  // The other orders, each with its name.
  others: List<(Text, List<ModelJumper>)> = [],
  // The reopened order, while it says something else than the plan's order would.
  stale_order: Text? = none,
}

fn Model.some_step(self, edit rng: random.Rng, is_searching: Bool) -> Step {
  if not is_searching and rng.below(2) == 0 { return :move(keys.tab) }
  if @offered().is_empty() and not @typed.is_empty() and rng.below(2) == 0 { return :escape }

  match rng.below(43) {
    0..=4 => :type_text(fragments[rng.below(fragments.size)])
    5..=7 => :type_text(@room.ports[rng.below(@room.ports.size)].label)
    8 => :backspace
    9..=15 => :move(moves[rng.below(moves.size)])
    16..=17 => :move(keys.click(4 + rng.below(port_rows)))  // on one of the ports
    18 => :move(keys.tab)
    19..=21 => :escape
    22..=23 => :undo
    24..=26 => :write
    27 => :take_out
    28..=29 => :put_back
    else => :enter
  }
}

// Types something that's meant for one of the ports, and then mostly presses Enter.
fn Model.some_aimed_step(self, edit rng: random.Rng) -> Step {
  if @proposal is not none { return :enter }
  if @typed.is_empty() {
    return :type_text(some_spelling(edit rng, @room.ports[rng.below(@room.ports.size)].label))
  }

  match rng.below(10) {
    0..=3 => :escape
    4 => :undo
    5 => :move(keys.down)
    else => :enter
  }
}

// Adds jumpers, and takes out and puts back many of them.
fn Model.some_reworking_step(self, edit rng: random.Rng) -> Step {
  if @proposal is not none {
    return [Step.enter, :enter, :take_out, :put_back][rng.below(4)]
  }

  if not @typed.is_empty() {
    return [Step.take_out, :take_out, :put_back, :escape, :escape][rng.below(5)]
  }

  match rng.below(16) {
    0..=3 if @jumpers.size > 1 => {
      jumper = @jumpers[rng.below(@jumpers.size)]
      :type_text(
        some_spelling(edit rng, if rng.below(2) == 0 { jumper.first } else { jumper.second })
      )
    }
    4..=6 => :put_back
    7 => :undo
    8 => :write
    9 => :escape
    10 => :move(keys.down)
    else => :enter
  }
}

fn some_spelling(edit rng: random.Rng, label: Str) -> Text {
  var words =
    label.split('-').map(part => if rng.below(2) == 0 { part.lower_ascii() } else { copy part })
  if rng.below(3) == 0 { rng.shuffle(edit words) }
  if rng.below(4) == 0 { _ = words.remove(rng.below(words.size)) }
  for edit word in words {
    if rng.below(5) == 0 { word = numbers_in(word).map(number => "{number}").join(" ") }
  }

  words.join([" ", " ", "  ", "-", ""][rng.below(5)])
}

fn numbers_in(text: Str) -> List<Int> {
  digits = text.bytes.map(byte => if byte.is_digit() { byte } else { ' ' })
  digits.words().map(number => number.to_int() else panic("the number is too long"))
}

fn has_in_order<T: Equal + Copy>(items: [T], wanted: [T]) -> Bool {
  var matched = 0
  for item in items {
    if wanted.get(matched) == item { matched += 1 }
  }

  matched == wanted.size
}

fn Model.reserved_by(self, label: Str) -> Text? {
  for (name, jumpers) in @others {
    ends = jumpers.flat_map(jumper => [jumper.first.lower_ascii(), jumper.second.lower_ascii()])
    if ends.has(label.lower_ascii()) { return name }
  }

  none
}

fn Model.can_choose(self, label: Str) -> Bool {
  not @room.port(label).is_lit
    and @reserved_by(label) is none
    and label != @first
    and not @jumpers.any(jumper => label == jumper.first or label == jumper.second)
}

fn Model.offered(self) -> List<Text> {
  pointed_at = @pointed_at()
  @room.ports.map(port => copy port.label).filter(label => {
    is_similar = folded(@typed).words().all(word => has_in_order(folded(label).bytes, word.bytes))
    @can_choose(label) and (is_similar or pointed_at.has(label))
  })
}

fn Model.pointed_at(self) -> List<Text> {
  model_pointed_at(@room.ports.map(port => copy port.label), @typed)
}

fn Model.warning(self) -> Text? {
  pointed_at = @pointed_at()
  if pointed_at.any(label => @can_choose(label)) { return none }

  @why_taken(try pointed_at.first())
}

fn Model.why_taken(self, label: Str) -> Text {
  if @room.port(label).is_lit { return "{label} is already lit." }
  if @reserved_by(label) is some(name) { return "{label} is reserved by {name}." }
  if label == @first { "{label} is the first end." } else { "{label} is already in the plan." }
}

// `selected` is the label that was drawn as selected when the key was pressed, or else is empty.
fn Model.take_step(edit self, step: Step, is_searching: Bool, selected: Str, is_on_top: Bool) {
  @answer = none
  if @proposal is some(proposal) {
    if step is :enter {
      @jumpers.push(proposal)
      (@first, @typed) = (none, "")
    }

    if step is :enter | :escape { @proposal = none }
    return
  }

  match step {
    :type_text(text) => if is_searching { @typed.add(text) }
    :backspace => if is_searching { _ = @typed.pop() }
    :move(_) => {}
    :enter => if not selected.is_empty() and not (is_on_top and @warning() is not none) {
      @choose(selected)
    }
    :escape => if @typed.is_empty() { @first = none } else { @typed = "" }
    :undo => if @jumpers.pop() is some(last) { @removed.push((@jumpers.size + 1, last)) }
    :take_out => @answer = @take_out()
    :put_back => @answer = @put_back()
    :write => (@written, @stale_order) = (@jumpers, none)
  }
}

fn Model.take_out(edit self) -> Text {
  pointed_at = @pointed_at()
  for at, jumper in copy @jumpers {
    if pointed_at == [copy jumper.first] or pointed_at == [copy jumper.second] {
      @jumpers.retain(other => other != jumper)
      @removed.push((at + 1, jumper))
      return "Took out {jumper.first} to {jumper.second}."
    }
  }

  "Type one end of a jumper in the plan."
}

fn Model.put_back(edit self) -> Text {
  if @removed.is_empty() { return "There's no jumper to put back." }

  ends = @jumpers.flat_map(jumper => [copy jumper.first, copy jumper.second])
  var next = @removed.size - 1
  for at, (_, jumper) in @removed {
    if not ends.has(jumper.first) and not ends.has(jumper.second) { next = at }
  }

  (number, jumper) = copy @removed[next]
  for label in [copy jumper.first, copy jumper.second] {
    if not @can_choose(label) {
      return "Can't put back {jumper.first} to {jumper.second}: {@why_taken(label)}"
    }
  }

  _ = @removed.remove(next)
  earlier = @jumpers.first_items(number - 1)
  @jumpers = earlier + [copy jumper] + @jumpers[earlier.size..]
  "Put back {jumper.first} to {jumper.second}."
}

fn Model.choose(edit self, label: Str) {
  if @first is some(first) {
    @proposal = @room.jumper(first, label)
  } else {
    (@first, @typed) = (label, "")
  }
}

fn Model.expect_proposal(self, screen: Screen, proposal: ModelJumper) {
  expect screen.proposes("From", proposal.first) and screen.proposes("To", proposal.second)
  expect screen.proposes("Tray path", model_mm(proposal.path_mm))
  expect screen.proposes("Needs", model_mm(proposal.path_mm + 2 * @room.slack_mm))
  expect screen.proposes("Jumper", model_mm(proposal.length_mm))
}

fn Model.expect_ports(self, screen: Screen, is_searching: Bool) {
  title = if @first is some(first) { "Second end, from {first}" } else { "First end" }
  expect screen.text().starts_with("╭ {title} ─")

  offered = @offered()
  if @typed.char_count() < input_columns {
    expect screen.typed() == if @typed.is_empty() { "Type part of a label" } else { @typed.trim() }
  } else {
    expect not screen.typed().is_empty() and @typed.trim().ends_with(screen.typed())
  }

  expect screen.count().starts_with("{offered.size} free port")

  listed = Set.of(screen.offered())
  expect listed.size == min(offered.size, port_rows) and Set.of(offered).has_all(listed)

  // Enter takes the selected row, so the technician has to be able to see which one that is.
  selected = screen.selected()
  expect if is_searching and not offered.is_empty() {
    listed.has(selected)
  } else {
    selected.is_empty()
  }
}

// The top row is a port that the text points at, or else the screen says why it can't be.
fn Model.expect_pointing(self, screen: Screen) {
  wanted = @pointed_at().filter(label => @can_choose(label))
  expect wanted.is_empty() or wanted.has(screen.top_row())
  expect notice(screen) == (@warning() else "")
}

fn notice(screen: Screen) -> Text { screen.lines()[screen_size.1 - 2] }

fn Model.expect_plan(self, screen: Screen) {
  expect screen.contains("Plan: {@jumpers.size} jumper")
  expect screen.contains(", not written")
    == (@stale_order is not none or @jumpers != (@written else []))

  shown = screen.plan_rows().map(row => row.join(", "))
  rows = @jumpers.map(jumper => "{jumper.first} to {jumper.second}, {model_mm(jumper.length_mm)}")
  expect shown.size == min(rows.size, plan_rows)
  expect any skipped in 0..=rows.size - shown.size { rows[skipped..skipped + shown.size] == shown }
}

fn Model.expect_file(self) {
  saved = Fs.files.get("order.txt")
  if @stale_order is some(order) {
    expect saved == order.bytes
    return
  }

  expect (saved is none) == (@written is none)
  if saved is some(order) and @written is some(jumpers) {
    @room.expect_order(order.utf8_lossy(), jumpers)
  }
}

fn new_desk(room: ModelRoom) -> Desk {
  Desk.new(plan_file.parse(room.plan_text), size: screen_size)
}

// Checks the screen and the file after every step, and returns the steps.
fn play(edit model: Model, take desk: Desk, seed: u64, manner: Manner = :random) -> List<Step> {
  var rng = random.new(seed), steps = List<Step>()
  var screen = desk.draw()
  for _ in 0..60 {
    step = match manner {
      :random => model.some_step(edit rng, desk.is_searching())
      :aimed => model.some_aimed_step(edit rng)
      :reworking => model.some_reworking_step(edit rng)
    }

    selected = screen.selected()
    offered_before = model.offered()
    refusal = if step is :enter and desk.is_searching() and desk.app.selected == 0 {
      model.warning()
    } else {
      none
    }

    model.take_step(step, desk.is_searching(), selected, is_on_top: desk.app.selected == 0)
    screen = desk.press(step.keys())
    steps.push(step)

    expect screen.contains("Add this jumper?") == (model.proposal is not none)
    if model.proposal is some(proposal) {
      model.expect_proposal(screen, proposal)
    } else {
      model.expect_ports(screen, desk.is_searching())
      model.expect_plan(screen)
      if step is :type_text(_) and desk.is_searching() { model.expect_pointing(screen) }
      if refusal is some(reason) { expect notice(screen) == "Refused: {reason}" }
      if model.answer is some(answer) { expect notice(screen) == answer }
    }

    // When the list changes, the selection mustn't stay at a position that's now another port's.
    if model.offered() != offered_before and desk.is_searching() {
      expect desk.app.selected == 0 and screen.selected() == screen.top_row()
    }

    model.expect_file()
  }

  steps
}

test "Enter takes the row that's selected, and the jumper that's shown is accepted and written" (
  seed: u64,
) {
  run_as_written()
  set_time_limit(120s)
  var model = Model { room: ModelRoom.new(seed) }
  steps = play(edit model, new_desk(model.room), seed)
  expect_same_when_hurried(model, steps)
}

// Keys that arrive together, as on a slow link, do the same.
fn expect_same_when_hurried(model: Model, steps: [Step]) {
  _ = Fs.files.swap_remove("order.txt")
  var hurried = new_desk(model.room)
  for step in steps { hurried.session.send_keys(step.keys()) }
  screen = hurried.draw()
  if model.proposal is some(proposal) {
    model.expect_proposal(screen, proposal)
  } else {
    model.expect_plan(screen)
  }

  model.expect_file()
}

test "the top row is a port that the text points at, or else Enter is refused" (seed: u64) {
  run_as_written()
  set_time_limit(120s)
  var model = Model { room: ModelRoom.new(seed) }
  _ = play(edit model, new_desk(model.room), seed, :aimed)
}

test "jumpers are taken out and put back in their places, and the others stay as they are" (
  seed: u64,
) {
  run_as_written()
  set_time_limit(120s)
  var model = Model { room: ModelRoom.new(seed) }
  steps = play(edit model, new_desk(model.room), seed, :reworking)
  expect_same_when_hurried(model, steps)
}

// Returns the order that a session writes after accepting these jumpers.
fn order_with(room: ModelRoom, jumpers: [ModelJumper]) -> Text {
  var app = App.new(plan_file.parse(room.plan_text), "scratch.txt")
  for jumper in jumpers {
    for label in [copy jumper.first, copy jumper.second] {
      app.search(label)
      app.choose_selected()
    }

    app.accept()
  }

  app.write_order()
  order = (Fs.files.swap_remove("scratch.txt") else panic("it wasn't written")).utf8_lossy()
  room.expect_order(order, jumpers)
  order
}

// Returns what becomes of a jumper today, or else how the reason for dropping it begins.
fn Model.work_out(self, was: ModelJumper) -> (ModelJumper?, Text) {
  var ends = List<Text>()
  for label in [copy was.first, copy was.second] {
    port = @room.ports.first_where(
      each_port => each_port.label.lower_ascii() == label.lower_ascii()
    ) else return (none, "{label} is no longer in the room.")
    if port.is_lit { return (none, "{port.label} is lit.") }
    if @reserved_by(label) is some(name) { return (none, "{port.label} is reserved by {name}.") }
    ends.push(port.label)
  }

  (@room.jumper(ends[0], ends[1]), "")
}

fn route_in(order: Str, at: Size) -> Text { cells(order.lines()[4 + at])[5] }

// Checks the list's rows against the order that was found, and the one that today's plan gives.
fn Model.expect_changes(self, rows: [Text], jumpers: [ModelJumper], found: Str, today: Str) {
  var expected = List<Text>(), kept = 0
  for at, was in jumpers {
    var details = List<Text>()
    (outcome, reason) = @work_out(was)
    if outcome is some(now) {
      if now.length_mm != was.length_mm {
        details.push("Jumper: was {model_mm(was.length_mm)}, now {model_mm(now.length_mm)}")
      }

      if now.path_mm != was.path_mm {
        details.push("Tray path: was {model_mm(was.path_mm)}, now {model_mm(now.path_mm)}")
      }

      (old_route, new_route) = (route_in(found, at), route_in(today, kept))
      if old_route != new_route {
        details.extend(["Old route: {old_route}", "New route: {new_route}"])
      }

      kept += 1
    } else {
      details.push("Dropped: {reason}")
    }

    if not details.is_empty() {
      expected += ["{at + 1}. {was.first} to {was.second}"] + details
    }
  }

  // The model doesn't say why a pair is refused.
  expect expected == rows.map(row => {
    is_refusal = row.starts_with("Dropped: it needs ") or row.starts_with("Dropped: no tray route")
    if is_refusal { "Dropped: " } else { copy row }
  })
}

test "a reopened order's jumpers are each kept or listed, and then the session is like any other" (
  seed: u64,
) {
  run_as_written()
  set_time_limit(120s)
  var rng = random.new(seed)
  earlier = ModelRoom.new(seed)
  jumpers = earlier.some_jumpers(edit rng, 5)
  found = order_with(earlier, jumpers)
  others =
    List.filled_by(rng.below(3), at => ("day{at}.txt", earlier.some_jumpers(edit rng, 1 + at)))

  var model = Model { room: earlier.some_days_later(edit rng), others }
  model.jumpers = jumpers.filter_map(was => model.work_out(was).0)
  today = order_with(model.room, model.jumpers)
  if today == found { model.written = model.jumpers } else { model.stale_order = found }

  var other_orders = List<OtherOrder>()
  for (name, reserved) in others {
    other_orders.push(OtherOrder { name, order: order_reader.parse(order_with(earlier, reserved)) })
  }

  Fs.files["order.txt"] = copy found.bytes
  room = plan_file.parse(model.room.plan_text)

  // This screen is tall enough for the whole list.
  var desk = Desk.reopen(room, order_reader.parse(found), other_orders, (100, 40))
  screen = desk.draw()
  is_listing = not screen.contains("First end")
  rows = if is_listing { screen.changes() } else { [] }
  expect is_listing == not rows.is_empty()
  model.expect_changes(rows, jumpers, found, today)

  if is_listing { desk.session.send_keys(keys.escape) }
  desk.session.resize(screen_size)
  model.expect_plan(desk.draw())
  _ = play(edit model, desk, seed, Manner.all[rng.below(Manner.all.size)])
}
