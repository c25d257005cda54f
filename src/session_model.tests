// A slow, plain model of a session. It uses none of the program.
import ./generated { ModelJumper, ModelRoom }
import ./pointing_model { folded, model_pointed_at }

pub type Step =
  | type_text(Text)
  | backspace
  | move(keys: Text)
  | enter
  | escape
  | undo
  | take_out
  | put_back
  | write

// A session in the words of SPEC.md, README.md and NOTES.md.
pub data Model {
  room: ModelRoom,
  typed: Text = "",
  first: Text? = none,
  proposal: ModelJumper? = none,
  jumpers: List<ModelJumper> = [],
  // Those that were taken out or undone, each with the number that it had.
  removed: List<(Int, ModelJumper)> = [],
  written: List<ModelJumper>? = none,
  // What the screen has to say, if the last step was Ctrl-X or Ctrl-R.
  answer: Text? = none,
  // The other orders, each with its name.
  others: List<(Text, List<ModelJumper>)> = [],
  // The reopened order, while it says something else than the plan's order would.
  stale_order: Text? = none,
}

pub fn Model.reserved_by(self, label: Str) -> Text? {
  for (name, jumpers) in @others {
    ends = jumpers.flat_map(jumper => [jumper.first.lower_ascii(), jumper.second.lower_ascii()])
    if ends.has(label.lower_ascii()) { return name }
  }

  none
}

pub fn Model.can_choose(self, label: Str) -> Bool {
  not @room.port(label).is_lit
    and @reserved_by(label) is none
    and label != @first
    and not @jumpers.any(jumper => label == jumper.first or label == jumper.second)
}

pub fn Model.offered(self) -> List<Text> {
  pointed_at = @pointed_at()
  @room.ports.map(port => copy port.label).filter(label => {
    is_similar = folded(@typed).words().all(word => has_in_order(folded(label).bytes, word.bytes))
    @can_choose(label) and (is_similar or pointed_at.has(label))
  })
}

fn has_in_order<T: Equal + Copy>(items: [T], wanted: [T]) -> Bool {
  var matched = 0
  for item in items {
    if wanted.get(matched) == item { matched += 1 }
  }

  matched == wanted.size
}

pub fn Model.pointed_at(self) -> List<Text> {
  model_pointed_at(@room.ports.map(port => copy port.label), @typed)
}

pub fn Model.warning(self) -> Text? {
  pointed_at = @pointed_at()
  if pointed_at.any(label => @can_choose(label)) { return none }

  @why_taken(try pointed_at.first())
}

fn Model.why_taken(self, label: Str) -> Text {
  if @room.port(label).is_lit { return "{label} is already lit." }
  if @reserved_by(label) is some(name) { return "{label} is reserved by {name}." }
  if label == @first { "{label} is the first end." } else { "{label} is already in the plan." }
}

// `selected` is the label that was drawn as selected when the key was pressed, or else is empty.
pub fn Model.take_step(edit self, step: Step, is_searching: Bool, selected: Str, is_on_top: Bool) {
  @answer = none
  if @proposal is some(proposal) {
    if step is :enter {
      @jumpers.push(proposal)
      (@first, @typed) = (none, "")
    }

    if step is :enter | :escape { @proposal = none }
    return
  }

  match step {
    :type_text(text) => if is_searching { @typed.add(text) }
    :backspace => if is_searching { _ = @typed.pop() }
    :move(_) => {}
    :enter => if not selected.is_empty() and not (is_on_top and @warning() is not none) {
      @choose(selected)
    }
    :escape => if @typed.is_empty() { @first = none } else { @typed = "" }
    :undo => if @jumpers.pop() is some(last) { @removed.push((@jumpers.size + 1, last)) }
    :take_out => @answer = @take_out()
    :put_back => @answer = @put_back()
    :write => (@written, @stale_order) = (@jumpers, none)
  }
}

fn Model.take_out(edit self) -> Text {
  pointed_at = @pointed_at()
  for at, jumper in copy @jumpers {
    if pointed_at == [copy jumper.first] or pointed_at == [copy jumper.second] {
      @jumpers.retain(other => other != jumper)
      @removed.push((at + 1, jumper))
      return "Took out {jumper.first} to {jumper.second}."
    }
  }

  "Type one end of a jumper in the plan."
}

fn Model.put_back(edit self) -> Text {
  if @removed.is_empty() { return "There's no jumper to put back." }

  ends = @jumpers.flat_map(jumper => [copy jumper.first, copy jumper.second])
  var next = @removed.size - 1
  for at, (_, jumper) in @removed {
    if not ends.has(jumper.first) and not ends.has(jumper.second) { next = at }
  }

  (number, jumper) = copy @removed[next]
  for label in [copy jumper.first, copy jumper.second] {
    if not @can_choose(label) {
      return "Can't put back {jumper.first} to {jumper.second}: {@why_taken(label)}"
    }
  }

  _ = @removed.remove(next)
  earlier = @jumpers.first_items(number - 1)
  @jumpers = earlier + [copy jumper] + @jumpers[earlier.size..]
  "Put back {jumper.first} to {jumper.second}."
}

fn Model.choose(edit self, label: Str) {
  if @first is some(first) {
    @proposal = @room.jumper(first, label)
  } else {
    (@first, @typed) = (label, "")
  }
}
