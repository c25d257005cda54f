// Draws the technician's next step in a generated session.
import random
import ./keys
import ./session_model { Model, Step }
import ./session_screen { port_rows }

// How the technician chooses the next step.
pub type Manner = random | aimed | reworking

pub fn some_step(model: Model, edit rng: random.Rng, manner: Manner, is_searching: Bool) -> Step {
  match manner {
    :random => some_random_step(model, edit rng, is_searching)
    :aimed => some_aimed_step(model, edit rng)
    :reworking => some_reworking_step(model, edit rng)
  }
}

const fragments: List<Text> = ["r", "R1", "p", "1", "2", "-", " ", "e", "p2 r", "11 "]

const moves: List<Text> = [keys.up, keys.down, keys.page_up, keys.page_down, keys.wheel_down]

fn some_random_step(model: Model, edit rng: random.Rng, is_searching: Bool) -> Step {
  if not is_searching and rng.below(2) == 0 { return :move(keys.tab) }
  if model.offered().is_empty() and not model.typed.is_empty() and rng.below(2) == 0 {
    return :escape
  }

  match rng.below(43) {
    0..=4 => :type_text(fragments[rng.below(fragments.size)])
    5..=7 => :type_text(model.room.ports[rng.below(model.room.ports.size)].label)
    8 => :backspace
    9..=15 => :move(moves[rng.below(moves.size)])
    16..=17 => :move(keys.click(4 + rng.below(port_rows)))  // on one of the ports
    18 => :move(keys.tab)
    19..=21 => :escape
    22..=23 => :undo
    24..=26 => :write
    27 => :take_out
    28..=29 => :put_back
    else => :enter
  }
}

// Types something that's meant for one of the ports, and then mostly presses Enter.
fn some_aimed_step(model: Model, edit rng: random.Rng) -> Step {
  if model.proposal is not none { return :enter }
  if model.typed.is_empty() {
    return :type_text(
      some_spelling(edit rng, model.room.ports[rng.below(model.room.ports.size)].label)
    )
  }

  match rng.below(10) {
    0..=3 => :escape
    4 => :undo
    5 => :move(keys.down)
    else => :enter
  }
}

// Adds jumpers, and takes out and puts back many of them.
fn some_reworking_step(model: Model, edit rng: random.Rng) -> Step {
  if model.proposal is not none {
    return [Step.enter, :enter, :take_out, :put_back][rng.below(4)]
  }

  if not model.typed.is_empty() {
    return [Step.take_out, :take_out, :put_back, :escape, :escape][rng.below(5)]
  }

  match rng.below(16) {
    0..=3 if model.jumpers.size > 1 => {
      jumper = model.jumpers[rng.below(model.jumpers.size)]
      :type_text(
        some_spelling(edit rng, if rng.below(2) == 0 { jumper.first } else { jumper.second })
      )
    }
    4..=6 => :put_back
    7 => :undo
    8 => :write
    9 => :escape
    10 => :move(keys.down)
    else => :enter
  }
}

fn some_spelling(edit rng: random.Rng, label: Str) -> Text {
  var words =
    label.split('-').map(part => if rng.below(2) == 0 { part.lower_ascii() } else { copy part })
  if rng.below(3) == 0 { rng.shuffle(edit words) }
  if rng.below(4) == 0 { _ = words.remove(rng.below(words.size)) }
  for edit word in words {
    if rng.below(5) == 0 { word = numbers_in(word).map(number => "{number}").join(" ") }
  }

  words.join([" ", " ", "  ", "-", ""][rng.below(5)])
}

fn numbers_in(text: Str) -> List<Int> {
  digits = text.bytes.map(byte => if byte.is_digit() { byte } else { ' ' })
  digits.words().map(number => number.to_int() else panic("the number is too long"))
}

pub fn keys_for(step: Step) -> Text {
  match step {
    :type_text(text) | :move(text) => text
    :backspace => keys.backspace
    :enter => "\r"
    :escape => keys.escape
    :undo => keys.undo
    :take_out => keys.take_out
    :put_back => keys.put_back
    :write => keys.write
  }
}
