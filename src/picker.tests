import random
import ./sample { room_of, sample_room }

fn Picker.label(self, port: PortId) -> Text { @plan.room.label(port) }

fn Picker.offered_labels(self) -> List<Text> { @offered.map(port => @label(port)) }

fn Picker.pick(edit self, typed: Str) {
  @search(typed)
  @choose(0)
}

test "a lit port isn't offered, even if its whole label is typed" {
  var picker = Picker.new(Plan.new(sample_room()))
  picker.search("R2-PP1-P3")
  expect picker.offered.is_empty()
}

test "a refused pair leaves the first end chosen" {
  var picker = Picker.new(Plan.new(sample_room()))
  picker.pick("r1 p2")
  expect picker.pick("r3-") fails jumper.Refusal.out_of_reach(10001)
  picker.pick("r2-")
  expect picker.proposal?.length_mm == 3000
}

test "going back drops the proposal, then the typed text, and then the first end" {
  var picker = Picker.new(Plan.new(sample_room()))
  picker.pick("r1 p2")
  picker.pick("r2-")
  picker.go_back()
  expect picker.proposal is none and picker.offered_labels() == ["R2-PP1-P1", "R2-PP1-P2"]
  picker.go_back()
  expect picker.first is not none and picker.offered.size == 6
  picker.go_back()
  expect picker.first is none and picker.offered.size == 7
}

// The sample room's ports that aren't lit, in the plan file's order.
const dark_labels: List<Text> = [
  "R1-PP1-P2", "R1-PP1-P3", "R1-PP1-P10", "R2-PP1-P1", "R2-PP1-P2", "R3-PP1-P1", "R4-PP1-P1",
]

// The jumper between two of the sample's racks, worked out by hand.
table expected_mm(lower_rack: Str, higher_rack: Str) -> Int? {
  "R1" | "R1" => 2000
  "R1" | "R2" => 3000
  "R2" | "R2" => 2000
  "R2" | "R3" => 10000
  _    | _    => none
}

// A session in SPEC.md's words, with labels in place of ids.
data Model { jumpers: List<(Text, Text, Int)> = [], first: Text? = none }

fn Model.offered_labels(self) -> List<Text> {
  dark_labels.filter(label => {
    label != @first and not @jumpers.any(((first, second, _)) => label == first or label == second)
  })
}

type Step = choose(u8) | choose_and_decline(u8) | go_back | undo

fn choose_in_both(edit picker: Picker, edit model: Model, number: u8, accepts: Bool) {
  labels = model.offered_labels()
  position = number % labels.size
  label = labels[position]
  first = model.first else {
    model.first = label
    return picker.choose(position)
  }

  racks = [first[..2], label[..2]].sorted()
  length_mm = expected_mm(racks[0], racks[1]) else {
    expect picker.choose(position) fails _
    return
  }

  picker.choose(position)
  if not accepts { return picker.go_back() }
  picker.accept()
  model.jumpers.push((first, label, length_mm))
  model.first = none
}

test "a session agrees with a plain model" (steps: List<Step>) {
  var picker = Picker.new(Plan.new(sample_room())), model = Model {}
  for step in steps {
    match step {
      :choose(number) | :choose_and_decline(number) => if not picker.offered.is_empty() {
        choose_in_both(edit picker, edit model, number, accepts: step is :choose(_))
      }
      :go_back => {
        picker.go_back()
        model.first = none
      }
      :undo => expect (picker.undo() is none) == (model.jumpers.pop() is none)
    }

    expect picker.offered_labels() == model.offered_labels()
    expect model.jumpers == picker.plan.jumpers.map(planned => {
      (picker.label(planned.first), picker.label(planned.second), Int(planned.length_mm))
    })
  }
}

fn shares_a_port(one: Jumper, other: Jumper) -> Bool {
  [one.first, one.second].any(port => port == other.first or port == other.second)
}

// With so few ports, a jumper that has left the plan soon has an end in another.
test "Ctrl-R brings back the latest jumper whose ports are free, and forgets no other" (seed: u64) {
  var rng = random.new(seed), picker = Picker.new(Plan.new(room_of([("A", "1 2 3 4 5 6 7 8", "")])))
  var jumpers = List<Jumper>(), removed = List<(Size, Jumper)>()
  for _ in 0..80 {
    match rng.below(3) {
      0 => if picker.offered.size >= 2 {
        for _ in 0..2 { picker.choose(rng.below(picker.offered.size)) }
        jumpers.push(picker.proposal else panic("any two ports can be joined"))
        picker.accept()
      }
      1 => if not jumpers.is_empty() {
        at = rng.below(jumpers.size)
        picker.search(picker.label(jumpers[at].first))
        _ = picker.take_out()
        picker.go_back()
        removed.push((at, jumpers.remove(at)))
      }
      else => {
        free =
          removed.find_last_where(((_, gone)) => not jumpers.any(kept => shares_a_port(kept, gone)))
        if free is some(latest) {
          (at, gone) = removed.remove(latest)
          jumpers.insert(min(at, jumpers.size), gone)
          expect picker.put_back() == gone
        } else {
          expect picker.put_back() fails _
        }
      }
    }

    expect picker.plan.jumpers == jumpers
    expect picker.plan.removed.map(removal => (removal.position, removal.jumper)) == removed
  }
}
