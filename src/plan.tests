import ./sample { port_id, sample_room }

fn Plan.add(edit self, first: Str, second: Str) {
  @accept(jumper.between(@room, port_id(@room, first), port_id(@room, second)))
}

fn Plan.taken_labels(self) -> List<Text> {
  taken = @room.ports.by_id.ids().filter(port => not @is_free(port))
  taken.map(port => copy @room.label(port))
}

test "at first, only the lit ports are taken" {
  expect Plan.new(sample_room()).taken_labels() == ["R1-PP1-P1", "R2-PP1-P3"]
}

test "a jumper takes both of its ports" {
  var plan = Plan.new(sample_room())
  plan.add("R1-PP1-P2", "R2-PP1-P1")
  expect plan.taken_labels() == ["R1-PP1-P1", "R1-PP1-P2", "R2-PP1-P1", "R2-PP1-P3"]
}

test "undo takes jumpers back from the last, and their ports can be used again" {
  var plan = Plan.new(sample_room())
  plan.add("R1-PP1-P2", "R2-PP1-P1")
  plan.add("R2-PP1-P2", "R3-PP1-P1")
  expect plan.undo()?.length_mm == 10000

  plan.add("R2-PP1-P2", "R1-PP1-P3")
  expect plan.undo()?.second == port_id(plan.room, "R1-PP1-P3")
  expect plan.undo()?.first == port_id(plan.room, "R1-PP1-P2")
  expect plan.undo() is none
  expect plan.taken_labels() == ["R1-PP1-P1", "R2-PP1-P3"]
}
