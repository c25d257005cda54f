import random
import ./generated { ModelJumper, ModelRoom }
import ./plan_file
import ./sample { plan_with, port_id }

test "a work order lists the jumpers in order, and counts each stock length" {
  plan =
    plan_with([("R3-PP1-P1", "R2-PP1-P2"), ("R1-PP1-P2", "R2-PP1-P1"), ("R1-PP1-P10", "R1-PP1-P3")])
  expect text(plan) == """
    Work order: 3 jumpers
    Slack: 250 mm at each end

    No.  From        To            Jumper  Tray path  Route
      1  R3-PP1-P1   R2-PP1-P2  10,000 mm   8,401 mm  R3 > R2
      2  R1-PP1-P2   R2-PP1-P1   3,000 mm   2,500 mm  R1 > R2
      3  R1-PP1-P10  R1-PP1-P3   2,000 mm   1,200 mm  R1

    Take from stock
    1 x   2,000 mm
    1 x   3,000 mm
    1 x  10,000 mm

    """
}

test "jumpers of one length are counted together" {
  plan = plan_with([("R1-PP1-P2", "R2-PP1-P1"), ("R2-PP1-P2", "R1-PP1-P3")])
  expect text(plan).ends_with("Take from stock\n2 x  3,000 mm\n")
}

test "an empty plan says so" { expect text(plan_with([])) == "Work order: 0 jumpers\n" }

test "in any room, the order reads back as the jumpers that were accepted and not undone" (
  seed: u64,
) {
  model = ModelRoom.new(seed)
  var plan = Plan.new(plan_file.parse(model.plan_text)), expected = List<ModelJumper>()
  var rng = random.new(seed), dark = model.ports.filter(port => not port.is_lit)
  rng.shuffle(edit dark)
  for at in 1..dark.size by 2 {
    (first, second) = (dark[at - 1].label, dark[at].label)
    if model.jumper(first, second) is some(accepted) {
      plan.accept(jumper.between(plan.room, port_id(plan.room, first), port_id(plan.room, second)))
      expected.push(accepted)
    }

    if rng.below(5) == 0 { expect (plan.undo() is none) == (expected.pop() is none) }
    model.expect_order(text(plan), expected)
  }
}
