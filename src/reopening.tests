import ./other_orders { OtherOrder, reservations }
import ./room_file { RoomFile }
import ./sample { example_file, monday, monday_text, other_order, port_id }
import ./work_order

// Carries Monday's order into the room that this plan file describes.
fn reopen(file: RoomFile, others: [OtherOrder] = []) -> (Plan, List<Change>) {
  room = file.room()
  var plan = Plan.new(room, reservations(room, others))
  changes = carry_over(edit plan, monday().entries)
  (plan, changes)
}

fn first_ends(plan: Plan) -> List<Text> {
  plan.jumpers.map(kept => copy plan.room.label(kept.first))
}

fn numbers(changes: [Change]) -> List<Int> { changes.map(change => change.number) }

test "in the same room, the plan is the order's and nothing has changed" {
  (plan, changes) = reopen(example_file())
  expect changes.is_empty() and work_order.text(plan) == monday_text
}

test "labels are matched in any case, and a new case isn't a change" {
  (plan, changes) = reopen(example_file().with_panel_renamed("R12-PP3", "r12-pp3"))
  expect changes.is_empty() and first_ends(plan) == ["r12-pp3-P17", "R13-PP1-P2", "R11-PP1-P3"]
}

test "a jumper gets the shortest stock length that reaches today, whether longer or shorter" {
  (file, lengths_mm, changed) = each(
    (example_file().with_slack(400), [7000, 7000, 3000], "[2, 3]"),
    (example_file().with_slack(250), [7000, 5000, 2000], "[]"),
    (example_file().with_stock([2000, 3000, 5000, 5850, 7000, 10000]), [5850, 5000, 2000], "[1]"),
  )
  (plan, changes) = reopen(file)
  expect plan.jumpers.map(kept => Int(kept.length_mm)) == lengths_mm
  expect "{numbers(changes)}" == changed
}

test "a new tray path or a new route is a change by itself" {
  (plan, changes) = reopen(example_file().with_drop("R12-PP3", 651))
  expect changes == [Change { number: 1, was: monday().entries[0], now: :kept(plan.jumpers[0]) }]
  expect numbers(reopen(example_file().with_point_renamed("East", "Ost")).1) == [1, 2]
}

test "a jumper is dropped if an end has left the room" {
  (plan, changes) = reopen(example_file().with_panel_renamed("R12-PP1", "R12-PP9"))
  expect first_ends(plan) == ["R12-PP3-P17", "R13-PP1-P2"]
  expect numbers(changes) == [3] and changes[0].now == :dropped(:missing("R12-PP1-P5"))
}

test "a jumper is dropped if either end is reserved, and its other end is free" {
  (taken, other_end) = each(("R13-PP1-P2", "R23-PP1-P6"), ("R23-PP1-P6", "R13-PP1-P2"))
  (plan, changes) = reopen(example_file(), [other_order("wed.txt", [("R21-PP2-P1", taken)])])
  expect first_ends(plan) == ["R12-PP3-P17", "R11-PP1-P3"] and numbers(changes) == [2]
  expect changes[0].now == :dropped(:reserved(port_id(plan.room, taken), "wed.txt"))
  expect plan.is_free(port_id(plan.room, other_end))
}

test "an end that's lit is called lit, even if it's reserved too" {
  file = example_file().with_lit("R23-PP1", "P6")
  (plan, changes) = reopen(file, [other_order("wed.txt", [("R21-PP2-P1", "R23-PP1-P6")])])
  expect numbers(changes) == [2]
    and changes[0].now == :dropped(:lit(port_id(plan.room, "R23-PP1-P6")))
}

test "a jumper is dropped if its pair would now be refused" {
  (file, refusal) = each(
    (example_file().with_stock([2000, 3000, 5000]), Refusal.out_of_reach(5850)),
    (example_file().with_panel_at("R12-PP3", "Attic"), Refusal.no_route),
  )
  (plan, changes) = reopen(file)
  expect first_ends(plan) == ["R13-PP1-P2", "R11-PP1-P3"]
  expect numbers(changes) == [1] and changes[0].now == :dropped(:refused(refusal))
}
