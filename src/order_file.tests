import system { FakeDisk }
import tasks
import ./order_reader
import ./sample { plan_with }

with Fs, Disk, FileInfo, FileControl = FakeDisk.new()

fn short_plan() -> Plan { plan_with([("R1-PP1-P2", "R2-PP1-P1")]) }

fn long_plan() -> Plan {
  plan_with([("R1-PP1-P2", "R2-PP1-P1"), ("R2-PP1-P2", "R3-PP1-P1")])
}

fn lists(plan: Plan) -> Bool { Fs.files["order.txt"] == work_order.text(plan).bytes }

test "a second write replaces the first" {
  var order = OrderFile.new("order.txt")
  expect order.is_current(plan_with([])) and not order.is_current(long_plan())

  order.write(long_plan())
  expect lists(long_plan()) and not order.is_current(plan_with([]))

  order.write(short_plan())
  expect lists(short_plan()) and order.is_current(short_plan())
}

test "a file that someone else has made or edited is left alone" {
  var order = OrderFile.new("order.txt")
  if each(false, true) { order.write(short_plan()) }
  Fs.files["order.txt"] = copy "Ann's notes".bytes
  expect order.write(long_plan()) fails NotOurs {}
  expect Fs.files["order.txt"] == "Ann's notes"
}

// Returns whether a new session could write this plan.
fn writes_first(plan: Plan) -> Bool {
  var order = OrderFile.new("order.txt")
  order.write(plan) catch _ { return false }
  true
}

test "of two sessions that write at once, one is refused" {
  plans = [short_plan(), long_plan()]
  has_written = simulate(only: [], () => tasks.map_index(2, at => writes_first(plans[at])))
  expect has_written[0] != has_written[1]
  expect lists(plans[if has_written[0] { 0 } else { 1 }])
}

test "whatever the disk does, the order is whole, and can be written again" {
  var order = OrderFile.new("order.txt")
  order.write(short_plan())
  simulate(() => order.write(long_plan()) catch _ {})
  expect lists(long_plan()) or (lists(short_plan()) and not order.is_current(long_plan()))
  expect lists(short_plan()) or not order.is_current(short_plan())

  order.write(plan_with([]))
  expect lists(plan_with([]))
}

test "whatever the disk does to the first write, the next one succeeds" {
  var order = OrderFile.new("order.txt")
  simulate(() => order.write(long_plan()) catch _ {})
  order.write(short_plan())
  expect lists(short_plan())
}

test "an order that has been removed is written again" {
  var order = OrderFile.new("order.txt")
  order.write(short_plan())
  _ = Fs.files.swap_remove("order.txt")
  order.write(long_plan())
  expect lists(long_plan())
}

test "a power cut leaves the old order or the new one" {
  var order = OrderFile.new("order.txt")
  order.write(short_plan())
  Disk.power_loss_after = each(0..12)
  order.write(long_plan()) catch _ {}
  Disk.restart(each(0..4))
  expect lists(long_plan()) or (lists(short_plan()) and not order.is_current(long_plan()))
}

// Leaves the long plan's order in the file, as an earlier session would, and returns it.
fn yesterdays_order() -> WorkOrder {
  io.save("order.txt", work_order.text(long_plan()))
  order_reader.parse(io.read_text("order.txt"))
}

test "a reopened order is current just when the plan's order is the same, and can be replaced" {
  plan = each(long_plan(), short_plan(), plan_with([]))
  var order = OrderFile.reopened("order.txt", yesterdays_order(), plan)
  expect order.is_current(plan) == (plan.jumpers.size == 2) and lists(long_plan())

  order.write(short_plan())
  expect lists(short_plan()) and order.is_current(short_plan())
}

test "a reopened order that someone has changed is left alone, even if it's still an order" {
  var order = OrderFile.reopened("order.txt", yesterdays_order(), long_plan())
  changed = each("{work_order.text(long_plan())}Done up to 2\n", work_order.text(short_plan()), "")
  Fs.files["order.txt"] = copy changed.bytes
  expect order.write(long_plan()) fails NotOurs {}
  expect Fs.files["order.txt"] == changed
}

test "once a reopened order is replaced, a copy of it that someone puts back is left alone" {
  var order = OrderFile.reopened("order.txt", yesterdays_order(), long_plan())
  order.write(short_plan())
  _ = yesterdays_order()
  expect order.write(short_plan()) fails NotOurs {}
  expect lists(long_plan())
}

// Returns whether a session that has reopened this order could write this plan over it.
fn writes_over(found: WorkOrder, plan: Plan) -> Bool {
  var order = OrderFile.reopened("order.txt", found, long_plan())
  order.write(plan) catch _ { return false }
  true
}

test "of two sessions that reopen one order and write at once, one is refused" {
  (found, plans) = (yesterdays_order(), [short_plan(), plan_with([])])
  has_written = simulate(only: [], () => tasks.map_index(2, at => writes_over(found, plans[at])))
  expect has_written[0] != has_written[1]
  expect lists(plans[if has_written[0] { 0 } else { 1 }])
}

test "whatever the disk does, a reopened order is whole, and can be written again" {
  var order = OrderFile.reopened("order.txt", yesterdays_order(), long_plan())
  simulate(() => order.write(short_plan()) catch _ {})
  expect lists(short_plan()) or (lists(long_plan()) and not order.is_current(short_plan()))

  order.write(plan_with([]))
  expect lists(plan_with([]))
}
