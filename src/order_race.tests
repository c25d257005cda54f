// Another program, which doesn't wait for its turn, wants the work order's name too.
import sim
import server/scenarios { read_file, run_command, write_file }
import ./order_file { OrderFile }
import ./plan { Plan }
import ./sample { plan_with }
import ./work_order

fn some_plan() -> Plan { plan_with([("R1-PP1-P2", "R2-PP1-P1")]) }

fn first_write() -> u8 {
  var order = OrderFile.new("order.txt")
  order.write(some_plan()) catch _ { return 1 }
  0
}

// Returns whether the name was free.
fn makes_notes() -> Bool {
  if read_file("order.txt") is not none { return false }
  write_file("order.txt", "Ann's notes")
  true
}

test "a file that's made at any moment of the first write is left alone" with scenarios {
  scenarios.run(first_write, autostart: false, () => {
    operation = each(1..=40)
    (write, has_made_notes) =
      sim.pause_at_file_operation(operation, 1m, () => run_command(""), _ => makes_notes())
    if operation == 40 { expect has_made_notes is none }  // So no moment was left out.

    if has_made_notes == true {
      expect read_file("order.txt") == "Ann's notes" and write.exit_code == 1
    } else {
      expect read_file("order.txt") == work_order.text(some_plan()) and write.exit_code == 0
    }
  })
}
