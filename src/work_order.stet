// The work order: a plan as plain text, to print and take into the room.
import unicode
import ./jumper { Jumper }
import ./plan { Plan }
import ./room { Room }
import ./wording { along, mm }

const jumper_headings: List<Text> = ["No.", "From", "To", "Jumper", "Tray path", "Route"]

pub fn text(plan: Plan) -> Text {
  // Both tables are in it whole.
  claim plan.jumpers.values.is_empty()
    or result.ends_with(jumper_table(plan) + "\nTake from stock\n" + stock_table(plan))

  heading = "Work order: {plan.jumpers.size().with_noun("jumper")}\n"
  if plan.jumpers.values.is_empty() { return heading }

  slack = "Slack: {mm(plan.room.slack_mm)} at each end\n"
  "{heading}{slack}\n{jumper_table(plan)}\nTake from stock\n{stock_table(plan)}"
}

fn jumper_table(plan: Plan) -> Text {
  unicode.format_table(jumper_rows(plan), [:right, :left, :left, :right, :right])
}

// Below the headings there's a row for each of the plan's jumpers, in order, and no other row.
fn jumper_rows(plan: Plan) -> List<List<Text>> {
  claim result.size == plan.jumpers.size() + 1 and result[0] == jumper_headings
  claim every at, jumper in plan.jumpers.values {
    is_row(plan.room, result[at + 1], at + 1, jumper)
  }

  var rows: List<List<Text>> = [jumper_headings]
  for at, jumper in plan.jumpers.values {
    invariant rows.size == at + 1 and rows[0] == jumper_headings

    // Each jumper so far has its row.
    invariant every done in 0..at {
      is_row(plan.room, rows[done + 1], done + 1, plan.jumpers.values[done])
    }

    rows.push([
      "{at + 1}",
      plan.room.label(jumper.first),
      plan.room.label(jumper.second),
      mm(jumper.length_mm),
      mm(jumper.path_mm),
      along(jumper.route),
    ])
  }

  rows
}

spec fn is_row(room: Room, row: [Text], number: Int, jumper: Jumper) -> Bool {
  row.size == 6
    and row[0] == signed_decimal(number)
    and row[1] == room.ports.get(jumper.first)?.label
    and row[2] == room.ports.get(jumper.second)?.label
    and row[3] == decimal_with_commas(jumper.length_mm) + " mm"
    and row[4] == decimal_with_commas(jumper.path_mm) + " mm"
    and row[5] == jumper.route.points.join(" > ")
}

fn stock_table(plan: Plan) -> Text {
  unicode.format_table(stock_rows(stock_counts(plan.jumpers.values)), [:right, :right])
}

fn stock_rows(counts: [(Int, Int)]) -> List<List<Text>> {
  claim result.size == counts.size
  claim every at, row in result {
    row.size == 2
      and row[0] == signed_decimal(counts[at].1) + " x"
      and row[1] == decimal_with_commas(counts[at].0) + " mm"
  }

  var rows = List<List<Text>>()
  for (length_mm, count) in counts { rows.push(["{count} x", mm(length_mm)]) }
  rows
}

// Returns each length that's needed, from the shortest, with how many jumpers have it.
fn stock_counts(jumpers: [Jumper]) -> List<(Int, Int)> {
  claim every (length_mm, count) in result {
    count > 0 and count == jumpers.count(jumper => jumper.length_mm == length_mm)
  }

  claim every jumper in jumpers {
    any (length_mm, _) in result { length_mm == jumper.length_mm }
  }

  claim every at in 1..result.size { result[at - 1].0 < result[at].0 }

  var lengths = jumpers.map(jumper => Int(jumper.length_mm)).sorted()
  lengths.dedup()
  lengths.map(length_mm => (length_mm, jumpers.count(jumper => jumper.length_mm == length_mm)))
}
