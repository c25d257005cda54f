// The work order: a plan as plain text, to print and take into the room.
import unicode
import ./jumper { Jumper }
import ./plan { Plan }
import ./wording { along, mm }

pub fn text(plan: Plan) -> Text {
  jumpers = plan.jumpers.values[..]
  heading = "Work order: {jumpers.size.with_noun("jumper")}\n"
  if jumpers.is_empty() { return heading }

  slack = "Slack: {mm(plan.room.slack_mm)} at each end\n"
  "{heading}{slack}\n{jumper_table(plan)}\nTake from stock\n{stock_table(jumpers)}"
}

fn jumper_table(plan: Plan) -> Text {
  var rows: List<List<Text>> = [["No.", "From", "To", "Jumper", "Tray path", "Route"]]
  for at, jumper in plan.jumpers.values {
    rows.push([
      "{at + 1}",
      plan.room.label(jumper.first),
      plan.room.label(jumper.second),
      mm(jumper.length_mm),
      mm(jumper.path_mm),
      along(jumper.route),
    ])
  }

  unicode.format_table(rows, [:right, :left, :left, :right, :right])
}

fn stock_table(jumpers: [Jumper]) -> Text {
  var counts = Map<Int, Int>()
  for length_mm in jumpers.map(jumper => jumper.length_mm).sorted() { counts.increment(length_mm) }

  var rows = List<List<Text>>()
  for length_mm, count in counts { rows.push(["{count} x", mm(length_mm)]) }
  unicode.format_table(rows, [:right, :right])
}
