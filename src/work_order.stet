// The work order: a plan as plain text, to print and take into the room.
import unicode
import ./jumper { Jumper }
import ./plan { Plan }
import ./room { Room }
import ./wording { along, mm }

// What a work order says of one jumper.
pub data Entry { first: Text, second: Text, length_mm: Int, path_mm: Int, route: Text }

// All that a work order says. It doesn't refer to a room, since it may be read in another one.
pub data WorkOrder { slack_mm: Int, entries: List<Entry> }

const jumper_headings: List<Text> = ["No.", "From", "To", "Jumper", "Tray path", "Route"]

pub fn text(plan: Plan) -> Text {
  claim result == WorkOrder.of(plan).text()

  WorkOrder.of(plan).text()
}

// There's an entry for each of the plan's jumpers, in order, and no other.
fn WorkOrder.of(plan: Plan) -> WorkOrder {
  claim result.slack_mm == plan.room.slack_mm and result.entries.size == plan.jumpers.size
  claim every at, jumper in plan.jumpers { result.entries[at].describes(plan.room, jumper) }

  entries = plan.jumpers.map(jumper => Entry {
    first: plan.room.label(jumper.first),
    second: plan.room.label(jumper.second),
    length_mm: jumper.length_mm,
    path_mm: jumper.path_mm,
    route: along(jumper.route),
  })

  WorkOrder { slack_mm: plan.room.slack_mm, entries }
}

spec fn Entry.describes(self, room: Room, jumper: Jumper) -> Bool {
  @first == room.ports.get(jumper.first)?.label
    and @second == room.ports.get(jumper.second)?.label
    and @length_mm == jumper.length_mm
    and @path_mm == jumper.path_mm
    and @route == jumper.route.points.join(" > ")
}

pub fn WorkOrder.text(self) -> Text {
  // Both tables are in it whole.
  claim @entries.is_empty()
    or result.ends_with(jumper_table(@entries) + "\nTake from stock\n" + stock_table(@entries))

  heading = "Work order: {@entries.size.with_noun("jumper")}\n"
  if @entries.is_empty() { return heading }

  slack = "Slack: {mm(@slack_mm)} at each end\n"
  "{heading}{slack}\n{jumper_table(@entries)}\nTake from stock\n{stock_table(@entries)}"
}

fn jumper_table(entries: [Entry]) -> Text {
  unicode.format_table(jumper_rows(entries), [:right, :left, :left, :right, :right])
}

// Below the headings there's a row for each entry, in order, and no other row.
fn jumper_rows(entries: [Entry]) -> List<List<Text>> {
  claim result.size == entries.size + 1 and result[0] == jumper_headings
  claim every at, entry in entries { is_row(result[at + 1], at + 1, entry) }

  var rows: List<List<Text>> = [jumper_headings]
  for at, entry in entries {
    // Each entry so far has its row.
    invariant every done in 0..at { is_row(rows[done + 1], done + 1, entries[done]) }

    rows.push([
      "{at + 1}",
      entry.first,
      entry.second,
      mm(entry.length_mm),
      mm(entry.path_mm),
      entry.route,
    ])
  }

  rows
}

spec fn is_row(row: [Text], number: Int, entry: Entry) -> Bool {
  row.size == 6
    and row[0] == signed_decimal(number)
    and row[1] == entry.first
    and row[2] == entry.second
    and row[3] == decimal_with_commas(entry.length_mm) + " mm"
    and row[4] == decimal_with_commas(entry.path_mm) + " mm"
    and row[5] == entry.route
}

fn stock_table(entries: [Entry]) -> Text {
  unicode.format_table(stock_rows(stock_counts(entries)), [:right, :right])
}

fn stock_rows(counts: [(Int, Int)]) -> List<List<Text>> {
  claim result.size == counts.size
  claim every at, row in result {
    row.size == 2
      and row[0] == signed_decimal(counts[at].1) + " x"
      and row[1] == decimal_with_commas(counts[at].0) + " mm"
  }

  var rows = List<List<Text>>()
  for (length_mm, count) in counts { rows.push(["{count} x", mm(length_mm)]) }
  rows
}

// Returns each length that's needed, from the shortest, with how many jumpers have it.
fn stock_counts(entries: [Entry]) -> List<(Int, Int)> {
  claim every (length_mm, count) in result {
    count > 0 and count == entries.count(entry => entry.length_mm == length_mm)
  }

  claim every entry in entries {
    any (length_mm, _) in result { length_mm == entry.length_mm }
  }

  claim every at in 1..result.size { result[at - 1].0 < result[at].0 }

  var lengths = entries.map(entry => entry.length_mm).sorted()
  lengths.dedup()
  lengths.map(length_mm => (length_mm, entries.count(entry => entry.length_mm == length_mm)))
}
