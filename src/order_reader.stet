// Reads back a work order, whatever room it was written in.
import unicode
import ./work_order { Entry, WorkOrder }

pub type Unusable = not_whole | port_twice(label: Text)

// The heading, the slack and a blank line come before the jumpers' table.
const lines_above_table = 3

pub fn parse(text: Str) -> WorkOrder {
  // Nothing in the text is skipped, and nothing is missing from it.
  claim if succeeds { result.text() == text }
  claim if succeeds { has_no_port_twice(result.entries) }

  order = skim(text.lines()) else fail Unusable.not_whole
  if order.text() != text { fail Unusable.not_whole }
  check_ports(order.entries)
  order
}

// Picks out the slack and the entries. The rest of a whole order follows from those.
fn skim(lines: [Str]) -> WorkOrder? {
  // An order with no jumpers is just its heading, and doesn't state the slack.
  if lines.size <= lines_above_table { return WorkOrder { slack_mm: 0, entries: [] } }

  (_, slack_mm) = try cut_last_length(lines[1].trim_suffix(" at each end"))
  headings = lines[lines_above_table]
  var entries = List<Entry>()
  for row in lines[lines_above_table + 1..] {
    if row.is_empty() { break }
    entries.push(try skim_row(row, headings))
  }

  WorkOrder { slack_mm, entries }
}

// A name may have two spaces in it, or look like a length, so only the headings can say where a
// cell begins. They're ASCII, so their offsets are columns.
fn skim_row(row: Str, headings: Str) -> Entry? {
  (before_route, route) = try cut_at_column(row, try headings.find_bytes("Route"))
  (before_path, path_mm) = try cut_last_length(before_route)
  (ends, length_mm) = try cut_last_length(before_path)
  (before_second, second) = try cut_at_column(ends, try headings.find_bytes("To"))
  (_, first) = try cut_at_column(before_second, try headings.find_bytes("From"))
  Entry {
    first: try name(first),
    second: try name(second),
    length_mm,
    path_mm,
    route: try name(route),
  }
}

// Cuts just after the space that ends at this column. A count of letters wouldn't do, since a
// letter may be two columns wide, or have no width at all.
fn cut_at_column(line: Str, column: Int) -> (Str, Str)? {
  var offset = 0, width = 0
  for word in line.split(' ') {
    if width == column { return (line[..offset], line[offset..]) }
    offset += word.size + 1
    width += unicode.display_width(word) + 1
  }

  none
}

// Takes a length such as "7,000 mm" off the end of the text.
fn cut_last_length(text: Str) -> (Str, Int)? {
  (before, number) = (try text.trim_end().strip_suffix(" mm")).cut_last(' ')
  (before, try (try number).replace(",", "").parse_digits(10))
}

// `is_blank` would refuse a name of invisible characters, which an earlier version could write.
fn name(cell: Str) -> Text? {
  if cell.trim().is_empty() { none } else { cell.trim() }
}

fn check_ports(entries: [Entry]) {
  claim succeeds == has_no_port_twice(entries)

  var seen = Set<Text>()
  for at, entry in entries {
    invariant has_no_port_twice(entries[..at])
    invariant every key: Text {
      seen.has(key) == any done in 0..at { has_end(entries[done], key) }
    }

    if not seen.add(unicode.name_key(entry.first)) { fail Unusable.port_twice(entry.first) }
    if not seen.add(unicode.name_key(entry.second)) { fail Unusable.port_twice(entry.second) }
  }
}

// Labels are compared as a room compares them, in any case.
pub spec fn has_no_port_twice(entries: [Entry]) -> Bool {
  every later, entry in entries {
    unicode.name_key(entry.first) != unicode.name_key(entry.second) and every earlier in 0..later {
      not has_end(entries[earlier], unicode.name_key(entry.first))
        and not has_end(entries[earlier], unicode.name_key(entry.second))
    }
  }
}

spec fn has_end(entry: Entry, key: Text) -> Bool {
  unicode.name_key(entry.first) == key or unicode.name_key(entry.second) == key
}
