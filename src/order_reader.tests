import random
import ./sample { monday_text }

test "an order's slack and jumpers are read back" {
  order = parse(monday_text)
  expect order.slack_mm == 300 and order.entries.size == 3
  expect order.entries[1] == Entry {
    first: "R13-PP1-P2",
    second: "R23-PP1-P6",
    length_mm: 5000,
    path_mm: 4400,
    route: "R13 > East > R23",
  }
}

test "an order with no jumpers is read back" {
  expect parse("Work order: 0 jumpers\n").entries.is_empty()
}

test "an order that's cut short anywhere is refused" {
  for size in 0..monday_text.size { expect parse(monday_text[..size]) fails :not_whole }
}

test "an order with a line added or taken out is refused" {
  var lines = monday_text.lines()
  at = each(0..=lines.size)
  if at < lines.size and each(false, true) {
    _ = lines.remove(at)
  } else {
    lines.insert(at, each("Done up to 2", ""))
  }

  expect parse(lines.join("\n") + "\n") fails :not_whole
}

test "an order that doesn't agree with itself, or is laid out another way, is refused" {
  (was, now) = each(
    ("3 jumpers", "2 jumpers"),
    ("  2  R13", "  4  R13"),
    ("1 x  2,000", "2 x  2,000"),
    ("7,000 mm   5", "8,000 mm   5"),
    ("5,250", "52,50"),
    ("5,250", "9".repeat(30)),
    ("R13-PP1-P2", " ".repeat(10)),
    ("R11 > R12", ""),
    ("R11 > R12", "R11 > R12 "),
    ("each end", "each end (ask Ann)"),
    ("\n", "\r\n"),
    ("Work", "\u{feff}Work"),
  )
  expect parse(monday_text.replace(was, now)) fails :not_whole
}

test "an order that has a port twice, in any case, is refused" {
  label = each("R13-PP1-P2", "r23-pp1-p5", "R11-PP1-P3")
  expect parse(monday_text.replace("R12-PP1-P5", label)) fails :port_twice(label)
}

// Some look like the table's own text. Some are wide, have no width or join their neighbors. An
// earlier version allowed the invisible ones in a name.
const pieces: List<Text> = [
  "A",
  "1",
  "-",
  " ",
  "  ",
  "     ",
  " > ",
  "1,000 mm",
  "  2,000 mm  ",
  "To",
  "Route",
  "Take from stock",
  "東",
  "\u{301}",
  "\u{a0}",
  "\u{3000}",
  "\u{600}",
  "👩",
  "\u{1f3fb}",
  "\u{1f1e9}",
  "❤",
  "\u{1100}",
  "\u{200d}",
  "\u{fe0f}",
  "\u{20e3}",
  "\u{feff}",
]

fn some_name(edit rng: random.Rng) -> Text {
  loop {
    joined = List.filled_by(1 + rng.below(6), _ => copy pieces[rng.below(pieces.size)]).join("")
    if not unicode.trim(joined).is_empty() { return unicode.trim(joined) }
  }
}

fn some_length(edit rng: random.Rng) -> Int { rng.below([1, 1000, 100_000, 1 << 32][rng.below(4)]) }

fn some_order(edit rng: random.Rng, count: Size) -> WorkOrder {
  entries = List.filled_by(count, at => Entry {
    first: "{some_name(edit rng)}-F{at}F{some_name(edit rng)}",
    second: "{some_name(edit rng)}-S{at}S{some_name(edit rng)}",
    length_mm: some_length(edit rng),
    path_mm: some_length(edit rng),
    route: some_name(edit rng),
  })

  WorkOrder { slack_mm: some_length(edit rng), entries }
}

test "every order is read back as it was written, whatever its names" (seed: u64) {
  var rng = random.new(seed)
  for count in [1, 1, 1, 2, 3, 12] {
    order = some_order(edit rng, count)
    expect parse(order.text()) == order
  }
}

test "an order is read back when its numbers are wider than their heading" {
  var rng = random.new(1)
  order = some_order(edit rng, 1000)
  expect parse(order.text()) == order
}

test "a damaged order never causes a panic" (seed: u64, inserted: Text) {
  var rng = random.new(seed), letters = some_order(edit rng, 3).text().char_list()
  at = rng.below(letters.size)
  letters.remove_range(at, min(at + rng.below(4), letters.size))
  damaged = letters.map(letter => "{letter}")
  _ = parse(damaged[..at].join("") + inserted + damaged[at..].join("")) catch _ { return }
}
