// Which labels a text points at, worked out slowly from README.md's words. It uses none of the
// program, and É is the only letter outside ASCII that it knows.

pub fn folded(text: Str) -> Text { text.replace("É", "e").lower_ascii() }

// Returns the labels that pass the first of the three tests that any label passes.
pub fn model_pointed_at(labels: [Text], typed: Str) -> List<Text> {
  whole = labels.filter(label => label.lower_ascii() == typed.lower_ascii().trim())
  by_parts = labels.filter(label => {
    not parts(typed).is_empty() and parts(label).sorted() == parts(typed).sorted()
  })

  in_order = by_parts.filter(label => parts(label) == parts(typed))

  wanted = typed_symbols(typed)
  by_numbers = labels.filter(label => has_number(symbols(typed)) and fits(symbols(label), wanted))
  [whole, in_order, by_parts, by_numbers].first_where(passed => not passed.is_empty()) else []
}

fn parts(text: Str) -> List<Text> {
  text.lower_ascii().replace("-", " ").words().map(part => copy part)
}

// Splits text into whole numbers and single characters.
fn symbols(text: Str) -> List<Text> {
  var found = List<Text>()
  for char in folded(text).chars {
    if not char.is_digit() or not has_number(found.last_items(1)) { found.push("") }
    found[found.size - 1].push_char(char)
  }

  found
}

fn has_number(symbols: [Text]) -> Bool { symbols.any(symbol => symbol.to_u64() is not none) }

// `is_joined` means that no number may come between this and the symbol before it.
data Typed { symbol: Text, is_joined: Bool }

fn typed_symbols(typed: Str) -> List<Typed> {
  var wanted = List<Typed>()
  for word in typed.replace("-", " - ").words() {
    together = symbols(word)
    for at, symbol in together {
      is_between_numbers =
        at > 0 and has_number(together[at - 1..at]) and has_number(together[at..])
      is_joined = at > 0 and has_number(together) and not is_between_numbers
      wanted.push(Typed { symbol, is_joined })
    }
  }

  wanted
}

// Tries every way of finding the typed symbols among the label's, in order.
fn fits(label: [Text], wanted: [Typed]) -> Bool {
  next = wanted.first() else return true
  any at in 0..label.size {
    (label[at] == next.symbol or is_padded(label[at], next.symbol))
      and not (next.is_joined and has_number(label[..at]))
      and fits(label[at + 1..], wanted[1..])
  }
}

fn is_padded(symbol: Str, typed: Str) -> Bool {
  typed.to_u64() is some(number) and symbol.to_u64() == number and symbol.size > typed.size
}
