// Which labels a text points at, worked out slowly from README.md's words. It uses none of the
// program, and É is the only letter outside ASCII that it knows.

pub fn folded(text: Str) -> Text { text.replace("É", "e").lower_ascii() }

// Returns the labels that pass the first of the three tests that any label passes.
pub fn model_pointed_at(labels: [Text], typed: Str) -> List<Text> {
  whole = labels.filter(label => label.lower_ascii() == typed.lower_ascii().trim())
  if not whole.is_empty() { return whole }

  wanted = parts(typed)
  if wanted.is_empty() { return [] }

  any_order = labels.filter(label => parts(label).sorted() == wanted.sorted())
  in_order = any_order.filter(label => parts(label) == wanted)
  if not in_order.is_empty() { return in_order }
  if not any_order.is_empty() { return any_order }
  if not has_number(symbols(typed)) { return [] }

  together = typed_symbols(typed)
  labels.filter(label => fits(symbols(label), together))
}

fn parts(text: Str) -> List<Text> {
  text.lower_ascii().replace("-", " ").words().map(part => copy part)
}

// Splits text into whole numbers and single characters.
fn symbols(text: Str) -> List<Text> {
  var found = List<Text>()
  for char in folded(text).chars {
    if not char.is_digit() or not has_number(found.last_items(1)) { found.push("") }
    found[found.size - 1].push_char(char)
  }

  found
}

fn has_number(symbols: [Text]) -> Bool { symbols.any(symbol => symbol.to_u64() is not none) }

// `is_joined` means that no number may come between this and the symbol before it.
data Typed { symbol: Text, is_joined: Bool }

fn typed_symbols(typed: Str) -> List<Typed> {
  var wanted = List<Typed>()
  for word in typed.replace("-", " - ").words() {
    together = symbols(word)
    for at, symbol in together {
      is_between_numbers =
        at > 0 and has_number(together[at - 1..at]) and has_number(together[at..])
      is_joined = at > 0 and has_number(together) and not is_between_numbers
      wanted.push(Typed { symbol, is_joined })
    }
  }

  wanted
}

// Tries every way of finding the typed symbols among the label's, in order.
fn fits(label: [Text], wanted: [Typed]) -> Bool {
  next = wanted.first() else return true
  any at in 0..label.size {
    (label[at] == next.symbol or is_padded(label[at], next.symbol))
      and not (next.is_joined and has_number(label[..at]))
      and fits(label[at + 1..], wanted[1..])
  }
}

fn is_padded(symbol: Str, typed: Str) -> Bool {
  typed.to_u64() is some(number) and symbol.to_u64() == number and symbol.size > typed.size
}
