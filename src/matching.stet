// How typed letters and numbers are compared with a label's, both to point at it and to rank it.
import unicode
import extra/fuzzy { Query }

// With a capital in it, a query would match by case, and "R12 pp3" would find nothing.
pub fn query(typed: Str) -> Query { fuzzy.query(unicode.lower_simple(typed)) }

// A number is a whole run of the digits 0 to 9.
pub fn has_number(text: Str) -> Bool { text.bytes.any(byte => byte.is_digit()) }

// Returns what comes before the first number, that number, and what comes after it.
pub fn cut_at_number(text: Str) -> (Str, Str, Str) {
  (before, rest) = unicode.split_prefix_where(text, char => not char.is_digit())
  (digits, after) = unicode.split_prefix_where(rest, char => char.is_digit())
  (before, digits, after)
}

pub fn numbers_in(text: Str) -> List<Str> {
  var numbers = List<Str>(), rest = text
  while has_number(rest) {
    (_, number, later) = cut_at_number(rest)
    numbers.push(number)
    rest = later
  }

  numbers
}

// A label's number is compared with a typed one in two ways. Both take a typed 2 for 02 and not for
// 12, and they differ only over a leading zero that's typed.
//
// This one is for pointing, which decides what Enter refuses and Ctrl-X takes out. Every typed
// digit has to be in the number, or "p07" would point at PP10-P7 by way of the zero in 10.
pub fn has_typed_digits(number: Str, typed: Str) -> Bool {
  number.strip_suffix(typed) is some(padding) and padding.bytes.all(digit => digit == '0')
}

// This one is for ranking, which only puts the likelier ports first, so a typed 07 counts as 7.
pub fn has_same_value(number: Str, typed: Str) -> Bool { unpadded(number) == unpadded(typed) }

fn unpadded(number: Str) -> Str { number[number.bytes.skip(0, "0")..] }
