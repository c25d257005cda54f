// The lengths that jumpers are stocked in.

// A length from the plan file. The limit, some 4,000 km, is what the search for a route can take.
pub type Millimetres = Int where 0 <= it <= 4_294_967_295
pub type Length = Millimetres where it > 0

// Returns the shortest of `stock`, which may be in any order, that is at least `needed_mm`.
pub fn shortest_that_reaches(stock: [Length], needed_mm: Int) -> Length? {
  claim (result is none) == every length in stock { length < needed_mm }
  claim if result is some(chosen) { is_best_fit(stock, needed_mm, chosen) }

  stock.filter(length => length >= needed_mm).min()
}

// Whether `chosen` is in stock and reaches, and every shorter length falls short.
pub spec fn is_best_fit(stock: [Length], needed_mm: Int, chosen: Int) -> Bool {
  chosen >= needed_mm
    and (any length in stock { length == chosen })
    and every length in stock { length >= chosen or length < needed_mm }
}
