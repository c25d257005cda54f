// How lengths and routes are written, on the screen and on paper.
import ./stock { Length }
import ./trays { Route }

pub fn mm(length_mm: Int) -> Text { "{length_mm.with_commas()} mm" }

pub fn along(route: Route) -> Text { route.points.join(" > ") }

pub fn shortfall(needed_mm: Int, stock_mm: [Length]) -> Text {
  longest = stock_mm.max() else return "it needs {mm(needed_mm)}, and there are no stock lengths"
  "it needs {mm(needed_mm)}, and the longest in stock is {mm(longest)}"
}
