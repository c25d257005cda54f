// How lengths and routes are written, on the screen and on paper.
import ./trays { Route }

pub fn mm(length_mm: Int) -> Text { "{length_mm.with_commas()} mm" }

pub fn along(route: Route) -> Text { route.points.join(" > ") }
