fn tray(from: Str, to: Str, length_mm: Length) -> Tray { Tray { from, to, length_mm } }

test "the route is the shortest in millimetres, and not the one with the fewest trays" {
  trays = Trays.new([tray("A", "C", 901), tray("A", "B", 400), tray("C", "B", 500)])
  expect trays.shortest_route("A", "C") == Route { points: ["A", "B", "C"], length_mm: 900 }
  expect trays.shortest_route("C", "A") == Route { points: ["C", "B", "A"], length_mm: 900 }
}

test "there's no route between points that no trays join" {
  trays = Trays.new([tray("A", "B", 400), tray("C", "D", 500)])
  expect trays.shortest_route("A", "D") is none
  expect trays.shortest_route("A", "E") is none
}

test "a point reaches itself, even with no trays" {
  expect Trays.new([]).shortest_route("A", "A") == Route { points: ["A"], length_mm: 0 }
}

test "the longest trays add up exactly" {
  trays = Trays.new([tray("A", "B", 4_294_967_295), tray("B", "C", 4_294_967_295)])
  expect trays.shortest_route("A", "C")?.length_mm == 8_589_934_590
}

// There are few points, so that generated trays form loops and run side by side.
type Point = a | b | c | d | e | f

// Tries every way that doesn't pass a point twice.
fn plain_distance(
  trays: [(Point, Point, Length)],
  from: Point,
  to: Point,
  passed: [Point],
) -> Int? {
  if from == to { return 0 }

  var distances = List<Int>()
  for next in Point.all {
    if next == from or passed.has(next) { continue }
    step = plain_step(trays, from.name, next.name) else continue
    if plain_distance(trays, next, to, passed + [from]) is some(rest) {
      distances.push(step + rest)
    }
  }

  distances.min()
}

// Returns the length of the shortest single tray between two points.
fn plain_step(trays: [(Point, Point, Length)], from: Str, to: Str) -> Int? {
  var lengths = List<Int>()
  for (one, other, length) in trays {
    if (one.name == from and other.name == to) or (one.name == to and other.name == from) {
      lengths.push(length)
    }
  }

  lengths.min()
}

test "a route follows real trays, and none is shorter" (
  stretches: List<(Point, Point, Length)>,
  from: Point,
  to: Point,
) {
  trays = Trays.new(stretches.map(((one, other, length)) => tray(one.name, other.name, length)))
  found = trays.shortest_route(from.name, to.name)
  expect found?.length_mm == plain_distance(stretches, from, to, [])

  route = found else return
  expect route.points.first() == from.name and route.points.last() == to.name
  var walked = 0
  for at in 1..route.points.size {
    walked += plain_step(stretches, route.points[at - 1], route.points[at])
      else panic("no such tray")
  }

  expect walked == route.length_mm
}
