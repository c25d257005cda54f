// The room's cable trays, and the shortest way along them.
import graph
import ./stock { Length }

part trays_proof

// A stretch of tray between two named points. Fiber may run along it either way.
pub data Tray { from: Text, to: Text, length_mm: Length }

// A way along the trays. `points` includes the one at each end.
pub data Route { points: List<Text>, length_mm: Int }

spec fn Tray.joins(self, one: Text, other: Text) -> Bool {
  (@from == one and @to == other) or (@from == other and @to == one)
}

// Whether a tray joins each point to the next, and those trays' lengths add up to `length_mm`.
spec fn runs_along(trays: [Tray], points: [Text], length_mm: Int) -> Bool {
  if points.size < 2 { return points.size == 1 and length_mm == 0 }
  any tray in trays {
    tray.joins(points[0], points[1]) and runs_along(trays, points[1..], length_mm - tray.length_mm)
  }
}

// Whether fiber could really be laid along this route, from one point to the other.
pub spec fn Route.leads(self, trays: [Tray], from: Text, to: Text) -> Bool {
  @points.first() == from and @points.last() == to and runs_along(trays, @points, @length_mm)
}

// Whether this route leads from one point to the other, and no other that does is shorter.
pub spec fn Route.is_shortest(self, trays: [Tray], from: Text, to: Text) -> Bool {
  @leads(trays, from, to) and every other: Route {
    not other.leads(trays, from, to) or other.length_mm >= @length_mm
  }
}

pub type Trays {
  // A tray's position here is its edge's number in `network`.
  pub readonly listed: List<Tray>,
  // A point's number is its node in `network`, and its position in `names`.
  numbers: Map<Text, Size>,
  names: List<Text>,
  network: graph.Network,
  lengths_mm: List<u32>,
  // The numbers of each tray's two points, from which `network` was built.
  edges: ProofOnly<List<(Int, Int)>>,
}
  claim @network.graph.node_count == @names.size and @network.edge_count == @listed.size
  claim @lengths_mm == @listed.map(tray => u32(tray.length_mm))
  claim is_numbering(@numbers, @names)
  claim @edges.size == @listed.size
  claim every at, tray in @listed {
    @numbers.get(tray.from) == @edges[at].0 and @numbers.get(tray.to) == @edges[at].1
  }
  claim @network.has_only_edges(@edges, true)
  claim every at in 0..@edges.size {
    @network.has_numbered_edge(@edges[at].0, @edges[at].1, at)
      and @network.has_numbered_edge(@edges[at].1, @edges[at].0, at)
  }

spec fn is_numbering(numbers: Map<Text, Size>, names: [Text]) -> Bool {
  (every at, name in names { numbers.get(name) == at })
    and every name, number in numbers { names.get(number) == name }
}

pub fn Trays.new(trays: [Tray]) -> Trays {
  claim result.listed == trays

  var numbers = Map<Text, Size>(), names = List<Text>(), edges = List<(Int, Int)>()
  for done, tray in trays {
    invariant is_numbering(numbers, names) and edges.size == done
    invariant every at in 0..done {
      numbers.get(trays[at].from) == edges[at].0 and numbers.get(trays[at].to) == edges[at].1
    }

    from = number_point(edit numbers, edit names, tray.from)
    to = number_point(edit numbers, edit names, tray.to)
    edges.push((from, to))
  }

  network = graph.Network.undirected(names.size, edges)
    else panic("every point has a number, and there are fewer than a billion")
  Trays {
    listed: trays,
    names,
    numbers,
    network,
    lengths_mm: trays.map(tray => u32(tray.length_mm)),
    edges: proof_only(edges),
  }
}

fn number_point(edit numbers: Map<Text, Size>, edit names: List<Text>, name: Str) -> Size {
  proved require is_numbering(numbers, names)
  claim is_numbering(numbers, names) and numbers.get(name) == result
  claim every known, number in old numbers { numbers.get(known) == number }

  if numbers.get(name) is some(number) { return number }
  numbers[name] = names.size
  names.push(name)
  names.size - 1
}

// Returns none if no trays join the two points. A point needs no tray to reach itself.
pub fn Trays.shortest_route(self, from: Str, to: Str) -> Route? {
  claim match result {
    some(route) => route.is_shortest(@listed, from, to)
    none => every route: Route { not route.leads(@listed, from, to) }
  }

  proof routes_start_on_a_tray(self)
  if from == to { return Route { points: [from], length_mm: 0 } }

  start = try @numbers.get(from)

  // allow(slow-guard): it loops over one start.
  paths = @network.shortest_paths([start], @lengths_mm)
  proof no_route_beats_the_search(self, paths, from, to)

  var node = try @numbers.get(to), backward: List<Text> = [to]
  length_mm = try paths.cost(node)
  while node != start {
    invariant node < @names.size and paths.has_path(node)
    invariant backward.first() == to and backward.last() == @names[node]
    invariant runs_along(@listed, backward.reversed(), length_mm - paths.cost_spec(node))

    (previous, edge) = paths.last_step(node) else panic("only the start has no step before it")
    proof last_step_is_a_tray(self, paths, node, previous, edge)
    node = previous
    backward.push(@names[node])
  }

  Route { points: backward.reversed(), length_mm }
}
