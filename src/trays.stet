// The room's cable trays, and the shortest way along them.
import graph
import ./stock { Length }

// A stretch of tray between two named points. Fiber may run along it either way.
pub data Tray { from: Text, to: Text, length_mm: Length }

// A way along the trays. `points` includes the one at each end.
pub data Route { points: List<Text>, length_mm: Int }

pub type Trays {
  // A point's number is its node in `network`, and its position in `names`.
  numbers: Map<Text, Size>,
  names: List<Text>,
  network: graph.Network,
  lengths_mm: List<u32>,
}

pub fn Trays.new(trays: [Tray]) -> Trays {
  var numbers = Map<Text, Size>(), edges = List<(Int, Int)>()
  for tray in trays {
    from = number_point(edit numbers, tray.from)
    to = number_point(edit numbers, tray.to)
    edges.push((from, to))
  }

  network = graph.Network.undirected(numbers.size, edges)
    else panic("every point has a number, and there are fewer than a billion")
  Trays {
    names: numbers.keys(),
    numbers,
    network,
    lengths_mm: trays.map(tray => u32(tray.length_mm)),
  }
}

fn number_point(edit numbers: Map<Text, Size>, name: Str) -> Size {
  next = numbers.size
  numbers.get_or_insert(name, next)
}

// Returns none if no trays join the two points. A point needs no tray to reach itself.
pub fn Trays.shortest_route(self, from: Str, to: Str) -> Route? {
  if from == to { return Route { points: [from], length_mm: 0 } }

  path = try @network.shortest_path(try @numbers.get(from), try @numbers.get(to), @lengths_mm)
  Route { points: path.nodes.map(node => copy @names[node]), length_mm: path.cost }
}
