// Works out the jumper for a pair of ports.
import ./room { PortId, Room }
import ./stock { Length }
import ./trays { Route }

pub data Jumper {
  first: PortId,
  second: PortId,
  route: Route,
  // The route, and the drop at each end.
  path_mm: Int,
  // The path, and the slack at each end.
  needed_mm: Int,
  length_mm: Length,
}

pub spec fn Jumper.has_end(self, port: PortId) -> Bool { port == @first or port == @second }

pub type Refusal = no_route | out_of_reach(needed_mm: Int)

// Returns the shortest stock jumper that joins these ports, whether or not they're free.
pub fn between(room: Room, first: PortId, second: PortId) -> Jumper {
  proved require room.ports.has(first) and room.ports.has(second)
  claim if succeeds {
    result.first == first and result.second == second and fits(room, result)
  }

  claim succeeds == can_join(room, first, second)
  claim if route_between(room, first, second) is none { fails Refusal.no_route }

  route = route_between(room, first, second) else fail Refusal.no_route
  path_mm = room.ports.at(first).drop_mm + route.length_mm + room.ports.at(second).drop_mm
  needed_mm = path_mm + 2 * room.slack_mm
  length_mm =
    stock.shortest_that_reaches(room.stock_mm, needed_mm) else fail Refusal.out_of_reach(needed_mm)
  Jumper { first, second, route, path_mm, needed_mm, length_mm }
}

fn route_between(room: Room, first: PortId, second: PortId) -> Route? {
  room.trays.shortest_route(room.ports.at(first).tray_point, room.ports.at(second).tray_point)
}

// Whether the jumper is the shortest in stock that reaches along the route between its ports.
pub spec fn fits(room: Room, jumper: Jumper) -> Bool {
  room.ports.has(jumper.first)
    and room.ports.has(jumper.second)
    and route_between(room, jumper.first, jumper.second) == jumper.route
    and jumper.needed_mm == reach(room, jumper.first, jumper.second, jumper.route)
    and jumper.path_mm == jumper.needed_mm - 2 * room.slack_mm
    and stock.is_best_fit(room.stock_mm, jumper.needed_mm, jumper.length_mm)
}

// Whether there's a route between the ports, and some stock length reaches along it.
pub spec fn can_join(room: Room, first: PortId, second: PortId) -> Bool {
  room.ports.has(first)
    and room.ports.has(second)
    and route_between(room, first, second) is some(route)
    and any length in room.stock_mm { length >= reach(room, first, second, route) }
}

// All that a jumper has to cover, from one connector to the other.
spec fn reach(room: Room, first: PortId, second: PortId, route: Route) -> Int {
  at_end(room, first) + route.length_mm + at_end(room, second)
}

spec fn at_end(room: Room, end: PortId) -> Int {
  room.slack_mm + (room.ports.get(end)?.drop_mm else 0)
}
