// Works out the jumper for a pair of ports.
import ./room { PortId, Room }
import ./stock { Length }
import ./trays { Route }

pub data Jumper {
  first: PortId,
  second: PortId,
  route: Route,
  // The route, and the drop at each end.
  path_mm: Int,
  // The path, and the slack at each end.
  needed_mm: Int,
  length_mm: Length,
}

pub spec fn Jumper.has_end(self, port: PortId) -> Bool { port == @first or port == @second }

pub type Refusal = no_route | out_of_reach(needed_mm: Int)

// Returns the shortest stock jumper that joins these ports, whether or not they're free.
pub fn between(room: Room, first: PortId, second: PortId) -> Jumper {
  proved require room.ports.has(first) and room.ports.has(second)
  claim if succeeds {
    result.first == first and result.second == second and fits(room, result)
  }

  claim succeeds == can_join(room, first, second)
  claim (fails Refusal.no_route) == every route: Route { not connects(room, first, second, route) }

  from = room.ports.at(first)
  to = room.ports.at(second)
  route = room.trays.shortest_route(from.tray_point, to.tray_point) else fail Refusal.no_route
  path_mm = from.drop_mm + route.length_mm + to.drop_mm
  needed_mm = path_mm + 2 * room.slack_mm
  length_mm =
    stock.shortest_that_reaches(room.stock_mm, needed_mm) else fail Refusal.out_of_reach(needed_mm)
  Jumper { first, second, route, path_mm, needed_mm, length_mm }
}

// Whether the route follows the room's trays from the first port's panel to the second's.
spec fn connects(room: Room, first: PortId, second: PortId, route: Route) -> Bool {
  room.ports.get(first) is some(from)
    and room.ports.get(second) is some(to)
    and route.leads(room.trays.listed, from.tray_point, to.tray_point)
}

// Whether the jumper takes the shortest route between its ports, and is the shortest in stock that
// reaches along it.
pub spec fn fits(room: Room, jumper: Jumper) -> Bool {
  room.ports.get(jumper.first) is some(from)
    and room.ports.get(jumper.second) is some(to)
    and jumper.route.is_shortest(room.trays.listed, from.tray_point, to.tray_point)
    and jumper.needed_mm == reach(room, jumper.first, jumper.second, jumper.route)
    and jumper.path_mm == jumper.needed_mm - 2 * room.slack_mm
    and stock.is_best_fit(room.stock_mm, jumper.needed_mm, jumper.length_mm)
}

// Whether some stock length reaches between the ports, along any route at all.
pub spec fn can_join(room: Room, first: PortId, second: PortId) -> Bool {
  any route: Route {
    connects(room, first, second, route)
      and any length in room.stock_mm { length >= reach(room, first, second, route) }
  }
}

// The technician's side of it: the jumper can be laid, and no shorter one in stock could be,
// whichever way it went.
pub proof fn is_neither_short_nor_wasteful(room: Room, jumper: Jumper) {
  require fits(room, jumper)
  claim connects(room, jumper.first, jumper.second, jumper.route)
    and jumper.length_mm >= reach(room, jumper.first, jumper.second, jumper.route)
  claim every route: Route {
    every length in room.stock_mm {
      length >= jumper.length_mm
        or not connects(room, jumper.first, jumper.second, route)
        or length < reach(room, jumper.first, jumper.second, route)
    }
  }
}

// All that a jumper has to cover, from one connector to the other.
spec fn reach(room: Room, first: PortId, second: PortId, route: Route) -> Int {
  at_end(room, first) + route.length_mm + at_end(room, second)
}

spec fn at_end(room: Room, end: PortId) -> Int {
  room.slack_mm + (room.ports.get(end)?.drop_mm else 0)
}
