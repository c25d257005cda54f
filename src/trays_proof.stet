// Why the search's answer is a real route, and why none is shorter.
part of trays

// How far the search found a point to be from its start, or none if it didn't get there.
spec fn Trays.distance(self, paths: graph.ShortestPaths, point: Text) -> Int? {
  node = try @numbers.get(point)
  if paths.has_path(node) { paths.cost_spec(node) } else { none }
}

// Whether going `length_mm` on from `one` is no better than the search's own way to `other`.
spec fn Trays.is_no_shortcut(
  self,
  paths: graph.ShortestPaths,
  one: Text,
  other: Text,
  length_mm: Int,
) -> Bool {
  before = @distance(paths, one) else return true
  @distance(paths, other) is some(after) and after <= before + length_mm
}

// What the graph library promises of a search that has finished.
spec fn Trays.is_settled(self, paths: graph.ShortestPaths) -> Bool {
  every node in 0..@names.size {
    not paths.has_path(node)
      or (@network.out_edges_are_relaxed(paths, node, @lengths_mm)
        and (paths.cost_spec(node) == 0 or @network.has_valid_last_edge(paths, node, @lengths_mm)))
  }
}

// How many of the first `node_count` points are nearer to the start than `node` is.
spec fn count_nearer(paths: graph.ShortestPaths, node_count: Int, node: Int) -> Int {
  claim 0 <= result <= max(node_count, 0)

  if node_count <= 0 { return 0 }
  count_nearer(paths, node_count - 1, node)
    + if paths.cost_spec(node_count - 1) < paths.cost_spec(node) { 1 } else { 0 }
}

proof fn fewer_are_nearer(paths: graph.ShortestPaths, node_count: Int, near: Int, far: Int) {
  require paths.cost_spec(near) < paths.cost_spec(far)
  claim count_nearer(paths, node_count, near) + (if 0 <= near < node_count { 1 } else { 0 })
    <= count_nearer(paths, node_count, far)
}

// The library marks a point that it didn't reach with the largest Int, and no distance comes near
// that, since a route has at most one tray for each point that's nearer than its end.
proof fn distance_is_limited(trays: Trays, paths: graph.ShortestPaths, node: Size) {
  require trays.is_settled(paths), node < trays.names.size, paths.has_path(node)
  claim paths.cost_spec(node) <= count_nearer(paths, trays.names.size, node) * (1 << 32)
  decreases count_nearer(paths, trays.names.size, node)

  if paths.cost_spec(node) == 0 { return }
  (previous, edge) = paths.last_step(node) else return

  // The point before this one is one tray nearer.
  last_step_is_a_tray(trays, paths, node, previous, edge)
  fewer_are_nearer(paths, trays.names.size, previous, node)
  distance_is_limited(trays, paths, previous)
}

proof fn no_tray_is_a_shortcut(trays: Trays, paths: graph.ShortestPaths, at: Size) {
  require trays.is_settled(paths), at < trays.listed.size

  spec tray = trays.listed[at]
  claim trays.is_no_shortcut(paths, tray.from, tray.to, tray.length_mm)
  claim trays.is_no_shortcut(paths, tray.to, tray.from, tray.length_mm)

  (one, other) = trays.edges[at]

  // The search tried this tray from each end that it reached, and neither sum looks like "no path".
  if paths.has_path(one) { distance_is_limited(trays, paths, one) }
  if paths.has_path(other) { distance_is_limited(trays, paths, other) }
}

proof fn no_way_is_a_shortcut(
  trays: Trays,
  paths: graph.ShortestPaths,
  points: [Text],
  length_mm: Int,
) {
  require trays.is_settled(paths), runs_along(trays.listed, points, length_mm)
  claim trays.is_no_shortcut(paths, points[0], points[points.size - 1], length_mm)
  decreases points.size

  if points.size < 2 { return }
  at = trays.listed.find_where(tray => {
    tray.joins(points[0], points[1])
      and runs_along(trays.listed, points[1..], length_mm - tray.length_mm)
  }) else return

  no_tray_is_a_shortcut(trays, paths, at)
  no_way_is_a_shortcut(trays, paths, points[1..], length_mm - trays.listed[at].length_mm)
}

proof fn no_route_beats_the_search(trays: Trays, paths: graph.ShortestPaths, from: Text, to: Text) {
  require trays.is_settled(paths), trays.distance(paths, from) == 0
  claim every route: Route {
    if route.leads(trays.listed, from, to) {
      trays.distance(paths, to) is some(found) and found <= route.length_mm
    }
  } by {
    no_way_is_a_shortcut(trays, paths, route.points, route.length_mm)
  }
}

proof fn last_step_is_a_tray(
  trays: Trays,
  paths: graph.ShortestPaths,
  node: Size,
  previous: u32,
  edge: u32,
) {
  require node < trays.names.size, paths.last_step(node) == (previous, edge)
  require trays.network.has_valid_last_edge(paths, node, trays.lengths_mm)
  claim previous < trays.names.size and edge < trays.listed.size
  claim trays.listed[edge].joins(trays.names[previous], trays.names[node])
  claim paths.cost_spec(node) == paths.cost_spec(previous) + trays.listed[edge].length_mm
}

// This covers the answers that need no search.
proof fn routes_start_on_a_tray(trays: Trays) {
  claim every route: Route {
    if runs_along(trays.listed, route.points, route.length_mm) {
      route.length_mm >= 0 and (route.points.size == 1 or trays.numbers.has(route.points[0]))
    }
  } by {
    is_never_negative(trays.listed, route.points, route.length_mm)
  }
}

proof fn is_never_negative(trays: [Tray], points: [Text], length_mm: Int) {
  require runs_along(trays, points, length_mm)
  claim length_mm >= 0
  decreases points.size

  if points.size < 2 { return }
  first = trays.first_where(tray => runs_along(trays, points[1..], length_mm - tray.length_mm))
    else return
  is_never_negative(trays, points[1..], length_mm - first.length_mm)
}
