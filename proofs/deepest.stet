// Why the search for the deepest route ends, and finds only depths that a route has.

part of deepest

// How much deeper the waypoints could still get. Each change to one uses some of it up.
spec fn shortfall(deepest: Field<i32>) -> Int {
  claim result >= 0

  deepest.lines.sum(line => line.sum(depth => Int(i32.max_value()) - depth))
}

// Each waypoint that changed is a neighbor of `from`, and has the depth of the way through it.
spec fn changes_come_from(
  from: Reached,
  least: Field<i32>,
  before: Field<i32>,
  after: Field<i32>,
) -> Bool {
  every to: Waypoint {
    after.at(to) == before.at(to)
      or (are_neighbors(from.point, to) and after.at(to) == min(from.depth, least.at(to)))
  }
}

proof fn route_joins(path: Path, least: Field<i32>, start: Waypoint, goal: Waypoint, depth: Int) {
  require joins(path.points, least, start, goal, depth)
  claim are_joined(least, start, goal, depth)
}

proof fn start_is_joined(least: Field<i32>, start: Waypoint) {
  claim are_joined(least, start, start, least.at(start))

  route_joins(Path { points: [start] }, least, start, start, least.at(start))
}

proof fn neighbor_is_joined(
  least: Field<i32>,
  start: Waypoint,
  from: Waypoint,
  depth: Int,
  to: Waypoint,
  lesser: Int,
) {
  require are_joined(least, start, from, depth),
    are_neighbors(from, to),
    lesser <= min(depth, least.at(to))
  claim are_joined(least, start, to, lesser)

  unfold are_joined(least, start, from, depth)
  prove every path: Path {
    if joins(path.points, least, start, from, depth) { are_joined(least, start, to, lesser) }
  } by {
    route_joins(Path { points: path.points + [to] }, least, start, to, lesser)
  }
}

proof fn spreading_keeps_routes(
  before: Field<i32>,
  after: Field<i32>,
  least: Field<i32>,
  start: Waypoint,
  from: Reached,
) {
  require has_routes(before, least, start), impassable < from.depth <= before.at(from.point)
  require changes_come_from(from, least, before, after)
  claim has_routes(after, least, start)

  prove every to: Waypoint {
    if after.at(to) != before.at(to) { are_joined(least, start, to, after.at(to)) }
  } by {
    neighbor_is_joined(least, start, from.point, before.at(from.point), to, after.at(to))
  }
}
