// Why the search for a short route ends, with the shortest distances, which can be traced back.

part of shortest

spec fn Queues.has(self, visit: Visit) -> Bool {
  @straight.items().has(visit) or @diagonal.items().has(visit)
}

spec fn Queues.size(self) -> Int { @straight.size + @diagonal.size }

// No visit is more than its own move beyond the horizon, so a new one belongs at the back.
spec fn Queues.are_sorted_from(self, horizon: Int) -> Bool {
  is_sorted_within(@straight.items(), horizon, horizon + Move.right.length)
    and is_sorted_within(@diagonal.items(), horizon, horizon + Move.down_right.length)
}

spec fn is_sorted_within(visits: [Visit], low: Int, high: Int) -> Bool {
  every j in 0..visits.size {
    low <= visits[j].distance <= high
      and every i in 0..j { visits[i].distance <= visits[j].distance }
  }
}

// Each visit has its waypoint's distance, unless a shorter way was found since.
spec fn Queues.agree_with(self, distances: Field<Int>) -> Bool {
  every visit: Visit {
    if @has(visit) { distances.at(visit.point) <= visit.distance < unreached }
  }
}

// Each change to a distance makes this smaller.
spec fn total(distances: Field<Int>) -> Int {
  claim result >= 0

  distances.lines.sum(line => line.sum(distance => max(distance, 0)))
}

// Each waypoint that changed is a deep enough neighbor of `from`, and is nearer by way of it.
spec fn shortcuts_come_from(
  from: Visit,
  least: Field<i32>,
  depth: i32,
  before: Field<Int>,
  after: Field<Int>,
) -> Bool {
  every to: Waypoint {
    after.at(to) == before.at(to)
      or (are_neighbors(from.point, to)
        and least.at(to) >= depth
        and after.at(to) == from.distance + step_length(from.point, to)
        and after.at(to) < before.at(to))
  }
}

proof fn relaxing_keeps_origins(
  before: Field<Int>,
  after: Field<Int>,
  least: Field<i32>,
  depth: i32,
  start: Waypoint,
  from: Visit,
) {
  require come_from(before, start, from.distance),
    0 <= from.distance,
    before.at(from.point) == from.distance
  require shortcuts_come_from(from, least, depth, before, after)
  claim come_from(after, start, from.distance)
}

proof fn some_move_leads_back(distances: Field<Int>, start: Waypoint, point: Waypoint) {
  require can_be_traced(distances, start), point != start, distances.at(point) != unreached
  claim distances.at(point) > 0
  claim any move in Move.all { leads_back(distances, point, move) }
}

// No neighbor that's deep enough would be nearer by way of `from`.
spec fn is_relaxed(from: Visit, least: Field<i32>, depth: i32, distances: Field<Int>) -> Bool {
  from.distance <= farthest and every to: Waypoint {
    if are_neighbors(from.point, to) and least.at(to) >= depth {
      distances.at(to) <= from.distance + step_length(from.point, to)
    }
  }
}

spec fn are_relaxed_or_queued(
  distances: Field<Int>,
  least: Field<i32>,
  depth: i32,
  queues: Queues,
) -> Bool {
  every point: Waypoint {
    visit = Visit { point, distance: distances.at(point) }
    visit.distance == unreached or queues.has(visit) or is_relaxed(visit, least, depth, distances)
  }
}

spec fn are_relaxed_below(
  settled: Int,
  distances: Field<Int>,
  least: Field<i32>,
  depth: i32,
) -> Bool {
  every point: Waypoint {
    visit = Visit { point, distance: distances.at(point) }
    visit.distance >= settled or is_relaxed(visit, least, depth, distances)
  }
}

proof fn settled_is_shortest(
  distances: Field<Int>,
  least: Field<i32>,
  start: Waypoint,
  goal: Waypoint,
  depth: i32,
  settled: Int,
) {
  require distances.at(start) == 0,
    are_relaxed_below(settled, distances, least, depth),
    distances.at(goal) <= settled <= unreached
  claim none_is_shorter(distances.at(goal), least, start, goal, depth)

  prove every path: Path {
    if joins(path.points, least, start, goal, depth) {
      distances.at(goal) != unreached and distances.at(goal) <= route_length(path.points)
    }
  } by {
    route_is_no_shorter(path.points, distances, least, start, goal, depth, settled)
  }
}

// Each waypoint of a route is relaxed in its turn, until the route is past the settled distances.
proof fn route_is_no_shorter(
  route: [Waypoint],
  distances: Field<Int>,
  least: Field<i32>,
  start: Waypoint,
  goal: Waypoint,
  depth: i32,
  settled: Int,
) {
  require distances.at(start) == 0, are_relaxed_below(settled, distances, least, depth)
  require joins(route, least, start, goal, depth)
  claim min(distances.at(goal), settled) <= route_length(route)
  claim if settled == unreached { distances.at(goal) != unreached }

  if route.size > 1 {
    route_is_no_shorter(
      route[..route.size - 1],
      distances,
      least,
      start,
      route[route.size - 2],
      depth,
      settled,
    )
  }
}

proof fn steps_add_up(route: [Waypoint], distances: Field<Int>) {
  require route.size > 0,
    every i in 1..route.size {
      distances.at(route[i]) == distances.at(route[i - 1]) + step_length(route[i - 1], route[i])
    }

  claim route_length(route) == distances.at(route[route.size - 1]) - distances.at(route[0])

  if route.size > 1 { steps_add_up(route[..route.size - 1], distances) }
}
