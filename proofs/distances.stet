// Why the search for a short route ends, with distances that can be traced back to the start.

part of search

spec fn Queues.has(self, visit: Visit) -> Bool {
  @straight.items().has(visit) or @diagonal.items().has(visit)
}

spec fn Queues.size(self) -> Int { @straight.size + @diagonal.size }

// No visit is more than its own move beyond the horizon, so a new one belongs at the back.
spec fn Queues.are_sorted_from(self, horizon: Int) -> Bool {
  is_sorted_within(@straight.items(), horizon, horizon + Move.right.length)
    and is_sorted_within(@diagonal.items(), horizon, horizon + Move.down_right.length)
}

spec fn is_sorted_within(visits: [Visit], low: Int, high: Int) -> Bool {
  every j in 0..visits.size {
    low <= visits[j].distance <= high
      and every i in 0..j { visits[i].distance <= visits[j].distance }
  }
}

// Each visit has its waypoint's distance, unless a shorter way was found since.
spec fn Queues.agree_with(self, distances: Field<Int>) -> Bool {
  every visit: Visit {
    if @has(visit) { distances.at(visit.point) <= visit.distance < unreached }
  }
}

// Each change to a distance makes this smaller.
spec fn total(distances: Field<Int>) -> Int {
  claim result >= 0

  distances.lines.sum(line => line.sum(distance => max(distance, 0)))
}

// Each waypoint that changed is a deep enough neighbor of `from`, and is nearer by way of it.
spec fn shortcuts_come_from(
  from: Visit,
  least: Field<i32>,
  depth: i32,
  before: Field<Int>,
  after: Field<Int>,
) -> Bool {
  every to: Waypoint {
    after.at(to) == before.at(to)
      or (are_neighbors(from.point, to)
        and least.at(to) >= depth
        and after.at(to) == from.distance + step_length(from.point, to)
        and after.at(to) < before.at(to))
  }
}

proof fn relaxing_keeps_origins(
  before: Field<Int>,
  after: Field<Int>,
  least: Field<i32>,
  depth: i32,
  start: Waypoint,
  from: Visit,
) {
  require come_from(before, start, from.distance),
    0 <= from.distance,
    before.at(from.point) == from.distance
  require shortcuts_come_from(from, least, depth, before, after)
  claim come_from(after, start, from.distance)
}

proof fn some_move_leads_back(distances: Field<Int>, start: Waypoint, point: Waypoint) {
  require can_be_traced(distances, start), point != start, distances.at(point) != unreached
  claim distances.at(point) > 0
  claim any move in Move.all { leads_back(distances, point, move) }
}
