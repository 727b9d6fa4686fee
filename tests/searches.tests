// The searches for depth and for length, on small lattices.

import random
import ../deepest { deepest_from }
import ../grid { impassable }
import ../lattice { Field, Waypoint }
import ../shortest { distances_from, trace_route, unreached }

const side = 8

fn all_points() -> List<Waypoint> {
  List.filled_by(side * side / 2, i => {
    y = i / (side / 2)
    Waypoint { x: 2 * (i % (side / 2)) + y % 2, y }
  })
}

fn length_between(a: Waypoint, b: Waypoint) -> Int? {
  match ((a.x - b.x).abs(), (a.y - b.y).abs()) {
    (2, 0) | (0, 2) => 99
    (1, 1) => 70
    else => none
  }
}

fn shortest_route(
  least: Field<i32>,
  start: Waypoint,
  goal: Waypoint,
  depth: i32,
) -> List<Waypoint>? {
  if least.at(start) < depth { return none }
  distances = distances_from(least, start, depth, [goal], lattice.filled_like(least, unreached))
  if distances.at(goal) == unreached { none } else { trace_route(distances, start, goal) }
}

// Shortens routes until none gets any shorter.
fn plain_length(least: Field<i32>, start: Waypoint, goal: Waypoint, depth: i32) -> Int? {
  open = all_points().filter(point => least.at(point) >= depth)
  var lengths = Map<Waypoint, Int>(), is_changed = open.has(start)
  if is_changed { lengths[start] = 0 }
  while is_changed {
    is_changed = false
    for from in open {
      so_far = lengths.get(from) else continue
      for to in open {
        step = length_between(from, to) else continue
        if lengths.get(to) is some(known) and known <= so_far + step { continue }
        lengths[to] = so_far + step
        is_changed = true
      }
    }
  }

  lengths.get(goal)
}

test "both searches agree with a plain one, at every depth" (seed: u32) {
  var rng = random.new(seed)
  var least = Field {
    lines: List.filled(side, List.filled(side / 2, impassable)),
    outside: impassable,
  }

  points = all_points()
  start = points[rng.below(points.size)]
  goal = points[rng.below(points.size)]
  for point in points {
    if point == start or rng.below(4) > 0 { least.set(point, i32(rng.below(4))) }
  }

  best_depth = deepest_from(least, start, lattice.filled_like(least, impassable)).at(goal)
  for depth in [i32(0), 1, 2, 3] {
    found = shortest_route(least, start, goal, depth)
    expected = plain_length(least, start, goal, depth)
    expect (expected is not none) == (depth <= best_depth)
    expect found.map(route => length_of(route)) == expected
    route = found else continue
    expect route.first() == start and route.last() == goal
    expect route.all(point => least.at(point) >= depth)
  }
}

fn length_of(route: [Waypoint]) -> Int {
  var total = 0
  for i in 1..route.size {
    total += length_between(route[i - 1], route[i]) else panic("the route jumps")
  }

  total
}

test "a route over open water turns once" {
  least = Field { lines: List.filled(20, List.filled(20, i32(900))), outside: impassable }
  route = shortest_route(least, Waypoint { x: 1, y: 1 }, Waypoint { x: 8, y: 4 }, 900) else []
  expect route.map(point => (point.x, point.y)) == [(1, 1), (2, 2), (3, 3), (4, 4), (6, 4), (8, 4)]
}
