// Searches the lattice for the shortest routes that keep to a given depth.

part proofs/shortest

import ./lattice {
  Field, Move, Path, Waypoint, are_neighbors, is_route, joins, route_length, same_shape,
  step_length,
}

pub const unreached = Int.max_value()

data Visit { point: Waypoint, distance: Int }

// The waypoints whose neighbors are still to be looked at, by the kind of move that reached them.
// With only two lengths of move, each queue stays sorted, and no heap is needed.
type Queues { straight: Deque<Visit> = Deque(), diagonal: Deque<Visit> = Deque() }

fn Queues.push(edit self, visit: Visit, move: Move) {
  proved require @are_sorted_from(visit.distance - move.length)

  claim @are_sorted_from(visit.distance - move.length) and @size() == (old self).size() + 1
  claim every other: Visit { @has(other) == (other == visit or (old self).has(other)) }

  if move.length == Move.right.length {
    @straight.push_back(visit)
  } else {
    @diagonal.push_back(visit)
  }
}

fn Queues.pop_nearest(edit self) -> Visit? {
  claim if result is some(popped) {
    (old self).has(popped) and @size() == (old self).size() - 1
  } else {
    (old self).size() == 0 and @size() == 0
  }

  claim every visit: Visit { (old self).has(visit) == (result == visit or @has(visit)) }
  claim every horizon: Int {
    if (old self).are_sorted_from(horizon) and result is some(popped) {
      horizon <= popped.distance and @are_sorted_from(popped.distance)
    }
  }

  if @diagonal.is_empty()
      or (not @straight.is_empty() and @straight[0].distance <= @diagonal[0].distance) {
    @straight.pop_front()
  } else {
    @diagonal.pop_front()
  }
}

// Fills in a blank field with how far each waypoint is from `start`, by routes that are at least
// `depth` deep. It stops once it has reached all the goals. This is Dijkstra's algorithm.
pub fn distances_from(
  least: Field<i32>,
  start: Waypoint,
  depth: i32,
  take goals: List<Waypoint>,
  take blank: Field<Int>,
) -> Field<Int> {
  require least.outside < depth <= least.at(start)
  proved require blank.is_all(unreached), same_shape(blank, least)

  claim never panics except [route_is_too_long]
  claim terminates
  claim keeps_to_depth(result, least, depth) and can_be_traced(result, start)
  claim every goal in goals { none_is_shorter(result.at(goal), least, start, goal, depth) }

  var distances = blank, queues = Queues {}
  distances.set(start, 0)
  queues.straight.push_back(Visit { point: start, distance: 0 })

  // The distance of the latest visit. No distance up to this one will change again.
  spec var horizon = 0
  while goals.last() is some(goal) {
    invariant 0 <= horizon < unreached and queues.are_sorted_from(horizon)
    invariant queues.agree_with(distances)
    invariant keeps_to_depth(distances, least, depth) and come_from(distances, start, horizon)
    invariant are_relaxed_or_queued(distances, least, depth, queues)
    invariant every wanted in old goals { goals.has(wanted) or distances.at(wanted) <= horizon }
    decreases total(distances) + queues.size()

    from = queues.pop_nearest() else break
    spec horizon = from.distance
    if distances.at(goal) <= from.distance { goals.pop() }
    if from.distance > distances.at(from.point) { continue }
    if from.distance > farthest { route_is_too_long(from.distance) }
    spec before = distances
    relax(from, least, depth, edit distances, edit queues)
    proof relaxing_keeps_origins(before, distances, least, depth, start, from)
  }

  // With the queues empty, every distance is final.
  spec settled = if queues.size() == 0 { unreached } else { horizon }
  prove every wanted in old goals {
    none_is_shorter(distances.at(wanted), least, start, wanted, depth)
  } by {
    settled_is_shortest(distances, least, start, wanted, depth, settled)
  }

  distances
}

// One more move from here is still short of `unreached`.
const farthest = unreached - 100

// This would take a route of some 10^17 waypoints, which no memory holds.
pub fn route_is_too_long(distance: Int) -> never {
  proved require distance > 9_000_000_000_000_000_000

  panic("a route's length doesn't fit in 64 bits: {distance}")
}

fn relax(
  from: Visit,
  least: Field<i32>,
  depth: i32,
  edit distances: Field<Int>,
  edit queues: Queues,
) {
  proved require least.outside < depth, least.has(from.point), same_shape(distances, least)
  proved require 0 <= from.distance <= farthest,
    queues.are_sorted_from(from.distance),
    queues.agree_with(distances)

  claim never panics
  claim same_shape(distances, least) and distances.outside == old distances.outside
  claim queues.are_sorted_from(from.distance) and queues.agree_with(distances)
  claim total(distances) + queues.size() <= total(old distances) + (old queues).size()
  claim shortcuts_come_from(from, least, depth, old distances, distances)
  claim is_relaxed(from, least, depth, distances)
  claim every visit: Visit {
    if (old queues).has(visit) { queues.has(visit) }
  }

  claim every point: Waypoint {
    distances.at(point) == (old distances).at(point)
      or queues.has(Visit { point, distance: distances.at(point) })
  }

  for done, move in Move.all {
    invariant every to: Waypoint {
      every i in 0..done {
        if to.x == from.point.x + Move.all[i].across and to.y == from.point.y + Move.all[i].along {
          least.at(to) < depth or distances.at(to) <= from.distance + step_length(from.point, to)
        }
      }
    }

    visit = Visit { point: from.point.after(move), distance: from.distance + move.length }
    if visit.distance >= distances.at(visit.point) or least.at(visit.point) < depth { continue }

    distances.set(visit.point, visit.distance)
    queues.push(visit, move)
  }
}

// Returns a shortest route to `goal`, by following the result of `distances_from` back to the
// start. Many routes are equally short, so this holds its course for as long as it can.
//
// It starts by stepping left, and when it has to turn, takes the first of `Move.all` that leads
// back. So it tries right before left, and down before up. `cheapest.trace_route` looks alike, but
// tries the opposite steps. Merging the two would change routes that callers get.
pub fn trace_route(distances: Field<Int>, start: Waypoint, goal: Waypoint) -> List<Waypoint> {
  require distances.at(goal) != unreached
  proved require can_be_traced(distances, start)

  claim never panics
  claim terminates
  claim is_route(result, start, goal) and every point in result { distances.at(point) != unreached }
  claim route_length(result) == distances.at(goal)

  var route: List<Waypoint> = [goal], point = goal, course = Move.left
  while point != start {
    invariant is_route(route, goal, point)
      and every passed in route { distances.at(passed) != unreached }

    invariant every i in 1..route.size {
      distances.at(route[i - 1]) == distances.at(route[i]) + step_length(route[i], route[i - 1])
    }

    decreases distances.at(point)

    proof some_move_leads_back(distances, start, point)
    if not leads_back(distances, point, course) {
      course = Move.all.first_where(move => leads_back(distances, point, move))
        else panic("each distance came from a neighbor")
    }

    point = point.after(course)
    route.push(point)
  }

  proof steps_add_up(route.reversed(), distances)
  route.reversed()
}

fn leads_back(distances: Field<Int>, point: Waypoint, move: Move) -> Bool {
  distances.at(point.after(move)) == distances.at(point) - move.length
}

pub spec fn keeps_to_depth(distances: Field<Int>, least: Field<i32>, depth: i32) -> Bool {
  every point: Waypoint { distances.at(point) == unreached or least.at(point) >= depth }
}

// If any route to `goal` is this deep, then the search reached it, and no such route is shorter.
pub spec fn none_is_shorter(
  distance: Int,
  least: Field<i32>,
  start: Waypoint,
  goal: Waypoint,
  depth: i32,
) -> Bool {
  opaque
  every path: Path {
    if joins(path.points, least, start, goal, depth) {
      distance != unreached and distance <= route_length(path.points)
    }
  }
}

// From each waypoint that was reached, a move leads back toward the start.
pub spec fn can_be_traced(distances: Field<Int>, start: Waypoint) -> Bool {
  distances.outside == unreached and come_from(distances, start, unreached - 1)
}

// Each distance but the start's is one move more than a neighbor's, which is within `horizon`.
spec fn come_from(distances: Field<Int>, start: Waypoint, horizon: Int) -> Bool {
  distances.at(start) == 0 and every point: Waypoint {
    point == start or distances.at(point) == unreached or has_origin(point, distances, horizon)
  }
}

spec fn has_origin(point: Waypoint, distances: Field<Int>, horizon: Int) -> Bool {
  any origin: Waypoint {
    are_neighbors(origin, point)
      and 0 <= distances.at(origin) <= horizon
      and distances.at(point) == distances.at(origin) + step_length(origin, point)
  }
}
