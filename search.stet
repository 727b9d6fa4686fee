// Searches the lattice, given the least depth under the vessel at each waypoint. A route's depth is
// that of its shallowest waypoint.
//
// Depth and length take a search each. One search can't do both, since a detour that's deeper so
// far is wasted if a shoal comes later.

part proofs/distances, proofs/search

import hint
import ./grid { impassable }
import ./lattice {
  Field, Move, Path, Waypoint, are_neighbors, is_route, route_length, same_shape, step_length,
}

data Reached { point: Waypoint, depth: i32 }

fn is_deeper(a: Reached, b: Reached) -> Bool { a.depth > b.depth }

// The waypoints whose neighbors are still to be looked at, deepest first. Most are as deep as the
// one that they were reached from, and those skip the heap.
type Frontier { level: List<Reached> = [], shallower: Heap<Reached> = Heap() }

spec fn Frontier.has(self, item: Reached) -> Bool {
  @level.has(item) or @shallower.items().has(item)
}

spec fn Frontier.size(self) -> Int { @level.size + @shallower.size }

fn Frontier.push(edit self, item: Reached, current_depth: i32) {
  claim @size() == (old self).size() + 1
  claim every other: Reached { @has(other) == (other == item or (old self).has(other)) }

  if item.depth == current_depth { @level.push(item) } else { @shallower.push(item, is_deeper) }
}

fn Frontier.pop(edit self) -> Reached? {
  claim if result is some(popped) { (old self).has(popped) and @size() == (old self).size() - 1 }
  claim every item: Reached { (old self).has(item) == (result == item or @has(item)) }

  @level.pop() else @shallower.pop(is_deeper)
}

// Fills in a blank field with the depth of the deepest route from `start` to each waypoint.
pub fn deepest_from(least: Field<i32>, start: Waypoint, take blank: Field<i32>) -> Field<i32> {
  require least.outside == impassable, least.at(start) > impassable
  proved require blank.is_all(impassable), same_shape(blank, least)

  claim never panics
  claim terminates
  claim bounds_routes(result, least, start) and has_routes(result, least, start)
  claim result.outside == impassable

  var deepest = blank, frontier = Frontier {}
  deepest.set(start, least.at(start))
  frontier.push(Reached { point: start, depth: least.at(start) }, least.at(start))
  proof start_is_joined(least, start)
  loop {
    invariant every point: Waypoint {
      item = Reached { point, depth: deepest.at(point) }
      frontier.has(item) or has_spread(item, least, deepest)
    }

    // Each depth so far is that of a real route.
    invariant same_shape(deepest, least) and has_routes(deepest, least, start)
    invariant every item: Reached {
      if frontier.has(item) { impassable < item.depth <= deepest.at(item.point) }
    }

    decreases shortfall(deepest) + frontier.size()

    from = frontier.pop() else return deepest
    spec before = deepest
    spread(from, least, edit deepest, edit frontier)
    proof spreading_keeps_routes(before, deepest, least, start, from)
  }
}

fn spread(from: Reached, least: Field<i32>, edit deepest: Field<i32>, edit frontier: Frontier) {
  proved require least.outside == impassable, least.has(from.point), same_shape(deepest, least)

  claim never panics
  claim same_shape(deepest, least)
  claim shortfall(deepest) + frontier.size() <= shortfall(old deepest) + (old frontier).size()
  claim changes_come_from(from, least, old deepest, deepest)
  claim every item: Reached {
    if frontier.has(item) {
      (old frontier).has(item) or impassable < item.depth <= deepest.at(item.point)
    }
  }

  claim has_spread(from, least, deepest)
  claim only_deepens(old deepest, deepest, frontier)
  claim every item: Reached {
    if (old frontier).has(item) { frontier.has(item) }
  }

  for done, move in Move.all {
    invariant every to: Waypoint {
      every i in 0..done {
        if to.x == from.point.x + Move.all[i].across and to.y == from.point.y + Move.all[i].along {
          deepest.at(to) >= min(from.depth, least.at(to))
        }
      }
    }

    // Most neighbors are as deep already, and this saves reading their least depth.
    point = from.point.after(move)
    if from.depth <= deepest.at(point) { continue }

    depth = min(from.depth, least.at(point))
    if depth <= deepest.at(point) { continue }
    deepest.set(point, depth)
    frontier.push(Reached { point, depth }, from.depth)
  }
}

// No neighbor would gain from being reached this way.
spec fn has_spread(from: Reached, least: Field<i32>, deepest: Field<i32>) -> Bool {
  every to: Waypoint {
    if are_neighbors(from.point, to) { deepest.at(to) >= min(from.depth, least.at(to)) }
  }
}

// Each waypoint that changed is deeper now, and is waiting to spread that.
spec fn only_deepens(before: Field<i32>, after: Field<i32>, frontier: Frontier) -> Bool {
  every point: Waypoint {
    depth = after.at(point)
    depth == before.at(point)
      or (depth > before.at(point) and frontier.has(Reached { point, depth }))
  }
}

// The search has nothing left to improve. See `no_route_is_deeper`.
pub spec fn bounds_routes(deepest: Field<i32>, least: Field<i32>, start: Waypoint) -> Bool {
  deepest.at(start) >= least.at(start) and every point: Waypoint {
    has_spread(Reached { point, depth: deepest.at(point) }, least, deepest)
  }
}

// The search made nothing up: each depth is that of a real route.
pub spec fn has_routes(deepest: Field<i32>, least: Field<i32>, start: Waypoint) -> Bool {
  every point: Waypoint {
    if deepest.at(point) > impassable { are_joined(least, start, point, deepest.at(point)) }
  }
}

// Some route from `start` to `goal` is at least this deep.
pub spec fn are_joined(least: Field<i32>, start: Waypoint, goal: Waypoint, depth: Int) -> Bool {
  opaque
  any path: Path { joins(path.points, least, start, goal, depth) }
}

pub spec fn joins(
  route: [Waypoint],
  least: Field<i32>,
  start: Waypoint,
  goal: Waypoint,
  depth: Int,
) -> Bool {
  is_route(route, start, goal) and every point in route { least.at(point) >= depth }
}

pub proof fn no_route_is_deeper(
  deepest: Field<i32>,
  least: Field<i32>,
  route: [Waypoint],
  start: Waypoint,
  goal: Waypoint,
) {
  require bounds_routes(deepest, least, start), is_route(route, start, goal)
  claim any point in route { least.at(point) <= deepest.at(goal) }

  if route.size > 1 {
    no_route_is_deeper(deepest, least, route[..route.size - 1], start, route[route.size - 2])
  }
}

// Returns a shortest route to `goal`, by following the result of `distances_from` back to the
// start. Many routes are equally short, so this holds its course for as long as it can.
pub fn trace_route(distances: Field<Int>, start: Waypoint, goal: Waypoint) -> List<Waypoint> {
  require distances.at(goal) != unreached
  proved require can_be_traced(distances, start)

  claim never panics
  claim terminates
  claim is_route(result, start, goal) and every point in result { distances.at(point) != unreached }
  claim route_length(result) == distances.at(goal)

  var route: List<Waypoint> = [goal], point = goal, course = Move.left
  while point != start {
    invariant is_route(route, goal, point)
      and every passed in route { distances.at(passed) != unreached }

    invariant every i in 1..route.size {
      distances.at(route[i - 1]) == distances.at(route[i]) + step_length(route[i], route[i - 1])
    }

    decreases distances.at(point)

    proof some_move_leads_back(distances, start, point)
    if not leads_back(distances, point, course) {
      course = Move.all.first_where(move => leads_back(distances, point, move))
        else panic("each distance came from a neighbor")
    }

    point = point.after(course)
    route.push(point)
  }

  proof steps_add_up(route.reversed(), distances)
  route.reversed()
}

fn leads_back(distances: Field<Int>, point: Waypoint, move: Move) -> Bool {
  distances.at(point.after(move)) == distances.at(point) - move.length
}

pub const unreached = Int.max_value()

data Visit { point: Waypoint, distance: Int }

// The waypoints whose neighbors are still to be looked at, by the kind of move that reached them.
// With only two lengths of move, each queue stays sorted, and no heap is needed.
type Queues { straight: Deque<Visit> = Deque(), diagonal: Deque<Visit> = Deque() }

fn Queues.push(edit self, visit: Visit, move: Move) {
  proved require @are_sorted_from(visit.distance - move.length)

  claim @are_sorted_from(visit.distance - move.length) and @size() == (old self).size() + 1
  claim every other: Visit { @has(other) == (other == visit or (old self).has(other)) }

  if move.length == Move.right.length {
    @straight.push_back(visit)
  } else {
    @diagonal.push_back(visit)
  }
}

fn Queues.pop_nearest(edit self) -> Visit? {
  claim if result is some(popped) {
    (old self).has(popped) and @size() == (old self).size() - 1
  } else {
    (old self).size() == 0 and @size() == 0
  }

  claim every visit: Visit { (old self).has(visit) == (result == visit or @has(visit)) }
  claim every horizon: Int {
    if (old self).are_sorted_from(horizon) and result is some(popped) {
      horizon <= popped.distance and @are_sorted_from(popped.distance)
    }
  }

  if @diagonal.is_empty()
      or (not @straight.is_empty() and @straight[0].distance <= @diagonal[0].distance) {
    @straight.pop_front()
  } else {
    @diagonal.pop_front()
  }
}

// Fills in a blank field with how far each waypoint is from `start`, by routes that are at least
// `depth` deep. It stops once it has reached all the goals. This is Dijkstra's algorithm.
pub fn distances_from(
  least: Field<i32>,
  start: Waypoint,
  depth: i32,
  take goals: List<Waypoint>,
  take blank: Field<Int>,
) -> Field<Int> {
  require least.outside < depth <= least.at(start)
  proved require blank.is_all(unreached), same_shape(blank, least)

  claim never panics except [route_is_too_long]
  claim terminates
  claim keeps_to_depth(result, least, depth) and can_be_traced(result, start)
  claim every goal in goals { none_is_shorter(result.at(goal), least, start, goal, depth) }

  hint.no_inline()  // Inside its caller, the loop takes more instructions.
  var distances = blank, queues = Queues {}
  distances.set(start, 0)
  queues.straight.push_back(Visit { point: start, distance: 0 })

  // The distance of the latest visit. No distance up to this one will change again.
  spec var horizon = 0
  while goals.last() is some(goal) {
    invariant 0 <= horizon < unreached and queues.are_sorted_from(horizon)
    invariant queues.agree_with(distances)
    invariant keeps_to_depth(distances, least, depth) and come_from(distances, start, horizon)
    invariant are_relaxed_or_queued(distances, least, depth, queues)
    invariant every wanted in old goals { goals.has(wanted) or distances.at(wanted) <= horizon }
    decreases total(distances) + queues.size()

    from = queues.pop_nearest() else break
    spec horizon = from.distance
    if distances.at(goal) <= from.distance { goals.pop() }
    if from.distance > distances.at(from.point) { continue }
    if from.distance > farthest { route_is_too_long(from.distance) }
    spec before = distances
    relax(from, least, depth, edit distances, edit queues)
    proof relaxing_keeps_origins(before, distances, least, depth, start, from)
  }

  // With the queues empty, every distance is final.
  spec settled = if queues.size() == 0 { unreached } else { horizon }
  prove every wanted in old goals {
    none_is_shorter(distances.at(wanted), least, start, wanted, depth)
  } by {
    settled_is_shortest(distances, least, start, wanted, depth, settled)
  }

  distances
}

// One more move from here is still short of `unreached`.
const farthest = unreached - 100

// This would take a route of some 10^17 waypoints, which no memory holds.
pub fn route_is_too_long(distance: Int) -> never {
  proved require distance > 9_000_000_000_000_000_000

  panic("a route's length doesn't fit in 64 bits: {distance}")
}

fn relax(
  from: Visit,
  least: Field<i32>,
  depth: i32,
  edit distances: Field<Int>,
  edit queues: Queues,
) {
  proved require least.outside < depth, least.has(from.point), same_shape(distances, least)
  proved require 0 <= from.distance <= farthest,
    queues.are_sorted_from(from.distance),
    queues.agree_with(distances)

  claim never panics
  claim same_shape(distances, least) and distances.outside == old distances.outside
  claim queues.are_sorted_from(from.distance) and queues.agree_with(distances)
  claim total(distances) + queues.size() <= total(old distances) + (old queues).size()
  claim shortcuts_come_from(from, least, depth, old distances, distances)
  claim is_relaxed(from, least, depth, distances)
  claim every visit: Visit {
    if (old queues).has(visit) { queues.has(visit) }
  }

  claim every point: Waypoint {
    distances.at(point) == (old distances).at(point)
      or queues.has(Visit { point, distance: distances.at(point) })
  }

  for done, move in Move.all {
    invariant every to: Waypoint {
      every i in 0..done {
        if to.x == from.point.x + Move.all[i].across and to.y == from.point.y + Move.all[i].along {
          least.at(to) < depth or distances.at(to) <= from.distance + step_length(from.point, to)
        }
      }
    }

    visit = Visit { point: from.point.after(move), distance: from.distance + move.length }
    if visit.distance >= distances.at(visit.point) or least.at(visit.point) < depth { continue }

    distances.set(visit.point, visit.distance)
    queues.push(visit, move)
  }
}

pub spec fn keeps_to_depth(distances: Field<Int>, least: Field<i32>, depth: i32) -> Bool {
  every point: Waypoint { distances.at(point) == unreached or least.at(point) >= depth }
}

// If any route to `goal` is this deep, then the search reached it, and no such route is shorter.
pub spec fn none_is_shorter(
  distance: Int,
  least: Field<i32>,
  start: Waypoint,
  goal: Waypoint,
  depth: i32,
) -> Bool {
  opaque
  every path: Path {
    if joins(path.points, least, start, goal, depth) {
      distance != unreached and distance <= route_length(path.points)
    }
  }
}

// From each waypoint that was reached, a move leads back toward the start.
pub spec fn can_be_traced(distances: Field<Int>, start: Waypoint) -> Bool {
  distances.outside == unreached and come_from(distances, start, unreached - 1)
}

// Each distance but the start's is one move more than a neighbor's, which is within `horizon`.
spec fn come_from(distances: Field<Int>, start: Waypoint, horizon: Int) -> Bool {
  distances.at(start) == 0 and every point: Waypoint {
    point == start or distances.at(point) == unreached or has_origin(point, distances, horizon)
  }
}

spec fn has_origin(point: Waypoint, distances: Field<Int>, horizon: Int) -> Bool {
  any origin: Waypoint {
    are_neighbors(origin, point)
      and 0 <= distances.at(origin) <= horizon
      and distances.at(point) == distances.at(origin) + step_length(origin, point)
  }
}
