// Searches the lattice for the deepest routes, given the least depth under the vessel at each
// waypoint. A route's depth is that of its shallowest waypoint.
//
// This finds only the depths, and shortest.stet then finds a route. One search can't do both, since
// a detour that's deeper so far is wasted if a shoal comes later.

part proofs/deepest

import ./grid { impassable }
import ./lattice { Field, Move, Path, Waypoint, are_neighbors, is_route, joins, same_shape }

data Reached { point: Waypoint, depth: i32 }

fn is_deeper(a: Reached, b: Reached) -> Bool { a.depth > b.depth }

// The waypoints whose neighbors are still to be looked at, deepest first. Most are as deep as the
// one that they were reached from, and those skip the heap.
type Frontier { level: List<Reached> = [], shallower: Heap<Reached> = Heap() }

spec fn Frontier.has(self, item: Reached) -> Bool {
  @level.has(item) or @shallower.items().has(item)
}

spec fn Frontier.size(self) -> Int { @level.size + @shallower.size }

fn Frontier.push(edit self, item: Reached, current_depth: i32) {
  claim @size() == (old self).size() + 1
  claim every other: Reached { @has(other) == (other == item or (old self).has(other)) }

  if item.depth == current_depth { @level.push(item) } else { @shallower.push(item, is_deeper) }
}

fn Frontier.pop(edit self) -> Reached? {
  claim if result is some(popped) { (old self).has(popped) and @size() == (old self).size() - 1 }
  claim every item: Reached { (old self).has(item) == (result == item or @has(item)) }

  @level.pop() else @shallower.pop(is_deeper)
}

// Fills in a blank field with the depth of the deepest route from `start` to each waypoint.
pub fn deepest_from(least: Field<i32>, start: Waypoint, take blank: Field<i32>) -> Field<i32> {
  require least.outside == impassable, least.at(start) > impassable
  proved require blank.is_all(impassable), same_shape(blank, least)

  claim never panics
  claim terminates
  claim bounds_routes(result, least, start) and has_routes(result, least, start)
  claim result.outside == impassable

  var deepest = blank, frontier = Frontier {}
  deepest.set(start, least.at(start))
  frontier.push(Reached { point: start, depth: least.at(start) }, least.at(start))
  proof start_is_joined(least, start)
  loop {
    invariant every point: Waypoint {
      item = Reached { point, depth: deepest.at(point) }
      frontier.has(item) or has_spread(item, least, deepest)
    }

    // Each depth so far is that of a real route.
    invariant same_shape(deepest, least) and has_routes(deepest, least, start)
    invariant every item: Reached {
      if frontier.has(item) { impassable < item.depth <= deepest.at(item.point) }
    }

    decreases shortfall(deepest) + frontier.size()

    from = frontier.pop() else return deepest
    spec before = deepest
    spread(from, least, edit deepest, edit frontier)
    proof spreading_keeps_routes(before, deepest, least, start, from)
  }
}

fn spread(from: Reached, least: Field<i32>, edit deepest: Field<i32>, edit frontier: Frontier) {
  proved require least.outside == impassable, least.has(from.point), same_shape(deepest, least)

  claim never panics
  claim same_shape(deepest, least)
  claim shortfall(deepest) + frontier.size() <= shortfall(old deepest) + (old frontier).size()
  claim changes_come_from(from, least, old deepest, deepest)
  claim every item: Reached {
    if frontier.has(item) {
      (old frontier).has(item) or impassable < item.depth <= deepest.at(item.point)
    }
  }

  claim has_spread(from, least, deepest)
  claim only_deepens(old deepest, deepest, frontier)
  claim every item: Reached {
    if (old frontier).has(item) { frontier.has(item) }
  }

  for done, move in Move.all {
    invariant every to: Waypoint {
      every i in 0..done {
        if to.x == from.point.x + Move.all[i].across and to.y == from.point.y + Move.all[i].along {
          deepest.at(to) >= min(from.depth, least.at(to))
        }
      }
    }

    // Most neighbors are as deep already, and this saves reading their least depth.
    point = from.point.after(move)
    if from.depth <= deepest.at(point) { continue }

    depth = min(from.depth, least.at(point))
    if depth <= deepest.at(point) { continue }
    deepest.set(point, depth)
    frontier.push(Reached { point, depth }, from.depth)
  }
}

// No neighbor would gain from being reached this way.
spec fn has_spread(from: Reached, least: Field<i32>, deepest: Field<i32>) -> Bool {
  every to: Waypoint {
    if are_neighbors(from.point, to) { deepest.at(to) >= min(from.depth, least.at(to)) }
  }
}

// Each waypoint that changed is deeper now, and is waiting to spread that.
spec fn only_deepens(before: Field<i32>, after: Field<i32>, frontier: Frontier) -> Bool {
  every point: Waypoint {
    depth = after.at(point)
    depth == before.at(point)
      or (depth > before.at(point) and frontier.has(Reached { point, depth }))
  }
}

// The search has nothing left to improve. See `no_route_is_deeper`.
pub spec fn bounds_routes(deepest: Field<i32>, least: Field<i32>, start: Waypoint) -> Bool {
  deepest.at(start) >= least.at(start) and every point: Waypoint {
    has_spread(Reached { point, depth: deepest.at(point) }, least, deepest)
  }
}

// The search made nothing up: each depth is that of a real route.
pub spec fn has_routes(deepest: Field<i32>, least: Field<i32>, start: Waypoint) -> Bool {
  every point: Waypoint {
    if deepest.at(point) > impassable { are_joined(least, start, point, deepest.at(point)) }
  }
}

// Some route from `start` to `goal` is at least this deep.
pub spec fn are_joined(least: Field<i32>, start: Waypoint, goal: Waypoint, depth: Int) -> Bool {
  opaque
  any path: Path { joins(path.points, least, start, goal, depth) }
}

pub proof fn no_route_is_deeper(
  deepest: Field<i32>,
  least: Field<i32>,
  route: [Waypoint],
  start: Waypoint,
  goal: Waypoint,
) {
  require bounds_routes(deepest, least, start), is_route(route, start, goal)
  claim any point in route { least.at(point) <= deepest.at(goal) }

  if route.size > 1 {
    no_route_is_deeper(deepest, least, route[..route.size - 1], start, route[route.size - 2])
  }
}
