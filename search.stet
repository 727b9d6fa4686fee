// Searches the lattice, given the least depth under the vessel at each waypoint. A route's depth is
// that of its shallowest waypoint.
//
// Depth and length take a search each. One search can't do both, since a detour that's deeper so
// far is wasted if a shoal comes later.

import ./grid { impassable }
import ./lattice { Field, Move, Waypoint }

data Reached { point: Waypoint, depth: i32 }

fn is_deeper(a: Reached, b: Reached) -> Bool { a.depth > b.depth }

// Returns, for every waypoint, the depth of the deepest route to it from `start`.
pub fn deepest_from(least: Field<i32>, start: Waypoint) -> Field<i32> {
  require least.outside == impassable, least.at(start) > impassable

  var deepest = lattice.filled_like(least, impassable)
  deepest.set(start, least.at(start))

  // Deep water is explored first, so each waypoint is set only once. Most are as deep as the one
  // that they were reached from, and those skip the heap.
  var level: List<Reached> = [Reached { point: start, depth: least.at(start) }]
  var shallower = Heap<Reached>()
  while (level.pop() else shallower.pop(is_deeper)) is some(from) {
    for move in Move.all {
      point = from.point.after(move)
      depth = min(from.depth, least.at(point))
      if depth <= deepest.at(point) { continue }

      deepest.set(point, depth)
      reached = Reached { point, depth }
      if depth == from.depth { level.push(reached) } else { shallower.push(reached, is_deeper) }
    }
  }

  deepest
}

// Returns a shortest route to `goal`, by following the result of `distances_from` back to the
// start. Many routes are equally short, so this holds its course for as long as it can.
pub fn trace_route(distances: Field<Int>, start: Waypoint, goal: Waypoint) -> List<Waypoint> {
  require distances.at(goal) != unreached

  var route: List<Waypoint> = [goal], point = goal, course = Move.left
  while point != start {
    if not leads_back(distances, point, course) {
      course = Move.all.first_where(move => leads_back(distances, point, move))
        else panic("each distance came from a neighbor")
    }

    point = point.after(course)
    route.push(point)
  }

  route.reversed()
}

fn leads_back(distances: Field<Int>, point: Waypoint, move: Move) -> Bool {
  distances.at(point.after(move)) == distances.at(point) - move.length
}

const unreached = Int.max_value()

data Visit { point: Waypoint, distance: Int }

// Returns how far each waypoint is from `start`, by routes that are at least `depth` deep. It stops
// once it has reached all the goals. This is Dijkstra's algorithm, but with only two lengths of
// move, a queue for each stays sorted, and no heap is needed.
pub fn distances_from(
  least: Field<i32>,
  start: Waypoint,
  depth: i32,
  take goals: List<Waypoint>,
) -> Field<Int> {
  require least.outside < depth <= least.at(start)

  var distances = lattice.filled_like(least, unreached)
  var straight = Deque<Visit>(), diagonal = Deque<Visit>()
  distances.set(start, 0)
  straight.push_back(Visit { point: start, distance: 0 })
  while goals.last() is some(goal) and pop_nearest(edit straight, edit diagonal) is some(from) {
    if distances.at(goal) <= from.distance { goals.pop() }
    if from.distance > distances.at(from.point) { continue }

    for move in Move.all {
      visit = Visit { point: from.point.after(move), distance: from.distance + move.length }
      if visit.distance >= distances.at(visit.point) or least.at(visit.point) < depth { continue }

      distances.set(visit.point, visit.distance)
      if move.length == Move.right.length {
        straight.push_back(visit)
      } else {
        diagonal.push_back(visit)
      }
    }
  }

  distances
}

fn pop_nearest(edit a: Deque<Visit>, edit b: Deque<Visit>) -> Visit? {
  if b.is_empty() or (not a.is_empty() and a[0].distance <= b[0].distance) {
    a.pop_front()
  } else {
    b.pop_front()
  }
}
