// Searches the lattice, given the least depth under the vessel at each waypoint. A route's depth is
// that of its shallowest waypoint.
//
// Depth and length take a search each. One search can't do both, since a detour that's deeper so
// far is wasted if a shoal comes later.

import ./grid { impassable }
import ./lattice { Field, Move, Waypoint }

data Reached { point: Waypoint, depth: i32 }

fn is_deeper(a: Reached, b: Reached) -> Bool { a.depth > b.depth }

// Returns, for every waypoint, the depth of the deepest route to it from `start`.
pub fn deepest_from(least: Field<i32>, start: Waypoint) -> Field<i32> {
  require least.outside == impassable, least.at(start) > impassable

  var deepest = lattice.filled_like(least, impassable)
  deepest.set(start, least.at(start))

  // Deep water is explored first, so each waypoint is set only once. Most are as deep as the one
  // that they were reached from, and those skip the heap.
  var level: List<Reached> = [Reached { point: start, depth: least.at(start) }]
  var shallower = Heap<Reached>()
  while (level.pop() else shallower.pop(is_deeper)) is some(from) {
    for move in Move.all {
      point = from.point.after(move)
      depth = min(from.depth, least.at(point))
      if depth <= deepest.at(point) { continue }

      deepest.set(point, depth)
      reached = Reached { point, depth }
      if depth == from.depth { level.push(reached) } else { shallower.push(reached, is_deeper) }
    }
  }

  deepest
}

// Returns the shortest route that's at least `depth` deep, or none if there isn't one.
pub fn shortest_route(
  least: Field<i32>,
  start: Waypoint,
  goal: Waypoint,
  depth: i32,
) -> List<Waypoint>? {
  require least.outside < depth

  if least.at(goal) < depth { return none }
  distances = try distances_to(least, goal, start, depth)

  // Many routes are equally short, so this holds its course for as long as it can.
  var route: List<Waypoint> = [start], point = start, course = Move.right
  while point != goal {
    if not leads_on(distances, point, course) {
      course = Move.all.first_where(move => leads_on(distances, point, move))
        else panic("each distance came from a neighbor")
    }

    point = point.after(course)
    route.push(point)
  }

  route
}

fn leads_on(distances: Field<Int>, point: Waypoint, move: Move) -> Bool {
  distances.at(point.after(move)) == distances.at(point) - move.length
}

const unreached = Int.max_value()

data Visit { point: Waypoint, distance: Int }

// Dijkstra's algorithm, working outward from `goal` until it comes to `start`. There are only two
// lengths of move, so a queue for each stays sorted, and no heap is needed.
fn distances_to(least: Field<i32>, goal: Waypoint, start: Waypoint, depth: i32) -> Field<Int>? {
  var distances = lattice.filled_like(least, unreached)
  var straight = Deque<Visit>(), diagonal = Deque<Visit>()
  distances.set(goal, 0)
  straight.push_back(Visit { point: goal, distance: 0 })
  while pop_nearest(edit straight, edit diagonal) is some(from) {
    if from.point == start { return distances }
    if from.distance > distances.at(from.point) { continue }

    for move in Move.all {
      visit = Visit { point: from.point.after(move), distance: from.distance + move.length }
      if visit.distance >= distances.at(visit.point) or least.at(visit.point) < depth { continue }

      distances.set(visit.point, visit.distance)
      if move.length == Move.right.length {
        straight.push_back(visit)
      } else {
        diagonal.push_back(visit)
      }
    }
  }

  none
}

fn pop_nearest(edit a: Deque<Visit>, edit b: Deque<Visit>) -> Visit? {
  if b.is_empty() or (not a.is_empty() and a[0].distance <= b[0].distance) {
    a.pop_front()
  } else {
    b.pop_front()
  }
}
