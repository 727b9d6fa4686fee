// Searches the lattice for routes with the least work, and of those the shortest.

import ./lattice { Field, Move, Waypoint }
import ./work as works { Site }

// What a route takes, apart from the work at the entrance, which is the same for all of them. Costs
// are ordered by their work, and then by their length.
pub data Cost { work: i128, length: Int }
pub Cost is Ordered

const free = Cost { work: 0, length: 0 }

pub const unreached = Cost { work: i128.max_value(), length: Int.max_value() }

fn Cost.plus(self, work: i128, length: Int) -> Cost {
  if @work >= unreached.work - work or @length >= unreached.length - length {
    cost_is_too_great(self)
  }

  Cost { work: @work + work, length: @length + length }
}

// This would take a route of some 10^17 waypoints, or over 10^28 cells, which no memory holds.
pub fn cost_is_too_great(cost: Cost) -> never {
  panic("a route's work or length is too great to count: {cost.work}, {cost.length}")
}

data Visit { point: Waypoint, cost: Cost }

fn is_cheaper(a: Visit, b: Visit) -> Bool { a.cost < b.cost }

// Returns the cost of reaching each waypoint from `start`. It stops once the goals' costs are
// final. This is Dijkstra's algorithm.
pub fn costs_from(site: Site, start: Waypoint, take goals: List<Waypoint>) -> Field<Cost> {
  var costs = lattice.filled_like(site.least, unreached), queue = Heap<Visit>()
  if not site.is_open(start) { return costs }

  costs.set(start, free)
  queue.push(Visit { point: start, cost: free }, is_cheaper)
  while goals.last() is some(goal) {
    from = queue.pop(is_cheaper) else break
    if costs.at(goal) <= from.cost { goals.pop() }
    if from.cost == costs.at(from.point) { relax(from, site, edit costs, edit queue) }
  }

  costs
}

fn relax(from: Visit, site: Site, edit costs: Field<Cost>, edit queue: Heap<Visit>) {
  for move in Move.all {
    point = from.point.after(move)

    // Adding up the work is the slow part, so it's skipped where even none wouldn't help.
    if not site.is_open(point) or from.cost.plus(0, move.length) >= costs.at(point) { continue }
    cost = from.cost.plus(site.work(from.point, move), move.length)
    if cost >= costs.at(point) { continue }

    costs.set(point, cost)
    queue.push(Visit { point, cost }, is_cheaper)
  }
}

// Returns a cheapest route to `goal`, by following the result of `costs_from` back to the start.
// Like a passage, it holds its course for as long as it can.
pub fn trace_route(
  site: Site,
  costs: Field<Cost>,
  start: Waypoint,
  goal: Waypoint,
) -> List<Waypoint> {
  require costs.at(goal) != unreached

  var route: List<Waypoint> = [goal], point = goal, course = Move.right
  while point != start {
    if not arrives_by(site, costs, point, course) {
      course = Move.all.first_where(move => arrives_by(site, costs, point, move))
        else panic("each cost came from a neighbor")
    }

    point = point.before(course)
    route.push(point)
  }

  route.reversed()
}

fn arrives_by(site: Site, costs: Field<Cost>, point: Waypoint, move: Move) -> Bool {
  origin = point.before(move)
  costs.at(origin) != unreached
    and costs.at(origin).plus(site.work(origin, move), move.length) <= costs.at(point)
}
