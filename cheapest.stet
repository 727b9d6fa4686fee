// Searches the lattice for routes with the least work, and of those the shortest.

part proofs/cheapest

import ./lattice {
  Field, Move, Path, Waypoint, are_neighbors, is_route, route_length, same_shape, step_length,
}
import ./work as works { Job, Site }

// What a route takes, apart from the work at the entrance, which is the same for all of them. Costs
// are ordered by their work, and then by their length.
pub data Cost { work: i128, length: Int } where work >= 0 and length >= 0
pub Cost is Ordered

const free = Cost { work: 0, length: 0 }

pub const unreached = Cost { work: i128.max_value(), length: Int.max_value() }

fn Cost.plus(self, work: i128, length: Int) -> Cost {
  proved require 0 <= work <= 1 << 100, 0 <= length <= 99

  claim never panics except [cost_is_too_great]
  claim result.work == @work + work and result.length == @length + length and result < unreached

  if @work >= unreached.work - work or @length >= unreached.length - length {
    cost_is_too_great(self)
  }

  Cost { work: @work + work, length: @length + length }
}

// This would take a route of some 10^17 waypoints, or over 10^28 cells, which no memory holds.
pub fn cost_is_too_great(cost: Cost) -> never {
  proved require cost.work > 1 << 126 or cost.length > 9_000_000_000_000_000_000

  panic("a route's work or length is too great to count: {cost.work}, {cost.length}")
}

data Visit { point: Waypoint, cost: Cost }

fn is_cheaper(a: Visit, b: Visit) -> Bool { a.cost < b.cost }

// Returns the cost of reaching each waypoint from `start`. It stops once the goals' costs are
// final. This is Dijkstra's algorithm.
pub fn costs_from(site: Site, start: Waypoint, take goals: List<Waypoint>) -> Field<Cost> {
  claim never panics except [cost_is_too_great]
  claim terminates
  claim can_be_traced(result, site.job, start)
  claim every goal in goals { none_is_cheaper(result.at(goal), site.job, start, goal) }

  var costs = lattice.filled_like(site.least, unreached), queue = Heap<Visit>()
  if not site.is_open(start) { return costs }

  costs.set(start, free)
  queue.push(Visit { point: start, cost: free }, is_cheaper)
  while goals.last() is some(goal) {
    invariant same_shape(costs, site.least) and is_heap(queue.items(), is_cheaper)
    invariant can_be_traced(costs, site.job, start) and costs.at(start) == free
    invariant agree_with(queue.items(), costs)
      and are_relaxed_or_queued(costs, site.job, queue.items())

    // A goal is dropped once nothing in the queue could lead to it more cheaply.
    invariant every wanted in old goals {
      goals.has(wanted) or are_at_least(queue.items(), costs.at(wanted))
    }

    decreases total(costs) + queue.size

    spec queued = queue.items()
    spec before = costs
    from = queue.pop(is_cheaper) else break
    if costs.at(goal) <= from.cost { goals.pop() }
    prove every visit: Visit {
      queued.has(visit) == (visit == from or queue.items().has(visit))
    }

    prove are_at_least(queued, from.cost)
    if from.cost > costs.at(from.point) { continue }
    relax(from, site, edit costs, edit queue)
    proof relaxing_keeps_origins(before, costs, site.job, start, from)
  }

  prove every wanted in old goals {
    none_is_cheaper(costs.at(wanted), site.job, start, wanted)
  } by {
    settled_is_cheapest(costs, site.job, queue.items(), start, wanted)
  }

  costs
}

fn relax(from: Visit, site: Site, edit costs: Field<Cost>, edit queue: Heap<Visit>) {
  proved require site.job.allows(from.point),
    same_shape(costs, site.least),
    is_heap(queue.items(), is_cheaper)

  claim never panics except [cost_is_too_great]
  claim same_shape(costs, site.least) and is_heap(queue.items(), is_cheaper)
  claim total(costs) + queue.size <= total(old costs) + old queue.size
  claim savings_come_from(from, site.job, old costs, costs)
  claim savings_are_queued(from, old costs, costs, (old queue).items(), queue.items())
  claim is_relaxed(from, site.job, costs)

  for done, move in Move.all {
    invariant same_shape(costs, site.least) and is_heap(queue.items(), is_cheaper)
    invariant savings_come_from(from, site.job, old costs, costs)
    invariant savings_are_queued(from, old costs, costs, (old queue).items(), queue.items())
    invariant every to: Waypoint {
      every i in 0..done {
        if to.x == from.point.x + Move.all[i].across and to.y == from.point.y + Move.all[i].along {
          saves_nothing(from, to, site.job, costs)
        }
      }
    }

    prove site.is_open(from.point)
    point = from.point.after(move)
    cost = cheaper_cost(from, move, site, costs.at(point)) else continue
    costs.set(point, cost)
    queue.push(Visit { point, cost }, is_cheaper)
  }
}

// Returns the cost after a move, if the move is allowed and that's less than `best`.
fn cheaper_cost(from: Visit, move: Move, site: Site, best: Cost) -> Cost? {
  proved require site.is_open(from.point)

  spec to = from.point.after(move)
  claim never panics except [cost_is_too_great]
  claim if result is some(cost) {
    site.job.allows(to)
      and cost < best
      and cost < unreached
      and cost.pair() == onward(from, to, site.job)
  } else {
    not site.job.allows(to) or (best != unreached and best.pair() <= onward(from, to, site.job))
  }

  if not site.is_open(from.point.after(move)) { return none }

  // Adding up the work is the slow part, so it's skipped where even none wouldn't help.
  if from.cost.plus(0, move.length) >= best { return none }
  cost = from.cost.plus(site.work(from.point, move), move.length)
  if cost < best { cost } else { none }
}

// Returns a cheapest route to `goal`, by following the result of `costs_from` back to the start.
// Like a passage, it holds its course for as long as it can.
//
// It starts by stepping left, and when it has to turn, undoes the first of `Move.all` that arrives
// there. So it tries left before right, and up before down. `shortest.trace_route` looks alike, but
// tries the opposite steps. Merging the two would change routes that callers get.
pub fn trace_route(
  site: Site,
  costs: Field<Cost>,
  start: Waypoint,
  goal: Waypoint,
) -> List<Waypoint> {
  require costs.at(goal) != unreached
  proved require can_be_traced(costs, site.job, start),
    none_is_cheaper(costs.at(goal), site.job, start, goal)

  claim never panics except [cost_is_too_great]
  claim terminates
  claim site.job.allows_route(result, start, goal) and site.job.is_cheapest(result, start, goal)

  var route: List<Waypoint> = [goal], point = goal, course = Move.right
  while point != start {
    invariant is_route(route, goal, point) and every passed in route { site.job.allows(passed) }
    invariant costs.at(point) != unreached
    invariant every i in 1..route.size { comes_from(route[i - 1], route[i], site.job, costs) }
    decreases (costs.at(point).work, costs.at(point).length)

    proof some_move_arrives(site, costs, start, point)
    if not arrives_by(site, costs, point, course) {
      course = Move.all.first_where(move => arrives_by(site, costs, point, move))
        else panic("each cost came from a neighbor")
    }

    point = point.before(course)
    route.push(point)
  }

  proof traced_is_cheapest(route.reversed(), costs, site.job, start, goal)
  route.reversed()
}

fn arrives_by(site: Site, costs: Field<Cost>, point: Waypoint, move: Move) -> Bool {
  proved require site.is_open(point), are_allowed(costs, site.job)

  claim never panics except [cost_is_too_great]
  claim result == comes_from(point, point.before(move), site.job, costs)

  origin = point.before(move)
  costs.at(origin) != unreached
    and costs.at(origin).plus(site.work(origin, move), move.length) <= costs.at(point)
}

// If any route to `goal` is allowed, then the search reached it, and no such route costs less.
pub spec fn none_is_cheaper(cost: Cost, job: Job, start: Waypoint, goal: Waypoint) -> Bool {
  opaque
  every path: Path {
    if job.allows_route(path.points, start, goal) {
      cost != unreached and cost.pair() <= route_cost(path.points, job, start)
    }
  }
}

// From each waypoint that was reached, a move leads back toward the start.
pub spec fn can_be_traced(costs: Field<Cost>, job: Job, start: Waypoint) -> Bool {
  are_allowed(costs, job) and have_origins(costs, job, start)
}
