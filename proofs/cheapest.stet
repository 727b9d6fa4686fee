// Why the search for the least work ends, with the least costs, which can be traced back.

part of cheapest

spec fn Cost.pair(self) -> (Int, Int) { (@work, @length) }

spec fn route_cost(route: [Waypoint], job: Job, start: Waypoint) -> (Int, Int) {
  (job.route_work(route) - job.work_at(start, none), route_length(route))
}

// The cost of reaching `to` by way of `from`.
spec fn onward(from: Visit, to: Waypoint, job: Job) -> (Int, Int) {
  (from.cost.work + job.work_at(to, from.point), from.cost.length + step_length(from.point, to))
}

// Each change to a cost makes this smaller.
spec fn total(costs: Field<Cost>) -> Int {
  claim result >= 0

  costs.lines.sum(line => line.sum(cost => cost.work * (1 << 63) + cost.length))
}

// Each visit has its waypoint's cost, unless a cheaper way was found since.
spec fn agree_with(queued: [Visit], costs: Field<Cost>) -> Bool {
  every visit: Visit {
    if queued.has(visit) { costs.at(visit.point) <= visit.cost < unreached }
  }
}

spec fn are_at_least(queued: [Visit], cost: Cost) -> Bool {
  every visit: Visit {
    if queued.has(visit) { cost <= visit.cost }
  }
}

spec fn saves_nothing(from: Visit, to: Waypoint, job: Job, costs: Field<Cost>) -> Bool {
  not job.allows(to) or (costs.at(to) != unreached and costs.at(to).pair() <= onward(from, to, job))
}

// No neighbor would be cheaper by way of `from`.
spec fn is_relaxed(from: Visit, job: Job, costs: Field<Cost>) -> Bool {
  every to: Waypoint {
    if are_neighbors(from.point, to) { saves_nothing(from, to, job, costs) }
  }
}

spec fn are_relaxed_or_queued(costs: Field<Cost>, job: Job, queued: [Visit]) -> Bool {
  every point: Waypoint {
    visit = Visit { point, cost: costs.at(point) }
    visit.cost == unreached or queued.has(visit) or is_relaxed(visit, job, costs)
  }
}

// Each waypoint that changed is an allowed neighbor of `from`, and is cheaper by way of it.
spec fn savings_come_from(from: Visit, job: Job, before: Field<Cost>, after: Field<Cost>) -> Bool {
  every to: Waypoint {
    after.at(to) == before.at(to)
      or (are_neighbors(from.point, to)
        and job.allows(to)
        and after.at(to).pair() == onward(from, to, job)
        and after.at(to) < before.at(to))
  }
}

// The queue has gained each waypoint that changed, and lost nothing.
spec fn savings_are_queued(
  from: Visit,
  before: Field<Cost>,
  after: Field<Cost>,
  was_queued: [Visit],
  queued: [Visit],
) -> Bool {
  (every point: Waypoint {
    after.at(point) == before.at(point) or queued.has(Visit { point, cost: after.at(point) })
  })
    and every visit: Visit {
      if was_queued.has(visit) {
        queued.has(visit)
      } else {
        not queued.has(visit)
          or (from.cost <= visit.cost and after.at(visit.point) <= visit.cost < unreached)
      }
    }
}

spec fn are_allowed(costs: Field<Cost>, job: Job) -> Bool {
  every point: Waypoint { costs.at(point) == unreached or job.allows(point) }
}

spec fn comes_from(point: Waypoint, origin: Waypoint, job: Job, costs: Field<Cost>) -> Bool {
  from = Visit { point: origin, cost: costs.at(origin) }
  from.cost != unreached and onward(from, point, job) <= costs.at(point).pair()
}

spec fn have_origins(costs: Field<Cost>, job: Job, start: Waypoint) -> Bool {
  opaque
  every point: Waypoint {
    point == start or costs.at(point) == unreached or has_origin(point, job, costs)
  }
}

spec fn has_origin(point: Waypoint, job: Job, costs: Field<Cost>) -> Bool {
  opaque
  any origin: Waypoint {
    are_neighbors(origin, point) and comes_from(point, origin, job, costs)
  }
}

proof fn relaxing_keeps_origins(
  before: Field<Cost>,
  after: Field<Cost>,
  job: Job,
  start: Waypoint,
  from: Visit,
) {
  require have_origins(before, job, start),
    before.at(from.point) == from.cost,
    from.cost != unreached
  require savings_come_from(from, job, before, after)
  claim have_origins(after, job, start)

  prove every point: Waypoint {
    if point != start and after.at(point) != unreached { has_origin(point, job, after) }
  }
}

proof fn some_move_arrives(site: Site, costs: Field<Cost>, start: Waypoint, point: Waypoint) {
  require can_be_traced(costs, site.job, start), point != start, costs.at(point) != unreached
  claim site.is_open(point)
    and any move in Move.all { comes_from(point, point.before(move), site.job, costs) }

  prove has_origin(point, site.job, costs)
}

proof fn settled_is_cheapest(
  costs: Field<Cost>,
  job: Job,
  queued: [Visit],
  start: Waypoint,
  goal: Waypoint,
) {
  require costs.at(start) == free,
    are_relaxed_or_queued(costs, job, queued),
    are_at_least(queued, costs.at(goal))
  require agree_with(queued, costs)
  claim none_is_cheaper(costs.at(goal), job, start, goal)

  prove every path: Path {
    if job.allows_route(path.points, start, goal) {
      costs.at(goal) != unreached and costs.at(goal).pair() <= route_cost(path.points, job, start)
    }
  } by {
    route_is_no_cheaper(path.points, costs, job, queued, start, goal, costs.at(goal))
  }
}

// Each waypoint of a route is relaxed in its turn, until the route is past the settled costs.
proof fn route_is_no_cheaper(
  route: [Waypoint],
  costs: Field<Cost>,
  job: Job,
  queued: [Visit],
  start: Waypoint,
  goal: Waypoint,
  settled: Cost,
) {
  require costs.at(start) == free,
    are_relaxed_or_queued(costs, job, queued),
    are_at_least(queued, settled)
  require job.allows_route(route, start, goal)

  spec bound = if costs.at(goal) < settled { costs.at(goal) } else { settled }
  claim bound != unreached and bound.pair() <= route_cost(route, job, start)

  if route.size > 1 {
    previous = route[route.size - 2]
    route_is_no_cheaper(route[..route.size - 1], costs, job, queued, start, previous, settled)
    prove if costs.at(previous) < settled {
      saves_nothing(Visit { point: previous, cost: costs.at(previous) }, goal, job, costs)
    }
  }
}

proof fn steps_add_up(route: [Waypoint], costs: Field<Cost>, job: Job) {
  require route.size > 0,
    every i in 1..route.size { comes_from(route[i], route[i - 1], job, costs) }
  claim route_cost(route, job, route[0]) <= costs.at(route[route.size - 1]).pair()

  if route.size > 1 { steps_add_up(route[..route.size - 1], costs, job) }
}

proof fn traced_is_cheapest(
  route: [Waypoint],
  costs: Field<Cost>,
  job: Job,
  start: Waypoint,
  goal: Waypoint,
) {
  require is_route(route, start, goal), none_is_cheaper(costs.at(goal), job, start, goal)
  require every i in 1..route.size { comes_from(route[i], route[i - 1], job, costs) }
  claim job.is_cheapest(route, start, goal)

  steps_add_up(route, costs, job)
}
