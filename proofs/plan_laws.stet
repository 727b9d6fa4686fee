// Why the laws in plan_laws.stet follow from what's promised of plans and of passages.

part of harbor

spec fn Chart.job(self, request: Request, depth_cm: grid.Depth, protected: [Cell]) -> Job {
  require request.width_cm > 0

  Job { depths: @depths, vessel: Footprint(request.width_cm, @cell_cm), depth_cm, protected }
}

proof fn cuts_are_those_needed(
  job: Job,
  cell_cm: Int,
  start: Waypoint,
  goal: Waypoint,
  old_before: Date,
  plan: DredgingPlan,
) {
  require plan_promises.is_right(:found(plan), job, cell_cm, start, goal, old_before)

  claim job.allows_route(plan.route, start, goal)
  claim every cell: Cell {
    is_cut(cell, plan) == plan_promises.needs_cut(cell, plan.route, job)
  }

  claim every shoal in plan.shoals { shoal.cuts.size > 0 }

  prove plan_promises.are_shoals_under(plan.shoals, plan.route, job)

  groups = plan.shoals.map(shoal => plan_promises.cells_of(shoal))
  prove every cell: Cell {
    is_cut(cell, plan) == any patch in groups { patch.has(cell) }
  }

  prove every patch in groups { patch.size > 0 } by { patches.a_piece_has_a_cell(patch) }
}

proof fn survey_shows_the_cuts(
  before: Chart,
  after: Chart,
  survey: Survey,
  plan: DredgingPlan,
  depth_cm: i32,
  cell: Cell,
) {
  require after.surveys == before.surveys + [survey],
    shows_the_cuts(survey, plan, depth_cm, before.depths)

  claim after.depths.depth(cell.column, cell.row)
    == if is_cut(cell, plan) { depth_cm } else { before.depths.depth(cell.column, cell.row) }
}

proof fn dredged_route_is_deep(job: Job, route: [Waypoint], dredged: Grid) {
  require every point in route { job.allows(point) }
  require every cell: Cell {
    dredged.depth(cell.column, cell.row)
      == if plan_promises.needs_cut(cell, route, job) {
        job.depth_cm
      } else {
        job.depths.depth(cell.column, cell.row)
      }
  }

  claim promises.keeps_depth(route, dredged, job.vessel, job.depth_cm)
}

proof fn passage_is_as_deep(
  path: Path,
  depths: Grid,
  vessel: Footprint,
  start: Waypoint,
  goal: Waypoint,
  old_before: Date,
  answer: Answer,
  depth: Int,
) {
  require promises.is_right(answer, depths, vessel, start, goal, old_before),
    depth >= promises.surveyed
  require is_route(path.points, start, goal),
    promises.keeps_depth(path.points, depths, vessel, depth)
  claim answer is :found(found) and found.depth_cm >= depth
}

proof fn dredged_passage_is_deep(
  before: Chart,
  after: Chart,
  survey: Survey,
  request: Request,
  berth: Cell,
  depth_cm: grid.Depth,
  protected: [Cell],
  plan: DredgingPlan,
  answer: Answer,
) {
  require request.width_cm > 0

  spec job = before.job(request, depth_cm, protected)
  spec start = center_of(request.entrance)
  spec goal = center_of(berth)

  require plan_promises.is_right(:found(plan), job, before.cell_cm, start, goal, request.old_before)
  require after.surveys == before.surveys + [survey],
    shows_the_cuts(survey, plan, depth_cm, before.depths)
  require promises.is_right(answer, after.depths, job.vessel, start, goal, request.old_before)

  claim answer is :found(found) and found.depth_cm >= depth_cm

  cuts_are_those_needed(job, before.cell_cm, start, goal, request.old_before, plan)
  prove every cell: Cell {
    after.depths.depth(cell.column, cell.row)
      == if is_cut(cell, plan) { depth_cm } else { before.depths.depth(cell.column, cell.row) }
  } by {
    survey_shows_the_cuts(before, after, survey, plan, depth_cm, cell)
  }

  dredged_route_is_deep(job, plan.route, after.depths)
  passage_is_as_deep(
    Path { points: plan.route },
    after.depths,
    job.vessel,
    start,
    goal,
    request.old_before,
    answer,
    depth_cm,
  )
}

proof fn no_work_at(job: Job, point: Waypoint, previous: Waypoint?) {
  claim (job.work_at(point, previous) == 0) == every cell: Cell {
    if job.depths.has(cell) and job.vessel.newly_covers(point, previous, cell) {
      job.cut(cell) == 0
    }
  }

  unfold job.work_at(point, previous)
}

spec fn needs_no_cuts(route: [Waypoint], job: Job) -> Bool {
  every cell: Cell {
    if job.depths.has(cell) { not plan_promises.needs_cut(cell, route, job) }
  }
}

proof fn no_work_is_no_cuts(job: Job, route: [Waypoint]) {
  claim (job.route_work(route) == 0) == needs_no_cuts(route, job)

  if route.last() is some(last) {
    no_work_is_no_cuts(job, route[..route.size - 1])
    no_work_at(job, last, route.get(route.size - 2))
  }
}

proof fn cheapest_needs_no_cuts(
  job: Job,
  route: [Waypoint],
  deep: Path,
  start: Waypoint,
  goal: Waypoint,
) {
  require is_route(deep.points, start, goal),
    promises.keeps_depth(deep.points, job.depths, job.vessel, job.depth_cm)

  claim not job.has_no_route(start, goal)
  claim if job.is_cheapest(route, start, goal) {
    needs_no_cuts(route, job) and plan_promises.cut_under(route, job) == 0
  }

  prove job.allows_route(deep.points, start, goal)

  no_work_is_no_cuts(job, deep.points)
  no_work_is_no_cuts(job, route)
}

proof fn allowed_route_is_surveyed(job: Job, path: Path, start: Waypoint, goal: Waypoint) {
  require job.allows_route(path.points, start, goal)
  claim not promises.has_no_route(job.depths, job.vessel, start, goal, promises.surveyed)

  prove promises.keeps_depth(path.points, job.depths, job.vessel, promises.surveyed)
}

proof fn obstacles_agree(
  job: Job,
  cell_cm: Int,
  start: Waypoint,
  goal: Waypoint,
  old_before: Date,
  planned: DredgingAnswer,
  answer: Answer,
) {
  require plan_promises.is_right(planned, job, cell_cm, start, goal, old_before)
  require promises.is_right(answer, job.depths, job.vessel, start, goal, old_before)
  claim have_the_same_obstacle(planned, answer)

  is_cut_off = promises.has_no_route(job.depths, job.vessel, start, goal, promises.surveyed)
  prove every path: Path {
    if job.allows_route(path.points, start, goal) { not is_cut_off }
  } by {
    allowed_route_is_surveyed(job, path, start, goal)
  }

  if answer is :found(found) {
    deepest = Path { points: found.route }
    prove is_route(deepest.points, start, goal)
      and promises.keeps_depth(deepest.points, job.depths, job.vessel, promises.surveyed)
  }
}

proof fn answers_agree(
  job: Job,
  cell_cm: Int,
  start: Waypoint,
  goal: Waypoint,
  old_before: Date,
  planned: DredgingAnswer,
  answer: Answer,
) {
  require plan_promises.is_right(planned, job, cell_cm, start, goal, old_before)
  require promises.is_right(answer, job.depths, job.vessel, start, goal, old_before)

  claim (planned is :found(made) and made.shoals.is_empty())
    == (answer is :found(given) and given.depth_cm >= job.depth_cm)
  claim have_the_same_obstacle(planned, answer)

  obstacles_agree(job, cell_cm, start, goal, old_before, planned, answer)
  if planned is :found(plan) {
    cuts_are_those_needed(job, cell_cm, start, goal, old_before, plan)
    if plan.shoals.is_empty() {
      dredged_route_is_deep(job, plan.route, job.depths)
      passage_is_as_deep(
        Path { points: plan.route },
        job.depths,
        job.vessel,
        start,
        goal,
        old_before,
        answer,
        job.depth_cm,
      )
    } else {
      prove is_cut(plan.shoals[0].cuts[0].cell, plan)
      prove not needs_no_cuts(plan.route, job)
    }
  }

  if answer is :found(found) and found.depth_cm >= job.depth_cm {
    deep = Path { points: found.route }
    cheapest_needs_no_cuts(job, [], deep, start, goal)
    prove every path: Path {
      if job.is_cheapest(path.points, start, goal) {
        plan_promises.cut_under(path.points, job) == 0
      }
    } by {
      cheapest_needs_no_cuts(job, path.points, deep, start, goal)
    }

    if planned is :found(plan) { cheapest_needs_no_cuts(job, plan.route, deep, start, goal) }
  }
}
