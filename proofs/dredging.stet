// Why the cells that were gathered along a route give its plan.

part of dredging

spec fn are_shallow(cells: [Cell], job: Job) -> Bool {
  every cell in cells {
    job.depths.at(cell) is some(shown) and shown.depth_cm < job.depth_cm
  }
}

proof fn cells_make_the_total(cells: [Cell], route: [Waypoint], job: Job) {
  require promises.keeps_depth(route, job.depths, job.vessel, surveyed),
    plan_promises.are_cells_to_cut(cells, route, job)
  claim are_shallow(cells, job) and job.total_cut(cells) == plan_promises.cut_under(route, job)

  prove are_shallow(cells, job)

  work.same_cells_same_cut(
    job,
    cells,
    job.depths.all_cells().filter(cell => plan_promises.needs_cut(cell, route, job)),
  )
}

proof fn a_part_holds_no_more(part_cells: [Cell], cells: [Cell], job: Job, cell_cm: Positive) {
  require footprint.are_in_order(part_cells), every cell in part_cells { cells.has(cell) }
  claim exact_volume(part_cells, job, cell_cm) <= exact_volume(cells, job, cell_cm)

  work.fewer_cells_cut_no_more(job, part_cells, cells)
}

spec fn exact_volume(cells: [Cell], job: Job, cell_cm: Int) -> Int {
  plan_promises.volume_m3(job.total_cut(cells), cell_cm)
}

proof fn route_takes_too_much(
  path: Path,
  job: Job,
  cell_cm: Int,
  start: Waypoint,
  goal: Waypoint,
  old_before: Date,
) {
  require job.allows_route(path.points, start, goal), job.is_cheapest(path.points, start, goal)
  claim if plan_promises.volume_m3(plan_promises.cut_under(path.points, job), cell_cm)
      > Int.max_value() {
    plan_promises.is_right(:too_much, job, cell_cm, start, goal, old_before)
  }
}
