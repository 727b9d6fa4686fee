// What makes a dredging plan right, with no regard to how it was found. work.stet defines a cut, a
// route's work and the routes that are allowed.

import ./dredging { Cut, DredgingAnswer, DredgingPlan, Shoal }
import ./grid { Cell, Date }
import ./lattice { Path, Waypoint }
import ./patches
import ./promises { surveyed }
import ./survey as surveys { OldSurvey }
import ./work { Job }

pub spec fn is_right(
  answer: DredgingAnswer,
  job: Job,
  cell_cm: Int,
  start: Waypoint,
  goal: Waypoint,
  old_before: Date,
) -> Bool {
  opaque
  fits_entrance = promises.has_depth(start, job.depths, job.vessel, surveyed)
  fits_berth = promises.has_depth(goal, job.depths, job.vessel, surveyed)
  is_cut_off = promises.has_no_route(job.depths, job.vessel, start, goal, surveyed)
  match answer {
    :entrance_blocked => not fits_entrance
    :berth_blocked => fits_entrance and not fits_berth
    :unreachable => fits_entrance and fits_berth and is_cut_off
    :protected => not is_cut_off and job.has_no_route(start, goal)
    :too_much => any path: Path {
      job.allows_route(path.points, start, goal)
        and job.is_cheapest(path.points, start, goal)
        and volume_m3(cut_under(path.points, job), cell_cm) > Int.max_value()
    }
    :found(plan) => job.allows_route(plan.route, start, goal)
      and job.is_cheapest(plan.route, start, goal)
      and describes_its_route(plan, job, cell_cm, old_before)
  }
}

pub spec fn describes_its_route(
  plan: DredgingPlan,
  job: Job,
  cell_cm: Int,
  old_before: Date,
) -> Bool {
  opaque
  names_old_surveys = every survey: OldSurvey {
    plan.old_surveys.has(survey)
      == (promises.is_before(survey.date, old_before)
        and promises.relies_on(plan.route, job.depths, job.vessel, survey))
  }

  plan.volume_m3 == volume_m3(cut_under(plan.route, job), cell_cm)
    and are_shoals_under(plan.shoals, plan.route, job)
    and (every shoal in plan.shoals { is_measured(shoal, job, cell_cm) })
    and names_old_surveys
    and promises.are_in_order(plan.old_surveys)
}

pub spec fn needs_cut(cell: Cell, route: [Waypoint], job: Job) -> Bool {
  promises.passes_over(route, job.vessel, cell) and job.cut(cell) > 0
}

// The sum of the cuts under a route, with each cell counted once.
pub spec fn cut_under(route: [Waypoint], job: Job) -> Int {
  opaque
  job.total_cut(job.depths.all_cells().filter(cell => needs_cut(cell, route, job)))
}

pub spec fn volume_m3(cut_cm: Int, cell_cm: Int) -> Int {
  (cut_cm * (cell_cm * cell_cm) + 999_999) / 1_000_000
}

pub spec fn are_shoals_under(shoals: [Shoal], route: [Waypoint], job: Job) -> Bool {
  opaque
  any cells: List<Cell> {
    are_cells_to_cut(cells, route, job)
      and patches.are_patches_of(shoals.map(shoal => cells_of(shoal)), cells)
  }
}

// These are the cells under the route that need a cut, in the order that the vessel meets them.
pub spec fn are_cells_to_cut(cells: [Cell], route: [Waypoint], job: Job) -> Bool {
  opaque
  cells.strictly_sorted((a, b) => promises.is_met_before(a, b, route, job.vessel))
    and every cell: Cell { cells.has(cell) == needs_cut(cell, route, job) }
}

pub spec fn cells_of(shoal: Shoal) -> List<Cell> { shoal.cuts.map(cut => cut.cell) }

pub spec fn is_measured(shoal: Shoal, job: Job, cell_cm: Int) -> Bool {
  opaque
  shoal.volume_m3 == volume_m3(shoal.cuts.sum(cut => cut.cut_cm), cell_cm)
    and every cut in shoal.cuts { is_right_cut(cut, job) }
}

pub spec fn is_right_cut(cut: Cut, job: Job) -> Bool {
  job.depths.at(cut.cell)?.depth_cm == cut.depth_cm and cut.cut_cm == job.depth_cm - cut.depth_cm
}
