// Plans the dredging that gives each berth a route of the required depth.

part proofs/dredging

import ./approach as approaches { Approach }
import ./cheapest { Cost }
import ./footprint
import ./grid { Cell, Date, Positive }
import ./lattice { Field, Path, Waypoint, center_of }
import ./patches
import ./plan_promises
import ./promises { surveyed }
import ./survey as surveys { OldSurvey }
import ./sweep { Sweep }
import ./work { Job, Site }

// A cell to be dredged.
pub data Cut {
  cell: Cell,
  // Its present depth.
  depth_cm: i32,
  // The required depth less the present one.
  cut_cm: Int,
}

// Cuts whose cells are joined by their sides or corners.
pub data Shoal {
  // In order of row, and then of column.
  cuts: List<Cut>,
  // Rounded up to whole cubic meters.
  volume_m3: Int,
}

pub data DredgingPlan {
  // The exact volume of all the cuts, rounded up. The shoals' volumes can add up to more.
  volume_m3: Int,
  // In the order that the vessel meets them. There are none if the route is deep enough already.
  shoals: List<Shoal>,
  // A route with the least work, and of those a shortest. It has the same form as a passage's.
  route: List<Waypoint>,
  // The old surveys that govern a cell in the clearance width, oldest first, and then by id.
  old_surveys: List<OldSurvey>,
}

// What was planned for one berth.
pub type DredgingAnswer =
  | found(DredgingPlan)
  // This and the next two are given exactly when a passage gets them.
  | entrance_blocked
  | berth_blocked
  | unreachable
  // Every route needs a protected cell cut.
  | protected
  // The plan's volume doesn't fit in a signed 64-bit number.
  | too_much

pub fn plan_all(
  job: Job,
  cell_cm: Positive,
  entrance: Cell,
  berths: [Cell],
  old_before: Date,
) -> List<DredgingAnswer> {
  proved require every cell in job.protected { job.depths.has(cell) }

  claim never panics except [cheapest.cost_is_too_great]
  claim result.size == berths.size and every i, answer in result {
    plan_promises.is_right(
      answer,
      job,
      cell_cm,
      center_of(entrance),
      center_of(berths[i]),
      old_before,
    )
  }

  start = center_of(entrance)
  approach = Approach.of(job.depths, job.vessel, start)
    else return berths.map(_ => DredgingAnswer.entrance_blocked)

  // One search serves all the berths, since no plan counts on another's cuts.
  site = Site(job)
  goals = berths.map(center_of)
  costs = cheapest.costs_from(site, start, goals.filter(goal => approach.reaches(goal)))
  goals.map(goal => {
    if not approach.fits_at(goal) { return DredgingAnswer.berth_blocked }
    if not approach.reaches(goal) { return DredgingAnswer.unreachable }
    plan_to(goal, start, site, costs, cell_cm, old_before)
  })
}

// Answers for a berth that has a passage.
fn plan_to(
  goal: Waypoint,
  start: Waypoint,
  site: Site,
  costs: Field<Cost>,
  cell_cm: Positive,
  old_before: Date,
) -> DredgingAnswer {
  proved require not promises.has_no_route(site.job.depths, site.job.vessel, start, goal, surveyed)
  proved require cheapest.can_be_traced(costs, site.job, start)
  proved require cheapest.none_is_cheaper(costs.at(goal), site.job, start, goal)

  claim never panics except [cheapest.cost_is_too_great]
  claim plan_promises.is_right(result, site.job, cell_cm, start, goal, old_before)

  if costs.at(goal) == cheapest.unreached { return :protected }
  route = cheapest.trace_route(site, costs, start, goal)
  proof route_takes_too_much(Path { points: route }, site.job, cell_cm, start, goal, old_before)
  plan = plan_along(route, site.job, cell_cm, old_before) else return :too_much
  :found(plan)
}

// Returns none if the volume is too great.
fn plan_along(
  take route: List<Waypoint>,
  job: Job,
  cell_cm: Positive,
  old_before: Date,
) -> DredgingPlan? {
  proved require promises.keeps_depth(route, job.depths, job.vessel, surveyed)

  claim never panics
  claim if result is some(plan) {
    plan.route == route and plan_promises.describes_its_route(plan, job, cell_cm, old_before)
  } else {
    plan_promises.volume_m3(plan_promises.cut_under(route, job), cell_cm) > Int.max_value()
  }

  cells = cells_to_cut(route, job)
  proof cells_make_the_total(cells, route, job)
  volume_m3 = try volume_of(cuts_of(cells, job), cell_cm)
  shoals = shoals_of(cells, job, cell_cm)
  old_surveys = Sweep { depths: job.depths, vessel: job.vessel, route }.old_surveys(old_before)
  DredgingPlan { volume_m3, shoals, route, old_surveys }
}

fn cells_to_cut(route: [Waypoint], job: Job) -> List<Cell> {
  proved require promises.keeps_depth(route, job.depths, job.vessel, surveyed)

  claim never panics
  claim plan_promises.are_cells_to_cut(result, route, job)

  Sweep { depths: job.depths, vessel: job.vessel, route }.shallow_cells(job.depth_cm)
}

fn cuts_of(cells: [Cell], job: Job) -> List<Cut> {
  proved require are_shallow(cells, job)

  claim never panics
  claim result.map(cut => cut.cell) == cells
    and result.sum(cut => cut.cut_cm) == job.total_cut(cells)
  claim every cut in result { cut.cut_cm > 0 and plan_promises.is_right_cut(cut, job) }

  cells.map(cell => {
    shown = job.depths.at(cell) else panic("a route stays in surveyed water")
    Cut { cell, depth_cm: shown.depth_cm, cut_cm: Int(job.depth_cm) - shown.depth_cm }
  })
}

fn shoals_of(cells: [Cell], job: Job, cell_cm: Positive) -> List<Shoal> {
  proved require are_shallow(cells, job), exact_volume(cells, job, cell_cm) <= Int.max_value()

  claim never panics
  claim patches.are_patches_of(result.map(shoal => plan_promises.cells_of(shoal)), cells)
  claim every shoal in result { plan_promises.is_measured(shoal, job, cell_cm) }

  groups = patches.group(cells)
  prove every patch in groups {
    are_shallow(patch, job) and exact_volume(patch, job, cell_cm) <= Int.max_value()
  } by {
    a_part_holds_no_more(patch, cells, job, cell_cm)
  }

  shoals = groups.map(patch => shoal_of(patch, job, cell_cm))
  shoals
}

fn shoal_of(cells: [Cell], job: Job, cell_cm: Positive) -> Shoal {
  proved require are_shallow(cells, job), exact_volume(cells, job, cell_cm) <= Int.max_value()

  claim never panics
  claim plan_promises.cells_of(result) == cells and plan_promises.is_measured(result, job, cell_cm)

  cuts = cuts_of(cells, job)
  volume_m3 = volume_of(cuts, cell_cm) else panic("a shoal holds no more than its whole plan")
  Shoal { cuts, volume_m3 }
}

const cm3_per_m3 = 1_000_000

// In cubic meters, rounded up. Returns none if that doesn't fit in an Int.
fn volume_of(cuts: [Cut], cell_cm: Positive) -> Int? {
  proved require every cut in cuts { cut.cut_cm > 0 }

  spec exact = plan_promises.volume_m3(cuts.sum(cut => cut.cut_cm), cell_cm)
  claim never panics
  claim if result is some(volume) { volume == exact } else { exact > Int.max_value() }

  var total_cm: i128 = 0
  for done, cut in cuts {
    invariant total_cm == cuts[..done].sum(each => each.cut_cm) and 0 <= total_cm <= done << 63

    total_cm += cut.cut_cm
  }

  cm3 = try total_cm.checked_mul(cell_cm * cell_cm)
  Int.of((cm3 - 1).floor_div(cm3_per_m3) + 1)
}
