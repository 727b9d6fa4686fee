// Plans the dredging that gives each berth a route of the required depth.

import ./cheapest { Cost }
import ./grid { Cell, Date, Positive }
import ./lattice { Field, Waypoint, center_of }
import ./passage { Approach, OldSurvey }
import ./patches
import ./work { Job, Site }

// A cell to be dredged.
pub data Cut {
  cell: Cell,
  // Its present depth.
  depth_cm: i32,
  // The required depth less the present one.
  cut_cm: Int,
}

// Cuts whose cells are joined by their sides or corners.
pub data Shoal {
  // In order of row, and then of column.
  cuts: List<Cut>,
  // Rounded up to whole cubic meters.
  volume_m3: Int,
}

pub data DredgingPlan {
  // The exact volume of all the cuts, rounded up. The shoals' volumes can add up to more.
  volume_m3: Int,
  // In the order that the vessel meets them. There are none if the route is deep enough already.
  shoals: List<Shoal>,
  // A route with the least work, and of those a shortest. It has the same form as a passage's.
  route: List<Waypoint>,
  // The old surveys that govern a cell in the clearance width, oldest first, and then by id.
  old_surveys: List<OldSurvey>,
}

// What was planned for one berth.
pub type DredgingAnswer =
  | found(DredgingPlan)
  // This and the next two are given exactly when a passage gets them.
  | entrance_blocked
  | berth_blocked
  | unreachable
  // Every route needs a protected cell cut.
  | protected
  // The plan's volume doesn't fit in a signed 64-bit number.
  | too_much

pub fn plan_all(
  job: Job,
  cell_cm: Positive,
  entrance: Cell,
  berths: [Cell],
  old_before: Date,
) -> List<DredgingAnswer> {
  start = center_of(entrance)
  approach = Approach.of(job.depths, job.vessel, start)
    else return berths.map(_ => DredgingAnswer.entrance_blocked)

  // One search serves all the berths, since no plan counts on another's cuts.
  site = Site(job)
  goals = berths.map(center_of)
  costs = cheapest.costs_from(site, start, goals.filter(goal => approach.reaches(goal)))
  goals.map(goal => {
    if not approach.fits_at(goal) { return DredgingAnswer.berth_blocked }
    if not approach.reaches(goal) { return DredgingAnswer.unreachable }
    if costs.at(goal) == cheapest.unreached { return DredgingAnswer.protected }
    plan = plan_along(cheapest.trace_route(site, costs, start, goal), job, cell_cm, old_before)
      else return DredgingAnswer.too_much
    DredgingAnswer.found(plan)
  })
}

// Returns none if the volume is too great.
fn plan_along(
  take route: List<Waypoint>,
  job: Job,
  cell_cm: Positive,
  old_before: Date,
) -> DredgingPlan? {
  cells = cells_to_cut(route, job)
  volume_m3 = try volume_of(cells.map(cell => cut_of(cell, job)), cell_cm)
  shoals = patches.group(cells).map(patch => shoal_of(patch, job, cell_cm))
  old_surveys = passage.old_surveys_under(job.depths, job.vessel, route, old_before)
  DredgingPlan { volume_m3, shoals, route, old_surveys }
}

// Returns each cell under the route that's too shallow, in the order that the vessel meets them.
fn cells_to_cut(route: [Waypoint], job: Job) -> List<Cell> {
  var found = Set<Cell>()
  for index, point in route {
    for cell in job.vessel.new_cells(point, route.get(index - 1)) {
      if job.depths.at(cell) is some(shown) and shown.depth_cm < job.depth_cm { found.add(cell) }
    }
  }

  found.keys()
}

fn cut_of(cell: Cell, job: Job) -> Cut {
  shown = job.depths.at(cell) else panic("a route stays in surveyed water")
  Cut { cell, depth_cm: shown.depth_cm, cut_cm: Int(job.depth_cm) - shown.depth_cm }
}

fn shoal_of(cells: [Cell], job: Job, cell_cm: Positive) -> Shoal {
  cuts = cells.map(cell => cut_of(cell, job))
  volume_m3 = volume_of(cuts, cell_cm) else panic("a shoal holds no more than its whole plan")
  Shoal { cuts, volume_m3 }
}

const cm3_per_m3 = 1_000_000

// In cubic meters, rounded up. Returns none if that doesn't fit in an Int.
fn volume_of(cuts: [Cut], cell_cm: Positive) -> Int? {
  var total_cm: i128 = 0
  for cut in cuts { total_cm += cut.cut_cm }
  cm3 = try total_cm.checked_mul(cell_cm * cell_cm)
  Int.of((cm3 - 1).floor_div(cm3_per_m3) + 1)
}
