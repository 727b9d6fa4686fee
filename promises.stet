// What makes an answer right, in terms of cells and routes, with no regard to how it was found.

import ./footprint { Footprint }
import ./grid { Cell, Date, Grid, Sounding, impassable }
import ./lattice { Path, Waypoint, is_route, route_length }
import ./passage { Answer }
import ./survey as surveys { OldSurvey, Survey }

// A cell shows the shallowest reading from the newest surveys that measured it, or none if no
// survey did. Of two surveys that tie, it names the one with the lower id.
pub spec fn is_right_sounding(answer: Sounding?, in_force: [Survey], cell: Cell) -> Bool {
  shown = answer else return every survey in in_force {
    every reading in survey.readings { reading.cell != cell }
  }

  (any survey in in_force { survey.measured(cell, shown) }) and every survey in in_force {
    every reading in survey.readings {
      if reading.cell == cell {
        is_before(survey.date, shown.date)
          or (survey.date == shown.date
            and (shown.depth_cm, shown.survey_id) <= (reading.depth_cm, survey.id))
      }
    }
  }
}

// This is spelled out, so that it doesn't depend on the order of a Date's fields as `<` does.
pub spec fn is_before(a: Date, b: Date) -> Bool {
  (a.year, a.month, a.day) < (b.year, b.month, b.day)
}

pub spec fn is_real_depth(depth_cm: Int) -> Bool { -2_147_483_647 <= depth_cm <= 2_147_483_647 }

// The two differ only by this amount, in each reading.
pub spec fn is_corrected(after: Survey, before: Survey, amount_cm: Int) -> Bool {
  after.id == before.id
    and after.date == before.date
    and after.readings.size == before.readings.size
    and every i, reading in before.readings {
      after.readings[i].cell == reading.cell
        and after.readings[i].depth_cm == reading.depth_cm + amount_cm
    }
}

// Every surveyed cell is at least this deep, and no other cell is.
pub const surveyed: Int = impassable + 1

pub spec fn is_right(
  answer: Answer,
  depths: Grid,
  vessel: Footprint,
  start: Waypoint,
  goal: Waypoint,
  old_before: Date,
) -> Bool {
  opaque
  fits_entrance = has_depth(start, depths, vessel, surveyed)
  fits_berth = has_depth(goal, depths, vessel, surveyed)
  match answer {
    :entrance_blocked => not fits_entrance
    :berth_blocked => fits_entrance and not fits_berth
    :unreachable =>
      fits_entrance and fits_berth and has_no_route(depths, vessel, start, goal, surveyed)
    :found(found) => {
      route = found.route
      is_safe = found.depth_cm >= surveyed and keeps_depth(route, depths, vessel, found.depth_cm)
      is_deepest = has_no_route(depths, vessel, start, goal, found.depth_cm + 1)
      names_its_limit = passes_over(route, vessel, found.limiting_cell)
        and depths.at(found.limiting_cell)?.depth_cm == found.depth_cm
      names_old_surveys = every survey: OldSurvey {
        found.old_surveys.has(survey)
          == (is_before(survey.date, old_before) and relies_on(route, depths, vessel, survey))
      }

      is_route(route, start, goal)
        and is_safe
        and is_deepest
        and is_shortest(route_length(route), depths, vessel, start, goal, found.depth_cm)
        and names_its_limit
        and is_limiting(found.limiting_cell, route, depths, vessel, found.depth_cm)
        and names_old_surveys
        and are_in_order(found.old_surveys)
    }
  }
}

// Every cell under the vessel is this deep, counting any that would be beyond the chart's edge.
pub spec fn has_depth(point: Waypoint, depths: Grid, vessel: Footprint, depth: Int) -> Bool {
  every column: Int {
    every row: Int {
      if vessel.covers(point.x, point.y, column, row) { depths.depth(column, row) >= depth }
    }
  }
}

pub spec fn keeps_depth(route: [Waypoint], depths: Grid, vessel: Footprint, depth: Int) -> Bool {
  every point in route { has_depth(point, depths, vessel, depth) }
}

pub spec fn has_no_route(
  depths: Grid,
  vessel: Footprint,
  start: Waypoint,
  goal: Waypoint,
  depth: Int,
) -> Bool {
  every path: Path {
    if is_route(path.points, start, goal) { not keeps_depth(path.points, depths, vessel, depth) }
  }
}

// No route that keeps this depth is shorter than `length`.
pub spec fn is_shortest(
  length: Int,
  depths: Grid,
  vessel: Footprint,
  start: Waypoint,
  goal: Waypoint,
  depth: Int,
) -> Bool {
  opaque
  every path: Path {
    if is_route(path.points, start, goal) and keeps_depth(path.points, depths, vessel, depth) {
      length <= route_length(path.points)
    }
  }
}

// Of the route's shallowest cells, this is the first that has to be dredged. Dredging it and the
// later ones opens a deeper route, and dredging only the later ones doesn't.
pub spec fn is_limiting(
  cell: Cell,
  route: [Waypoint],
  depths: Grid,
  vessel: Footprint,
  depth: Int,
) -> Bool {
  opaque
  any cells: List<Cell> {
    are_shallowest(cells, route, depths, vessel, depth) and any i in 0..cells.size {
      cells[i] == cell
        and dredging_deepens(cells, i, route, depths, vessel, depth)
        and not dredging_deepens(cells, i + 1, route, depths, vessel, depth)
    }
  }
}

// These are the cells under the route that have this depth, in the order that the vessel meets
// them.
pub spec fn are_shallowest(
  cells: [Cell],
  route: [Waypoint],
  depths: Grid,
  vessel: Footprint,
  depth: Int,
) -> Bool {
  opaque
  cells.strictly_sorted((a, b) => is_met_before(a, b, route, vessel)) and every cell: Cell {
    cells.has(cell) == (passes_over(route, vessel, cell) and depths.at(cell)?.depth_cm == depth)
  }
}

// Cells that come under the vessel together are in order of row, and then of column.
pub spec fn is_met_before(a: Cell, b: Cell, route: [Waypoint], vessel: Footprint) -> Bool {
  (steps_to(a, route, vessel), a.row, a.column) < (steps_to(b, route, vessel), b.row, b.column)
}

pub spec fn steps_to(cell: Cell, route: [Waypoint], vessel: Footprint) -> Int {
  route.find_where(point => vessel.covers(point.x, point.y, cell.column, cell.row)) else route.size
}

// If the cells from index `first` on were dredged, a deeper route would join this one's ends.
pub spec fn dredging_deepens(
  cells: [Cell],
  first: Int,
  route: [Waypoint],
  depths: Grid,
  vessel: Footprint,
  depth: Int,
) -> Bool {
  opaque
  route.size > 0 and any path: Path {
    is_route(path.points, route[0], route[route.size - 1])
      and every point in path.points { dredging_clears(cells, first, point, depths, vessel, depth) }
  }
}

// Each cell under the vessel is deeper than `depth` already, or is one of those to be dredged.
pub spec fn dredging_clears(
  cells: [Cell],
  first: Int,
  point: Waypoint,
  depths: Grid,
  vessel: Footprint,
  depth: Int,
) -> Bool {
  opaque
  every column: Int {
    every row: Int {
      if vessel.covers(point.x, point.y, column, row) {
        depths.depth(column, row) > depth or is_listed_from(cells, first, column, row)
      }
    }
  }
}

pub spec fn is_listed_from(cells: [Cell], first: Int, column: Int, row: Int) -> Bool {
  any i, cell in cells { i >= first and cell.column == column and cell.row == row }
}

pub spec fn passes_over(route: [Waypoint], vessel: Footprint, cell: Cell) -> Bool {
  any point in route { vessel.covers(point.x, point.y, cell.column, cell.row) }
}

pub spec fn relies_on(
  route: [Waypoint],
  depths: Grid,
  vessel: Footprint,
  survey: OldSurvey,
) -> Bool {
  any cell: Cell {
    passes_over(route, vessel, cell) and governs(survey, depths, cell)
  }
}

// Oldest first, and then by id, with none listed twice.
pub spec fn are_in_order(listed: [OldSurvey]) -> Bool {
  every i in 1..listed.size {
    is_before(listed[i - 1].date, listed[i].date)
      or (listed[i - 1].date == listed[i].date and listed[i - 1].id < listed[i].id)
  }
}

pub spec fn governs(survey: OldSurvey, depths: Grid, cell: Cell) -> Bool {
  depths.at(cell) is some(shown) and shown.survey_id == survey.id and shown.date == survey.date
}
