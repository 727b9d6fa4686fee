// What makes an answer right, in terms of cells and routes, with no regard to how it was found.

import ./footprint { Footprint }
import ./grid { Cell, Date, Grid, Sounding, impassable }
import ./lattice { Path, Waypoint, is_route, route_length }
import ./passage { Answer, OldSurvey }
import ./survey as surveys { Survey }

// A cell shows the shallowest reading from the newest surveys that measured it, or none if no
// survey did. Of two surveys that tie, it names the one with the lower id.
pub spec fn is_right_sounding(answer: Sounding?, in_force: [Survey], cell: Cell) -> Bool {
  shown = answer else return every survey in in_force {
    every reading in survey.readings { reading.cell != cell }
  }

  (any survey in in_force { survey.measured(cell, shown) }) and every survey in in_force {
    every reading in survey.readings {
      if reading.cell == cell {
        is_before(survey.date, shown.date)
          or (survey.date == shown.date
            and (shown.depth_cm, shown.survey_id) <= (reading.depth_cm, survey.id))
      }
    }
  }
}

// This is spelled out, so that it doesn't depend on the order of a Date's fields as `<` does.
pub spec fn is_before(a: Date, b: Date) -> Bool {
  (a.year, a.month, a.day) < (b.year, b.month, b.day)
}

// Every surveyed cell is at least this deep, and no other cell is.
const surveyed: Int = impassable + 1

pub spec fn is_right(
  answer: Answer,
  depths: Grid,
  vessel: Footprint,
  start: Waypoint,
  goal: Waypoint,
  old_before: Date,
) -> Bool {
  opaque
  fits_entrance = has_depth(start, depths, vessel, surveyed)
  fits_berth = has_depth(goal, depths, vessel, surveyed)
  match answer {
    :entrance_blocked => not fits_entrance
    :berth_blocked => fits_entrance and not fits_berth
    :unreachable =>
      fits_entrance and fits_berth and has_no_route(depths, vessel, start, goal, surveyed)
    :found(found) => {
      route = found.route
      is_safe = found.depth_cm >= surveyed and keeps_depth(route, depths, vessel, found.depth_cm)
      is_deepest = has_no_route(depths, vessel, start, goal, found.depth_cm + 1)
      names_its_limit = passes_over(route, vessel, found.limiting_cell)
        and depths.at(found.limiting_cell)?.depth_cm == found.depth_cm
      names_old_surveys = every survey: OldSurvey {
        found.old_surveys.has(survey)
          == (is_before(survey.date, old_before) and relies_on(route, depths, vessel, survey))
      }

      is_route(route, start, goal)
        and is_safe
        and is_deepest
        and is_shortest(route_length(route), depths, vessel, start, goal, found.depth_cm)
        and names_its_limit
        and is_on_the_bar(found.limiting_cell, route, depths, vessel, found.depth_cm)
        and names_old_surveys
        and are_in_order(found.old_surveys)
    }
  }
}

// Every cell under the vessel is this deep, counting any that would be beyond the chart's edge.
pub spec fn has_depth(point: Waypoint, depths: Grid, vessel: Footprint, depth: Int) -> Bool {
  every column: Int {
    every row: Int {
      if vessel.covers(point.x, point.y, column, row) { depths.depth(column, row) >= depth }
    }
  }
}

pub spec fn keeps_depth(route: [Waypoint], depths: Grid, vessel: Footprint, depth: Int) -> Bool {
  every point in route { has_depth(point, depths, vessel, depth) }
}

pub spec fn has_no_route(
  depths: Grid,
  vessel: Footprint,
  start: Waypoint,
  goal: Waypoint,
  depth: Int,
) -> Bool {
  every path: Path {
    if is_route(path.points, start, goal) { not keeps_depth(path.points, depths, vessel, depth) }
  }
}

// No route that keeps this depth is shorter than `length`.
pub spec fn is_shortest(
  length: Int,
  depths: Grid,
  vessel: Footprint,
  start: Waypoint,
  goal: Waypoint,
  depth: Int,
) -> Bool {
  opaque
  every path: Path {
    if is_route(path.points, start, goal) and keeps_depth(path.points, depths, vessel, depth) {
      length <= route_length(path.points)
    }
  }
}

// The cell is under the vessel where the route last leaves deeper water. So it's on a shoal that
// can't be gone around: a deeper route gets as far as the waypoint before, and none gets to this
// waypoint or to any later one.
pub spec fn is_on_the_bar(
  cell: Cell,
  route: [Waypoint],
  depths: Grid,
  vessel: Footprint,
  depth: Int,
) -> Bool {
  opaque
  any bar in 0..route.size {
    (bar == 0 or not has_no_route(depths, vessel, route[0], route[bar - 1], depth + 1))
      and (every i in bar..route.size {
        has_no_route(depths, vessel, route[0], route[i], depth + 1)
      })
      and is_first_under(cell, route[bar], depths, vessel, depth)
  }
}

// Of the cells with this depth under the vessel, it has the lowest row, and then the lowest column.
pub spec fn is_first_under(
  cell: Cell,
  point: Waypoint,
  depths: Grid,
  vessel: Footprint,
  depth: Int,
) -> Bool {
  vessel.covers(point.x, point.y, cell.column, cell.row) and every other: Cell {
    if vessel.covers(point.x, point.y, other.column, other.row)
        and depths.at(other)?.depth_cm == depth {
      (cell.row, cell.column) <= (other.row, other.column)
    }
  }
}

pub spec fn passes_over(route: [Waypoint], vessel: Footprint, cell: Cell) -> Bool {
  any point in route { vessel.covers(point.x, point.y, cell.column, cell.row) }
}

pub spec fn relies_on(
  route: [Waypoint],
  depths: Grid,
  vessel: Footprint,
  survey: OldSurvey,
) -> Bool {
  any cell: Cell {
    passes_over(route, vessel, cell) and governs(survey, depths, cell)
  }
}

// Oldest first, and then by id, with none listed twice.
pub spec fn are_in_order(listed: [OldSurvey]) -> Bool {
  every i in 1..listed.size {
    is_before(listed[i - 1].date, listed[i].date)
      or (listed[i - 1].date == listed[i].date and listed[i - 1].id < listed[i].id)
  }
}

pub spec fn governs(survey: OldSurvey, depths: Grid, cell: Cell) -> Bool {
  depths.at(cell) is some(shown) and shown.survey_id == survey.id and shown.date == survey.date
}
