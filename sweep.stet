// Walks the cells under a route, in the order that the vessel meets them, to list the shallow ones
// or the old surveys that govern them. Passages and dredging plans both need those.

import ./footprint { Footprint }
import ./grid { Cell, Date, Grid }
import ./lattice { Waypoint }
import ./promises { surveyed }
import ./survey as surveys { OldSurvey }

pub data Sweep { depths: read Grid, vessel: Footprint, route: [Waypoint] }

pub spec fn Sweep.is_surveyed(self) -> Bool {
  promises.keeps_depth(@route, @depths, @vessel, surveyed)
}

// Returns the cells that come under the vessel at one waypoint of the route.
fn Sweep.new_cells(self, index: Size) -> List<Cell> {
  proved require @is_surveyed(), index < @route.size

  proof surveyed_water_has_room(@depths, @vessel, @route[index])
  proof if index > 0 { surveyed_water_has_room(@depths, @vessel, @route[index - 1]) }
  @vessel.new_cells(@route[index], @route.get(index - 1))
}

proof fn surveyed_water_has_room(depths: Grid, vessel: Footprint, point: Waypoint) {
  require promises.has_depth(point, depths, vessel, surveyed)
  claim vessel.has_room_at(point)

  prove vessel.covers(point.x, point.y, point.x.floor_div(2), point.y.floor_div(2))
}

pub fn Sweep.is_shallow(self, cell: Cell, depth_cm: Int) -> Bool {
  @depths.at(cell) is some(shown) and shown.depth_cm < depth_cm
}

pub spec fn Sweep.are_in_order(self, cells: [Cell]) -> Bool {
  cells.strictly_sorted((a, b) => promises.is_met_before(a, b, @route, @vessel))
}

spec fn Sweep.steps_to(self, cell: Cell) -> Int { promises.steps_to(cell, @route, @vessel) }

// A cell counts as shallow if it has less than `depth_cm`.
pub fn Sweep.shallow_cells(self, depth_cm: Int) -> List<Cell> {
  proved require @is_surveyed()

  claim never panics
  claim @are_in_order(result)
  claim every cell: Cell {
    result.has(cell)
      == (promises.passes_over(@route, @vessel, cell) and @is_shallow(cell, depth_cm))
  }

  var found = Set<Cell>()
  for index in 0..@route.size {
    // The set has the shallow cells so far, in the order that the vessel met them.
    invariant @are_in_order(found.keys()) and every cell: Cell {
      found.has(cell) == (@steps_to(cell) < index and @is_shallow(cell, depth_cm))
    }

    @note_shallow(@new_cells(index), index, depth_cm, edit found)
  }

  found.keys()
}

fn Sweep.note_shallow(self, cells: [Cell], steps: Int, depth_cm: Int, edit found: Set<Cell>) {
  proved require footprint.are_in_order(cells), @are_in_order(found.keys())
  proved require every cell in cells { @steps_to(cell) <= steps }
  proved require every cell: Cell {
    if @steps_to(cell) == steps { cells.has(cell) }
  }

  proved require every cell: Cell {
    found.has(cell) == (@steps_to(cell) < steps and @is_shallow(cell, depth_cm))
  }

  claim never panics
  claim @are_in_order(found.keys())
  claim every cell: Cell {
    found.has(cell) == (@steps_to(cell) <= steps and @is_shallow(cell, depth_cm))
  }

  for done, cell in cells {
    invariant @are_in_order(found.keys())
    invariant every other: Cell {
      found.has(other)
        == ((old found).has(other) or (cells[..done].has(other) and @is_shallow(other, depth_cm)))
    }

    if not @is_shallow(cell, depth_cm) { continue }

    // A cell that's new to the set belongs at its end.
    prove every other in found.keys() {
      found.has(cell) or promises.is_met_before(other, cell, @route, @vessel)
    }

    found.add(cell)
  }
}

pub fn Sweep.old_surveys(self, old_before: Date) -> List<OldSurvey> {
  proved require @is_surveyed()

  claim never panics
  claim every survey: OldSurvey {
    result.has(survey)
      == (survey.date < old_before and promises.relies_on(@route, @depths, @vessel, survey))
  }

  claim promises.are_in_order(result)

  var found = Set<OldSurvey>()
  for index in 0..@route.size {
    invariant every survey: OldSurvey {
      if found.has(survey) {
        survey.date < old_before and promises.relies_on(@route, @depths, @vessel, survey)
      }
    }

    invariant every i in 0..index {
      every cell: Cell {
        if @vessel.covers(@route[i].x, @route[i].y, cell.column, cell.row) {
          is_noted(cell, @depths, old_before, found)
        }
      }
    }

    note_old_surveys(@new_cells(index), @depths, old_before, edit found)
  }

  found.keys().sorted()
}

fn note_old_surveys(cells: [Cell], depths: Grid, old_before: Date, edit found: Set<OldSurvey>) {
  proved require every cell in cells { depths.at(cell) is not none }

  claim never panics
  claim every cell in cells { is_noted(cell, depths, old_before, found) }
  claim every survey: OldSurvey {
    found.has(survey)
      == ((old found).has(survey)
        or (survey.date < old_before
          and any cell in cells { promises.governs(survey, depths, cell) }))
  }

  for cell in cells {
    shown = depths.at(cell) else panic("a route stays in surveyed water")
    if shown.date < old_before {
      found.add(OldSurvey { date: shown.date, id: shown.survey_id })
    }
  }
}

spec fn is_noted(cell: Cell, depths: Grid, old_before: Date, found: Set<OldSurvey>) -> Bool {
  shown = depths.at(cell) else return true
  shown.date >= old_before or found.has(OldSurvey { date: shown.date, id: shown.survey_id })
}
