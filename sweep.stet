// Lists the shallow cells under a route, in the order that the vessel meets them.

import ./footprint { Footprint }
import ./grid { Cell, Grid }
import ./lattice { Waypoint }
import ./passage
import ./promises

// A cell counts as shallow if it has less than `depth_cm`.
pub data Sweep { depths: read Grid, vessel: Footprint, route: [Waypoint], depth_cm: Int }

pub fn Sweep.is_shallow(self, cell: Cell) -> Bool {
  @depths.at(cell) is some(shown) and shown.depth_cm < @depth_cm
}

pub spec fn Sweep.are_in_order(self, cells: [Cell]) -> Bool {
  cells.strictly_sorted((a, b) => promises.is_met_before(a, b, @route, @vessel))
}

spec fn Sweep.steps_to(self, cell: Cell) -> Int { promises.steps_to(cell, @route, @vessel) }

pub fn Sweep.shallow_cells(self) -> List<Cell> {
  proved require promises.keeps_depth(@route, @depths, @vessel, promises.surveyed)

  claim never panics
  claim @are_in_order(result)
  claim every cell: Cell {
    result.has(cell) == (promises.passes_over(@route, @vessel, cell) and @is_shallow(cell))
  }

  var found = Set<Cell>()
  for index, point in @route {
    // The set has the shallow cells so far, in the order that the vessel met them.
    invariant @are_in_order(found.keys()) and every cell: Cell {
      found.has(cell) == (@steps_to(cell) < index and @is_shallow(cell))
    }

    proof passage.surveyed_water_has_room(@depths, @vessel, point)
    @note_shallow(@vessel.new_cells(point, @route.get(index - 1)), index, edit found)
  }

  found.keys()
}

fn Sweep.note_shallow(self, cells: [Cell], steps: Int, edit found: Set<Cell>) {
  proved require footprint.are_in_order(cells), @are_in_order(found.keys())
  proved require every cell in cells { @steps_to(cell) <= steps }
  proved require every cell: Cell {
    if @steps_to(cell) == steps { cells.has(cell) }
  }

  proved require every cell: Cell {
    found.has(cell) == (@steps_to(cell) < steps and @is_shallow(cell))
  }

  claim never panics
  claim @are_in_order(found.keys())
  claim every cell: Cell {
    found.has(cell) == (@steps_to(cell) <= steps and @is_shallow(cell))
  }

  for done, cell in cells {
    invariant @are_in_order(found.keys())
    invariant every other: Cell {
      found.has(other)
        == ((old found).has(other) or (cells[..done].has(other) and @is_shallow(other)))
    }

    if not @is_shallow(cell) { continue }

    // A cell that's new to the set belongs at its end.
    prove every other in found.keys() {
      found.has(cell) or promises.is_met_before(other, cell, @route, @vessel)
    }

    found.add(cell)
  }
}
