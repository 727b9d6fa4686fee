// The water that a vessel needs: a disc as wide as its clearance, around its center. Lengths here
// are in half cells, which keeps them whole.

import ./grid { Cell, Positive }
import ./lattice { Waypoint }

// The disc overlaps each cell whose squared distance from its center is at most `radius_squared`.
pub data Footprint { radius_squared: Int } where radius_squared >= 0

pub fn Footprint.new(width_cm: Positive, cell_cm: Positive) -> Footprint {
  // A cell that the rim only touches is left out, so a vessel fits a channel of exactly its width.
  Footprint { radius_squared: (width_cm * width_cm - 1) / (cell_cm * cell_cm) }
}

pub spec fn Footprint.covers(self, point: Waypoint, cell: Cell) -> Bool {
  @reaches(gap(point.x, cell.column), gap(point.y, cell.row))
}

pub spec fn Footprint.reaches(self, across: Int, along: Int) -> Bool {
  across * across + along * along <= @radius_squared
}

// The distance from a coordinate to the nearest part of the column or row at `index`.
pub spec fn gap(coordinate: Int, index: Int) -> Int {
  max(0, max(2 * index - coordinate, coordinate - 2 * index - 2))
}

pub fn Footprint.radius(self) -> Size { @radius_squared.isqrt() }

// How far the disc extends each way along a line that's `across` from its center.
pub fn Footprint.half_chord(self, across: Size) -> Size {
  require across <= @radius()

  (@radius_squared - across * across).isqrt()
}

// The columns or rows from `start` up to, but not including, `end`.
pub data Span { start: Int, end: Int }

// Returns the columns or rows that are at most `distance` from a coordinate.
pub fn span_around(coordinate: Int, distance: Size) -> Span {
  Span {
    start: (coordinate - distance - 1).floor_div(2),
    end: (coordinate + distance).floor_div(2) + 1,
  }
}
