// Facts about the disc.

part of footprint

// The disc lies inside a square, and touches each of its sides.
pub proof fn covers_within_radius(vessel: Footprint, x: Int, y: Int, column: Int, row: Int) {
  claim if vessel.covers(x, y, column, row) {
    gap(x, column) <= vessel.radius() and gap(y, row) <= vessel.radius()
  }

  claim if gap(x, column) == 0 and gap(y, row) <= vessel.radius() {
    vessel.covers(x, y, column, row)
  }

  claim if gap(y, row) == 0 and gap(x, column) <= vessel.radius() {
    vessel.covers(x, y, column, row)
  }
}

// At `done / parts` of the way along a move, the vessel is no nearer to a cell than it is at one of
// the move's ends. So what holds of the cells under the waypoints holds all along the route.
pub proof fn moves_pass_no_nearer(
  from: Waypoint,
  to: Waypoint,
  done: Size,
  parts: Size,
  cell: Cell,
) {
  require lattice.are_neighbors(from, to), done <= parts

  spec across = fine_gap(from.x * parts + (to.x - from.x) * done, cell.column, parts)
  spec along = fine_gap(from.y * parts + (to.y - from.y) * done, cell.row, parts)
  claim squares(across, along)
    >= parts * parts * min(squared_distance(from, cell), squared_distance(to, cell))

  spec from_across = gap(from.x, cell.column)
  spec to_across = gap(to.x, cell.column)
  spec from_along = gap(from.y, cell.row)
  spec to_along = gap(to.y, cell.row)
  gap_on_the_way(from.x, to.x, done, parts, cell.column)
  gap_on_the_way(from.y, to.y, done, parts, cell.row)
  if from_across < to_across and from_along > to_along {
    trading_gaps(from_across, from_along, done, parts)
  } else if from_across > to_across and from_along < to_along {
    trading_gaps(from_along, from_across, done, parts)
  } else {
    squares_grow(min(from_across, to_across), min(from_along, to_along), across, along, parts)
  }
}

spec fn squares(a: Int, b: Int) -> Int { a * a + b * b }

spec fn squared_distance(point: Waypoint, cell: Cell) -> Int {
  squares(gap(point.x, cell.column), gap(point.y, cell.row))
}

// Like `gap`, with each half cell divided into `parts`.
spec fn fine_gap(coordinate: Int, index: Int, parts: Int) -> Int {
  max(0, max(2 * index * parts - coordinate, coordinate - (2 * index + 2) * parts))
}

proof fn gap_on_the_way(from: Int, to: Int, done: Size, parts: Size, index: Int) {
  require (to - from).abs() <= 2, done <= parts

  spec between = fine_gap(from * parts + (to - from) * done, index, parts)
  claim between >= parts * min(gap(from, index), gap(to, index))
  claim if (to - from).abs() == 1 {
    between == parts * gap(from, index) + done * (gap(to, index) - gap(from, index))
  }
}

// On a diagonal, one gap may grow as the other shrinks.
proof fn trading_gaps(growing: Int, shrinking: Int, done: Size, parts: Size) {
  require done <= parts, shrinking != growing + 1
  claim squares(parts * growing + done, parts * shrinking - done)
    >= parts * parts * min(squares(growing, shrinking), squares(growing + 1, shrinking - 1))
}

proof fn squares_grow(a: Int, b: Int, across: Int, along: Int, parts: Size) {
  require a >= 0, b >= 0, across >= parts * a, along >= parts * b
  claim squares(across, along) >= parts * parts * squares(a, b)
}
