// The places where a vessel's center can be, and the moves between them.

import ./grid { Cell }

// The center or a corner of a cell, counted in half cells from the chart's corner. The center of a
// cell is at (2 * column + 1, 2 * row + 1). Corners let a vessel keep to the middle of a channel
// that's an even number of cells wide.
pub data Waypoint { x: Int, y: Int } where x.floor_mod(2) == y.floor_mod(2)

pub fn center_of(cell: Cell) -> Waypoint {
  Waypoint { x: 2 * cell.column + 1, y: 2 * cell.row + 1 }
}

// A value for every waypoint. Those beyond the lines all have the value `outside`.
pub data Field<T: Plain> { lines: List<List<T>>, outside: T }

pub fn Field.has(self, point: Waypoint) -> Bool {
  0 <= point.y < @lines.size and 0 <= point.x < 2 * @lines[point.y].size
}

pub fn Field.at(self, point: Waypoint) -> T {
  if @has(point) { @lines[point.y][point.x / 2] } else { @outside }
}
