// The places where a vessel's center can be, and the moves between them.

import ./grid { Cell }

// The center or a corner of a cell, counted in half cells from the chart's corner. The center of a
// cell is at (2 * column + 1, 2 * row + 1). Corners let a vessel keep to the middle of a channel
// that's an even number of cells wide.
pub data Waypoint { x: Int, y: Int } where x.floor_mod(2) == y.floor_mod(2)

pub fn center_of(cell: Cell) -> Waypoint {
  // The cell's sides are at 2 * column and 2 * column + 2, and likewise for its row.
  claim 2 * cell.column < result.x < 2 * cell.column + 2
    and 2 * cell.row < result.y < 2 * cell.row + 2

  Waypoint { x: 2 * cell.column + 1, y: 2 * cell.row + 1 }
}

// A move goes one cell along an axis, or half a cell's diagonal. These are so short that a vessel
// passes over no cell that it doesn't cover at one end or the other. The lengths are in 99ths of a
// cell. Where routes tie, the order of these rows decides which one callers get.
pub table Move | across: Int | along: Int | length: Int {
  right        | 2           | 0          | 99
  left         | -2          | 0          | 99
  down         | 0           | 2          | 99
  up           | 0           | -2         | 99
  down_right   | 1           | 1          | 70
  down_left    | -1          | 1          | 70
  up_right     | 1           | -1         | 70
  up_left      | -1          | -1         | 70
}

pub fn Waypoint.after(self, move: Move) -> Waypoint {
  Waypoint { x: @x + move.across, y: @y + move.along }
}

pub fn Waypoint.before(self, move: Move) -> Waypoint {
  Waypoint { x: @x - move.across, y: @y - move.along }
}

pub spec fn are_neighbors(a: Waypoint, b: Waypoint) -> Bool {
  (a.x - b.x).abs() + (a.y - b.y).abs() == 2
}

pub spec fn is_route(route: [Waypoint], start: Waypoint, goal: Waypoint) -> Bool {
  route.size > 0
    and route[0] == start
    and route[route.size - 1] == goal
    and every i in 1..route.size { are_neighbors(route[i - 1], route[i]) }
}

// In 99ths of a cell. Half a cell's diagonal is 70.004 of them, and counts as 70.
pub spec fn step_length(a: Waypoint, b: Waypoint) -> Int {
  if a.x == b.x or a.y == b.y { 99 } else { 70 }
}

pub spec fn route_length(route: [Waypoint]) -> Int {
  claim result >= 0

  if route.size < 2 { return 0 }
  route_length(route[..route.size - 1]) + step_length(route[route.size - 2], route[route.size - 1])
}

// A list of waypoints that, unlike a List, can be of any length.
pub spec data Path { points: List<Waypoint> }

// A value for every waypoint. Those beyond the lines all have the value `outside`.
pub data Field<T: Plain + Equal> { lines: List<List<T>>, outside: T }

pub fn Field.has(self, point: Waypoint) -> Bool {
  0 <= point.y < @lines.size and 0 <= point.x < 2 * @lines[point.y].size
}

pub fn Field.at(self, point: Waypoint) -> T {
  if @has(point) { @lines[point.y][point.x / 2] } else { @outside }
}

pub fn Field.set(edit self, point: Waypoint, value: T) {
  require @has(point)

  claim @at(point) == value
  claim every other: Waypoint { other == point or @at(other) == (old self).at(other) }
  claim same_shape(self, old self)

  @lines[point.y][point.x / 2] = value
}

pub spec fn same_shape<A: Plain + Equal, B: Plain + Equal>(a: Field<A>, b: Field<B>) -> Bool {
  every point: Waypoint { a.has(point) == b.has(point) }
}

pub spec fn Field.is_all(self, value: T) -> Bool {
  @outside == value and every line in @lines { line.all(held => held == value) }
}

// Returns a field of the same shape that has one value everywhere.
pub fn filled_like<T: Plain + Equal>(other: Field<i32>, value: T) -> Field<T> {
  claim result.is_all(value) and same_shape(result, other)

  Field { lines: other.lines.map(line => List.filled(line.size, value)), outside: value }
}

// The route is at least this deep, given the least depth at each waypoint.
pub spec fn joins(
  route: [Waypoint],
  least: Field<i32>,
  start: Waypoint,
  goal: Waypoint,
  depth: Int,
) -> Bool {
  is_route(route, start, goal) and every point in route { least.at(point) >= depth }
}
