// The water that a vessel needs: a disc as wide as its clearance, around its center. Lengths here
// are in half cells, which keeps them whole.

part proofs/footprint

import ./grid { Cell, Positive }
import ./lattice { Move, Waypoint }

// The disc overlaps each cell whose squared distance from its center is at most `radius_squared`.
pub data Footprint { radius_squared: Int } where radius_squared >= 0

pub fn Footprint.new(width_cm: Positive, cell_cm: Positive) -> Footprint {
  // A cell that the rim only touches is left out, so a vessel fits a channel of exactly its width.
  claim every squared: Int {
    (squared <= result.radius_squared) == (squared * cell_cm * cell_cm < width_cm * width_cm)
  }

  Footprint { radius_squared: (width_cm * width_cm - 1) / (cell_cm * cell_cm) }
}

pub spec fn Footprint.covers(self, x: Int, y: Int, column: Int, row: Int) -> Bool {
  @reaches(gap(x, column), gap(y, row))
}

pub spec fn Footprint.reaches(self, across: Int, along: Int) -> Bool {
  across * across + along * along <= @radius_squared
}

// The distance from a coordinate to the nearest part of the column or row at `index`.
pub spec fn gap(coordinate: Int, index: Int) -> Int {
  max(0, max(2 * index - coordinate, coordinate - 2 * index - 2))
}

pub fn Footprint.radius(self) -> Size {
  claim result == @radius_squared.isqrt() and result <= 3_037_000_499
  claim every distance: Size { @reaches(distance, 0) == (distance <= result) }
  claim every distance: Size { @reaches(0, distance) == (distance <= result) }

  @radius_squared.isqrt()
}

// How far the disc extends each way along a line that's `across` from its center.
pub fn Footprint.half_chord(self, across: Size) -> Size {
  proved require across <= @radius()

  claim result <= @radius()
  claim every along: Size { @reaches(across, along) == (along <= result) }

  (@radius_squared - across * across).isqrt()
}

// The columns or rows from `start` up to, but not including, `end`.
pub data Span { start: Int, end: Int }

// This is far beyond any chart, and far from overflow.
pub spec fn is_in_range(coordinate: Int) -> Bool { coordinate.abs() <= 1 << 60 }

// Returns the columns or rows that are at most `distance` from a coordinate.
pub fn span_around(coordinate: Int, distance: Size) -> Span {
  proved require is_in_range(coordinate)

  claim never panics
  claim every index: Int {
    (result.start <= index < result.end) == (gap(coordinate, index) <= distance)
  }

  Span {
    start: (coordinate - distance - 1).floor_div(2),
    end: (coordinate + distance).floor_div(2) + 1,
  }
}

// Returns the columns that the disc covers in one row.
pub fn Footprint.columns_in(self, point: Waypoint, row: Int) -> Span {
  proved require is_in_range(point.x), is_in_range(point.y), is_in_range(row)

  claim never panics
  claim every column: Int {
    (result.start <= column < result.end) == @covers(point.x, point.y, column, row)
  }

  claim result.start <= result.end

  across = max(0, (point.y - (2 * row + 1)).abs() - 1)
  if across > @radius() { return Span { start: 0, end: 0 } }
  span_around(point.x, @half_chord(across))
}

// Returns the cells that the disc covers at `point`, apart from any that it covered at `previous`.
// They're in order of row, and then of column.
pub fn Footprint.new_cells(self, point: Waypoint, previous: Waypoint?) -> List<Cell> {
  proved require @has_room_at(point), if previous is some(earlier) { @has_room_at(earlier) }

  claim never panics
  claim every cell in result { @covers(point.x, point.y, cell.column, cell.row) }
  claim every cell: Cell {
    if @newly_covers(point, previous, cell) { result.has(cell) }
  }

  claim are_in_order(result)

  var cells = List<Cell>()
  rows = span_around(point.y, @radius())
  for row in rows.start..rows.end {
    invariant every cell: Cell {
      if cell.row < row and @newly_covers(point, previous, cell) { cells.has(cell) }
    }

    invariant are_in_order(cells) and every cell in cells { cell.row < row }

    now = @columns_in(point, row)
    before = if previous is some(earlier) {
      @columns_in(earlier, row)
    } else {
      Span { start: 0, end: 0 }
    }

    push_cells(edit cells, row, now.start, min(now.end, before.start))
    push_cells(edit cells, row, max(now.start, before.end), now.end)
  }

  cells
}

// The disc's center, and all that it covers here, are in columns and rows that a Cell can hold.
pub spec fn Footprint.has_room_at(self, point: Waypoint) -> Bool {
  0 <= point.x < 1 << 32 and 0 <= point.y < 1 << 32 and every column: Int {
    every row: Int {
      if @covers(point.x, point.y, column, row) {
        0 <= min(column, row) and max(column, row) <= i32.max_value()
      }
    }
  }
}

pub spec fn Footprint.newly_covers(self, point: Waypoint, previous: Waypoint?, cell: Cell) -> Bool {
  @covers(point.x, point.y, cell.column, cell.row)
    and not (previous is some(earlier) and @covers(earlier.x, earlier.y, cell.column, cell.row))
}

pub spec fn are_in_order(cells: [Cell]) -> Bool {
  cells.strictly_sorted((a, b) => (a.row, a.column) < (b.row, b.column))
}

fn push_cells(edit cells: List<Cell>, row: Int, start: Int, end: Int) {
  proved require are_in_order(cells), every cell in cells { (cell.row, cell.column) < (row, start) }

  proved require if start < end {
    0 <= min(row, start) and max(row, end - 1) <= i32.max_value()
  }

  claim never panics
  claim are_in_order(cells)
  claim every cell: Cell {
    cells.has(cell) == ((old cells).has(cell) or (cell.row == row and start <= cell.column < end))
  }

  for column in start..end { cells.push(Cell { column: i32(column), row: i32(row) }) }
}

// How many columns and rows a cell is from another.
pub data Offset { columns: Int, rows: Int }

// Returns the cells that come under the disc in a move from a waypoint of cell (0, 0). They lie the
// same way around any other cell.
pub fn Footprint.leading_edge(self, from: Waypoint, move: Move) -> List<Offset> {
  require 0 <= from.x <= 1, 0 <= from.y <= 1

  claim never panics
  claim @is_leading_edge(result, from.x, from.y, move)

  var edge = List<Offset>()
  to = from.after(move)
  rows = span_around(to.y, @radius())
  for row in rows.start..rows.end {
    invariant edge.all_distinct(offset => offset) and every offset: Offset {
      edge.has(offset) == (offset.rows < row and @meets(offset, from.x, from.y, move))
    }

    now = @columns_in(to, row)
    before = @columns_in(from, row)
    for column in now.start..now.end {
      invariant edge.all_distinct(offset => offset) and every offset: Offset {
        edge.has(offset)
          == ((offset.rows, offset.columns) < (row, column)
            and @meets(offset, from.x, from.y, move))
      }

      if not before.start <= column < before.end {
        edge.push(Offset { columns: column, rows: row })
      }
    }
  }

  edge
}

pub spec fn Footprint.is_leading_edge(self, edge: [Offset], x: Int, y: Int, move: Move) -> Bool {
  opaque
  edge.all_distinct(offset => offset)
    and every offset: Offset { edge.has(offset) == @meets(offset, x, y, move) }
}

// The cell at this offset from (0, 0) comes under the disc in a move from (x, y).
pub spec fn Footprint.meets(self, offset: Offset, x: Int, y: Int, move: Move) -> Bool {
  @covers(x + move.across, y + move.along, offset.columns, offset.rows)
    and not @covers(x, y, offset.columns, offset.rows)
}
