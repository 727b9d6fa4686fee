// The harbor's cells, and the rule for which sounding governs each of them.

import time

// A place in the grid, counted from 0.
pub data Cell { column: i32, row: i32 }

// A calendar day. Unlike a time.Date it can hold February 30, so that a bad date in the caller's
// files is refused, and doesn't stop the caller's process.
pub data Date { year: u16, month: u8, day: u8 }
pub Date is Ordered

pub fn Date.is_valid(self) -> Bool {
  claim result == (@year <= 9999 and 1 <= @day <= days_in(@year, @month))

  time.Date.of(@year, @month, @day) is not none
}

// The Gregorian calendar. A month that doesn't exist has no days.
pub spec fn days_in(year: Int, month: Int) -> Int {
  is_leap_year = year % 4 == 0 and (year % 100 != 0 or year % 400 == 0)
  match month {
    1 | 3 | 5 | 7 | 8 | 10 | 12 => 31
    4 | 6 | 9 | 11 => 30
    2 => if is_leap_year { 29 } else { 28 }
    else => 0
  }
}

// Where depths are compared, this stands for unsurveyed water. It's shallower than any real depth.
pub const impassable: i32 = -2_147_483_648

pub type Depth = i32 where it > impassable

// A depth, with the survey that measured it.
pub data Sounding { survey_id: Int, date: Date, depth_cm: Depth }

// The newer sounding wins, and then the shallower. The id settles what's left, so that the order in
// which surveys arrive never matters.
pub fn Sounding.outranks(self, other: Sounding) -> Bool {
  if @date != other.date { return @date > other.date }
  if @depth_cm != other.depth_cm { return @depth_cm < other.depth_cm }
  @survey_id < other.survey_id
}

// A count or a length, which C passes as an int32_t.
pub type Positive = Int where 1 <= it <= 2_147_483_647

// The sounding that governs each cell, by row and then column. An unsurveyed cell has none.
pub type Grid {
  pub readonly columns: Positive,
  pub readonly rows: Positive,
  pub readonly cells: List<List<Sounding?>>,
}
  claim @cells.size == @rows and every line in @cells { line.size == @columns }

pub fn Grid.new(columns: Positive, rows: Positive) -> Grid {
  claim result.columns == columns and result.rows == rows
  claim every cell: Cell { result.at(cell) is none }

  unsurveyed: Sounding? = none
  Grid { columns, rows, cells: List.filled(rows, List.filled(columns, unsurveyed)) }
}

pub fn Grid.has(self, cell: Cell) -> Bool {
  claim result == (@cells.get(cell.row) is some(line) and 0 <= cell.column < line.size)

  0 <= cell.column < @columns and 0 <= cell.row < @rows
}

// A cell that's off the grid is unsurveyed.
pub fn Grid.at(self, cell: Cell) -> Sounding? {
  claim result == @sounding(cell.column, cell.row)

  if @has(cell) { @cells[cell.row][cell.column] } else { none }
}

pub spec fn Grid.sounding(self, column: Int, row: Int) -> Sounding? {
  if 0 <= column < @columns and 0 <= row < @rows { @cells[row][column] } else { none }
}

pub spec fn Grid.depth(self, column: Int, row: Int) -> i32 {
  if @sounding(column, row) is some(shown) { shown.depth_cm } else { impassable }
}

// Each of the grid's cells, once.
pub spec fn Grid.all_cells(self) -> List<Cell> {
  opaque

  claim result.all_distinct(cell => cell) and every cell: Cell { result.has(cell) == @has(cell) }

  @cells_before(0, @rows)
}

pub spec fn Grid.cells_before(self, column: Int, row: Int) -> List<Cell> {
  require 0 <= column <= @columns, 0 <= row, (row, column) <= (@rows, 0)
  decreases (row, column)

  claim result.all_distinct(cell => cell)
  claim every cell: Cell {
    result.has(cell) == (@has(cell) and (cell.row, cell.column) < (row, column))
  }

  if column > 0 {
    return @cells_before(column - 1, row) + [Cell { column: i32(column - 1), row: i32(row) }]
  }

  if row > 0 { @cells_before(@columns, row - 1) } else { [] }
}

// Has `sounding` govern the cell, if it outranks what's there.
pub fn Grid.offer(edit self, cell: Cell, sounding: Sounding) {
  require @has(cell)

  claim @columns == old @columns and @rows == old @rows
  claim every other: Cell { other == cell or @at(other) == (old self).at(other) }
  claim @at(cell) == match (old self).at(cell) {
    some(held) if held.outranks(sounding) => held
    else => sounding
  }

  if @at(cell) is some(held) and held.outranks(sounding) { return }
  @cells[cell.row][cell.column] = sounding
}

// Makes each cell that this survey governs unsurveyed.
pub fn Grid.erase(edit self, survey_id: Int) {
  claim @columns == old @columns and @rows == old @rows
  claim every cell: Cell { @at(cell) == unless_from((old self).at(cell), survey_id) }

  for edit line in @cells { erase_line(edit line, survey_id) }
}

fn erase_line(edit line: [Sounding?], survey_id: Int) {
  claim every i in 0..line.size { line[i] == unless_from((old line)[i], survey_id) }

  for edit held in line { held = unless_from(held, survey_id) }
}

fn unless_from(sounding: Sounding?, survey_id: Int) -> Sounding? {
  if sounding?.survey_id == survey_id { none } else { sounding }
}

// Each sounding of the earlier grid is still there, or has been outranked.
pub spec fn Grid.supersedes(self, earlier: Grid) -> Bool {
  @columns == earlier.columns and @rows == earlier.rows and every cell: Cell {
    if earlier.at(cell) is some(held) { @at(cell) is some(shown) and not held.outranks(shown) }
  }
}

pub proof fn same_cells_same_grid(a: Grid, b: Grid) {
  require a.columns == b.columns, a.rows == b.rows, every cell: Cell { a.at(cell) == b.at(cell) }
  claim identical(a, b)

  prove every row in 0..a.rows { a.cells[row] == b.cells[row] } by {
    prove every column in 0..a.columns { a.cells[row][column] == b.cells[row][column] } by {
      cell = Cell { column: i32(column), row: i32(row) }
      prove a.at(cell) == b.at(cell)
    }
  }
}
