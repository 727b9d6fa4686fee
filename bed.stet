// A harbor's depths as plain numbers, which let loops use vector instructions.

import ./grid { Grid, Positive, impassable }

// Each cell's depth, by row and then column. An unsurveyed cell is `impassable`.
pub type Bed {
  pub readonly columns: Positive,
  pub readonly rows: Positive,
  pub readonly cells: List<List<i32>>,
}
  claim @cells.size == @rows and every line in @cells { line.size == @columns }

pub fn Bed.new(depths: Grid) -> Bed {
  claim result.is_copy_of(depths)

  cells = depths.cells.map(line => line.map(held => held?.depth_cm else impassable))
  Bed { columns: depths.columns, rows: depths.rows, cells }
}

pub spec fn Bed.depth(self, column: Int, row: Int) -> i32 {
  if 0 <= column < @columns and 0 <= row < @rows { @cells[row][column] } else { impassable }
}

pub spec fn Bed.is_copy_of(self, depths: Grid) -> Bool {
  every column: Int {
    every row: Int { @depth(column, row) == depths.depth(column, row) }
  }
}
