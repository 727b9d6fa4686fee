// A harbor's depths as plain numbers, which let loops use vector instructions.

import ./footprint { Span }
import ./grid { Cell, Grid, Positive, Sounding, impassable }
import ./stretches { Stretches }

// Each cell's depth, by row and then column. An unsurveyed cell is `impassable`.
pub type Bed {
  pub readonly columns: Positive,
  pub readonly rows: Positive,
  pub readonly cells: List<List<i32>>,
}
  claim @cells.size == @rows and every line in @cells { line.size == @columns }

pub fn Bed.new(depths: Grid) -> Bed {
  claim result.is_copy_of(depths)

  cells = depths.cells.map(line => line.map(held => held?.depth_cm else impassable))
  Bed { columns: depths.columns, rows: depths.rows, cells }
}

pub fn Bed.of_land(columns: Positive, rows: Positive) -> Bed {
  claim result.columns == columns and result.rows == rows
  claim every column: Int {
    every row: Int { result.depth(column, row) == impassable }
  }

  Bed { columns, rows, cells: List.filled(rows, List.filled(columns, impassable)) }
}

pub spec fn Bed.depth(self, column: Int, row: Int) -> i32 {
  if 0 <= column < @columns and 0 <= row < @rows { @cells[row][column] } else { impassable }
}

pub spec fn Bed.is_copy_of(self, depths: Grid) -> Bool {
  every column: Int {
    every row: Int { @depth(column, row) == depths.depth(column, row) }
  }
}

pub spec fn Bed.has(self, cell: Cell) -> Bool {
  0 <= cell.column < @columns and 0 <= cell.row < @rows
}

pub fn Bed.water(self) -> Stretches {
  claim @is_land_outside(result)

  Stretches(@columns, @cells)
}

// The stretches are for a bed of this size, and every cell outside them is impassable.
pub spec fn Bed.is_land_outside(self, water: Stretches) -> Bool {
  water.columns == @columns and water.rows.size == @rows and every column: Int {
    every row: Int { @depth(column, row) == impassable or water.has(column, row) }
  }
}

// Makes the bed as deep as can be where the chart is deeper than `depth`, and else impassable. Its
// land is that already, so this only visits the water.
pub fn Bed.open_where_deeper(edit self, depths: Grid, water: Stretches, depth: i32) {
  proved require @is_land_outside(water), water.covers_chart(depths)

  claim @columns == old @columns and @rows == old @rows
  claim every column: Int {
    every row: Int {
      @depth(column, row) == opened(depths.depth(column, row), depth)
    }
  }

  for row, spans in water.rows { open_line(edit @cells[row], depths.cells[row], spans, depth) }
}

fn open_line(edit line: [i32], soundings: [Sounding?], spans: [Span], depth: i32) {
  proved require soundings.size == line.size, stretches.are_apart(spans, line.size)

  claim every i in 0..line.size {
    line[i]
      == if stretches.is_in(spans, i) {
        opened(soundings[i]?.depth_cm else impassable, depth)
      } else {
        (old line)[i]
      }
  }

  for span in spans {
    for i in span.start..span.end {
      line[i] = opened(soundings[i]?.depth_cm else impassable, depth)
    }
  }
}

fn opened(held: i32, depth: i32) -> i32 {
  if held > depth { i32.max_value() } else { impassable }
}

// Makes a cell at least this deep.
pub fn Bed.deepen(edit self, cell: Cell, depth: i32) {
  proved require @has(cell)

  claim @columns == old @columns and @rows == old @rows
  claim every column: Int {
    every row: Int {
      before = (old self).depth(column, row)
      @depth(column, row)
        == if cell.column == column and cell.row == row { max(before, depth) } else { before }
    }
  }

  edit held = @cells[cell.row][cell.column]
  held = max(held, depth)
}

// Makes each of these cells impassable, if it's shallower than `depth`.
pub fn Bed.close_if_shallower(edit self, cells: [Cell], depth: i32) {
  proved require every cell in cells { @has(cell) }

  claim never panics
  claim @columns == old @columns and @rows == old @rows
  claim every column: Int {
    every row: Int {
      before = (old self).depth(column, row)
      is_listed = any cell in cells { cell.column == column and cell.row == row }
      @depth(column, row) == if is_listed and before < depth { impassable } else { before }
    }
  }

  for cell in cells {
    edit held = @cells[cell.row][cell.column]
    if held < depth { held = impassable }
  }
}
