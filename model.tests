// Random harbors, and a slow model of a vessel in them. The model measures in centimeters with
// floats, and shares no geometry with the library.

import random
import ./grid { Cell, Date, Grid, Sounding }

pub const cell_cm = 100

// A grid of up to 9 by 9 cells, governed by four surveys, whose ids are their years.
pub fn random_grid(edit rng: random.Rng) -> Grid {
  var depths = Grid(1 + rng.below(9), 1 + rng.below(9))
  hole_rarity = [4, 15, 1000][rng.below(3)]
  depth_count = [2, 5, 100][rng.below(3)]
  for cell in cells_around(depths) {
    if not depths.has(cell) or rng.below(hole_rarity) == 0 { continue }
    year = 2020 + rng.below(4)
    date = Date { year: u16(year), month: 1, day: 1 }
    depth_cm = i32(max(rng.below(depth_count), rng.below(depth_count)) - 1)
    depths.offer(cell, Sounding { survey_id: year, date, depth_cm })
  }

  depths
}

// A grid of 60 by 5 cells, with a few patches of water. The land between two of them in a row is
// from one cell wide to most of the grid.
pub fn random_patches(edit rng: random.Rng) -> Grid {
  var depths = Grid(60, 5)
  date = Date { year: 2020, month: 1, day: 1 }
  for _ in 0..6 {
    (column, row) = (rng.below(66) - 6, rng.below(5) - 3)
    (columns, rows) = (1 + rng.below(12), 1 + rng.below(8))
    for cell in cells_around(depths).filter(each_cell => depths.has(each_cell)) {
      if 0 <= cell.column - column < columns and 0 <= cell.row - row < rows {
        depths.offer(cell, Sounding { survey_id: 2020, date, depth_cm: i32(rng.below(20)) })
      }
    }
  }

  depths
}

// Widths at which the rim just touches a cell are common, and so are those a centimeter wider.
pub fn random_width(edit rng: random.Rng) -> Int {
  if rng.below(2) == 0 { 1 + rng.below(400) } else { cell_cm * (1 + rng.below(5)) + rng.below(2) }
}

// The grid's cells, and a ring of those beyond its edge.
pub fn cells_around(depths: Grid) -> List<Cell> {
  var cells = List<Cell>()
  for row in -1..=depths.rows {
    for column in -1..=depths.columns { cells.push(Cell { column: i32(column), row: i32(row) }) }
  }

  cells
}

// The cells under a vessel whose center is x and y half cells from the corner.
pub fn cells_under(depths: Grid, width_cm: Int, x: F64, y: F64) -> List<Cell> {
  cells_around(depths).filter(cell => {
    across = distance_cm(x, cell.column)
    along = distance_cm(y, cell.row)
    (across * across + along * along).sqrt() < F64(width_cm) / 2.0
  })
}

fn distance_cm(half_cells: F64, index: Int) -> F64 {
  position = half_cells * F64(cell_cm) / 2.0
  position - position.clamp(F64(index * cell_cm), F64((index + 1) * cell_cm))
}

// Returns none if any of the cells is unsurveyed.
pub fn shallowest(depths: Grid, cells: [Cell]) -> i32? {
  var least = i32.max_value()
  for cell in cells { least = min(least, (try depths.at(cell)).depth_cm) }
  least
}
