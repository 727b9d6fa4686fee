import random
import ./grid { Cell, Date, Grid, Sounding }
import ./lattice { Waypoint }
import ./model

fn expect_to_match_the_model(depths: Grid, width_cm: Int) {
  bed = Bed(depths)
  least = least_depths(bed, bed.water(), Footprint(width_cm, model.cell_cm))
  for y in 0..=2 * depths.rows {
    for x in y % 2..=2 * depths.columns by 2 {
      expected = model.shallowest(depths, model.cells_under(depths, width_cm, F64(x), F64(y)))
      expect least.at(Waypoint { x, y }) == (expected else impassable)
    }
  }
}

test "each waypoint has the depth of the shallowest cell under the vessel" (seed: u32) {
  var rng = random.new(seed)
  depths = model.random_grid(edit rng)
  expect_to_match_the_model(depths, model.random_width(edit rng))
}

test "a rock shoals a disc around it, up to widths that the chart can't hold" {
  var depths = Grid(24, 21)
  date = Date { year: 2026, month: 1, day: 1 }
  for cell in model.cells_around(depths).filter(each_cell => depths.has(each_cell)) {
    depth_cm: i32 = if cell == (Cell { column: 7, row: 6 }) { 300 } else { 1200 }
    depths.offer(cell, Sounding { survey_id: 1, date, depth_cm })
  }

  expect_to_match_the_model(depths, each(1, 1000, 1001, 1300, 1301, 2100, 2101, 2_147_483_647))
}

test "rows that land cuts into several stretches have the same depths" (seed: u32) {
  var rng = random.new(seed)
  expect_to_match_the_model(model.random_patches(edit rng), model.random_width(edit rng))
}
