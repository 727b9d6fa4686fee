// Tries, in one search, every count of a route's shallowest cells that might be left undredged.
//
// The search runs on a bed where each of the cells has its rank in place of a depth, so the deepest
// route there avoids the most cells at the front.

import ./bed as beds { Bed }
import ./clearance
import ./footprint { Footprint }
import ./grid { Cell, Depth, Grid }
import ./lattice { Field, Waypoint }
import ./promises
import ./stretches { Stretches }

// What a trial asks. Its results are in the Workspace that ran it.
pub data Trial {
  // The cells have this depth, and a route has to be deeper.
  depth_cm: Depth,
  cells: List<Cell>,
  // The index of the cell whose rank is 0.
  first: Size,
}

pub const top_rank = i32.max_value()

// Deeper water gets the top rank, and a cell that won't be dredged is impassable.
pub fn Trial.record_ranks(self, edit ranks: Bed, depths: Grid, water: Stretches) {
  proved require water.covers_chart(depths), ranks.is_land_outside(water), @is_on(depths)

  claim never panics
  claim @are_ranks(ranks, depths) and ranks.is_land_outside(water)

  ranks.open_where_deeper(depths, water, @depth_cm)
  for index, cell in @cells {
    if index >= @first { ranks.deepen(cell, i32(min(index - @first, top_rank))) }
  }
}

pub spec fn Trial.is_on(self, depths: Grid) -> Bool {
  every cell in @cells { depths.at(cell) is not none }
}

// A cell's rank says how many cells can be spared, from `first` on, and still leave it deep enough.
pub spec fn Trial.are_ranks(self, ranks: Bed, depths: Grid) -> Bool {
  every column: Int {
    every row: Int {
      every from in @first..=@first + top_rank {
        (ranks.depth(column, row) >= from - @first)
          == (depths.depth(column, row) > @depth_cm
            or promises.is_listed_from(@cells, from, column, row))
      }
    }
  }
}

// The same, for all the cells under the vessel at each waypoint.
pub spec fn Trial.are_least_ranks(
  self,
  least: Field<i32>,
  depths: Grid,
  vessel: Footprint,
) -> Bool {
  every point: Waypoint {
    every from in @first..=@first + top_rank {
      (least.at(point) >= from - @first)
        == promises.dredging_clears(@cells, from, point, depths, vessel, @depth_cm)
    }
  }
}

pub proof fn ranks_under_the_vessel(
  trial: Trial,
  ranks: Bed,
  least: Field<i32>,
  depths: Grid,
  vessel: Footprint,
) {
  require trial.are_ranks(ranks, depths), clearance.are_least_depths(least, ranks, vessel)
  claim trial.are_least_ranks(least, depths, vessel)
}
