// Finds the cell that limits a passage.
//
// Several cells under a route often have its depth, and some of them limit nothing: once one shoal
// has set the depth, the shortest route crosses any other that's no shallower. So this works out
// what dredging them would do.

part proofs/shoal

import ./bed as beds { Bed }
import ./clearance
import ./footprint { Footprint }
import ./grid { Cell, Depth, Grid, impassable }
import ./lattice { Field, Path, Waypoint, is_route }
import ./promises
import ./search
import ./stretches { Stretches }
import ./sweep { Sweep }

// A deepest route, and the water that it crosses.
pub data Crossing {
  depths: read Grid,
  water: read Stretches,
  vessel: Footprint,
  route: [Waypoint],
  depth_cm: Depth,
}

pub spec fn Crossing.is_deepest(self) -> Bool {
  @water.covers_chart(@depths)
    and @route.size > 0
    and is_route(@route, @route[0], @route[@route.size - 1])
    and promises.keeps_depth(@route, @depths, @vessel, @depth_cm)
    and promises.has_no_route(@depths, @vessel, @route[0], @route[@route.size - 1], @depth_cm + 1)
}

// Routes over one shoal often cross the same cells of it, and then they can share the latest trial.
pub fn Crossing.limiting_cell(self, edit latest: Trial?) -> Cell {
  proved require @is_deepest(), @can_use(latest)

  claim never panics
  claim terminates
  claim @can_use(latest)
  claim promises.passes_over(@route, @vessel, result) and @depths.at(result)?.depth_cm == @depth_cm
  claim promises.is_limiting(result, @route, @depths, @vessel, @depth_cm)

  cells = @shallowest_cells()
  proof dredging_all_deepens(self, cells)
  proof dredging_none_does_not(self, cells, cells.size)

  // One pass is enough, unless there are more cells than ranks.
  var first = 0
  while first < cells.size - 1 {
    // Dredging the cells from `first` on is still enough.
    invariant 0 <= first < cells.size and @dredging_deepens(cells, first)
    decreases cells.size - first

    spared = @count_spared(cells, first, edit latest)
    first += spared
    proof if first >= cells.size { dredging_none_does_not(self, cells, first) }
    if spared < top_rank { break }
  }

  cells[first]
}

fn Crossing.shallowest_cells(self) -> List<Cell> {
  proved require promises.keeps_depth(@route, @depths, @vessel, @depth_cm)

  claim never panics
  claim promises.are_shallowest(result, @route, @depths, @vessel, @depth_cm)

  Sweep {
    depths: @depths,
    vessel: @vessel,
    route: @route,
    depth_cm: Int(@depth_cm) + 1,
  }.shallow_cells()
}

const top_rank = i32.max_value()

// Returns how many cells, from `first` on, can be left as they are if the rest are dredged.
fn Crossing.count_spared(self, cells: [Cell], first: Size, edit latest: Trial?) -> i32 {
  proved require @water.covers_chart(@depths), @dredging_deepens(cells, first), @route.size > 0
  proved require @can_use(latest), every cell in cells { @depths.at(cell) is not none }

  claim never panics
  claim result >= 0 and @dredging_deepens(cells, first + result)
  claim result == top_rank or not @dredging_deepens(cells, first + result + 1)
  claim @can_use(latest)

  goal = @route[@route.size - 1]
  if latest is some(held)
      and held.depth_cm == @depth_cm
      and held.cells == cells
      and held.first == first {
    proof best_rank_is_spared(self, cells, first, held.least, held.best)
    return held.best.at(goal)
  }

  trial = @try_dredging(cells, first, latest.take())
  proof best_rank_is_spared(self, cells, first, trial.least, trial.best)
  spared = trial.best.at(goal)
  latest = trial
  spared
}

// One search that tries every count of cells to spare. It runs on a bed where each of the cells has
// its rank in place of a depth, so the deepest route there avoids the most cells at the front.
pub type Trial {
  depth_cm: Depth,
  cells: List<Cell>,
  // The index of the cell whose rank is 0.
  first: Size,
  ranks: Bed,
  // The least rank under the vessel at each waypoint.
  least: Field<i32>,
  // The rank of the best route to each waypoint.
  best: Field<i32>,
}

// The trial, if there is one, is of this harbor, vessel and entrance.
pub spec fn is_trial_of(
  latest: Trial?,
  depths: Grid,
  water: Stretches,
  vessel: Footprint,
  start: Waypoint,
) -> Bool {
  opaque
  trial = latest else return true
  are_least_ranks(trial.least, trial.cells, trial.first, depths, vessel, trial.depth_cm)
    and search.bounds_routes(trial.best, trial.least, start)
    and search.has_routes(trial.best, trial.least, start)
    and trial.ranks.is_land_outside(water)
    and water.covers_field(trial.least, impassable)
    and water.covers_field(trial.best, impassable)
}

pub spec fn Crossing.can_use(self, latest: Trial?) -> Bool {
  @route.size > 0 and is_trial_of(latest, @depths, @water, @vessel, @route[0])
}

// The new trial takes over the memory of the earlier one, in which the land is filled in already.
fn Crossing.try_dredging(self, cells: [Cell], first: Size, take earlier: Trial?) -> Trial {
  proved require @water.covers_chart(@depths), @dredging_deepens(cells, first), @route.size > 0
  proved require @can_use(earlier), every cell in cells { @depths.at(cell) is not none }

  claim never panics
  claim result.depth_cm == @depth_cm and result.cells == cells and result.first == first
  claim @can_use(result)

  (spare_ranks, spare_least, spare_best) = match take earlier {
    some(trial) => (trial.ranks, @water.wiped(trial.least), @water.wiped(trial.best))
    none => (
      Bed.of_land(@depths.columns, @depths.rows),
      lattice.blank(impassable),
      lattice.blank(impassable),
    )
  }

  ranks = @ranked_bed(cells, first, spare_ranks)
  least = clearance.least_depths(ranks, @water, @vessel, spare_least)
  proof ranks_under_the_vessel(self, cells, first, ranks, least)
  best = search.deepest_from(least, @route[0], spare_best)
  Trial { depth_cm: @depth_cm, cells, first, ranks, least, best }
}

// Deeper water has the top rank, and a cell that won't be dredged is impassable.
fn Crossing.ranked_bed(self, cells: [Cell], first: Size, take spare: Bed) -> Bed {
  proved require @water.covers_chart(@depths), spare.is_land_outside(@water)
  proved require every cell in cells { @depths.at(cell) is not none }

  claim never panics
  claim @are_ranks(result, cells, first) and result.is_land_outside(@water)

  var ranks = spare
  ranks.open_where_deeper(@depths, @water, @depth_cm)
  for index, cell in cells {
    if index >= first { ranks.deepen(cell, i32(min(index - first, top_rank))) }
  }

  ranks
}
