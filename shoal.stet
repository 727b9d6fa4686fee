// Finds the cell that limits a passage.
//
// Several cells under a route often have its depth, and some of them limit nothing: once one shoal
// has set the depth, the shortest route crosses any other that's no shallower. So this works out
// what dredging them would do.

part proofs/shoal

import ./deepest
import ./footprint { Footprint }
import ./grid { Cell, Depth, Grid }
import ./lattice { Field, Path, Waypoint, is_route }
import ./promises
import ./sweep { Sweep }
import ./trial as trials { Trial, top_rank }
import ./workspace as workspaces { Workspace }

// A deepest route, and the water that it crosses.
pub data Crossing { depths: read Grid, vessel: Footprint, route: [Waypoint], depth_cm: Depth }

pub spec fn Crossing.is_deepest(self) -> Bool {
  @route.size > 0
    and is_route(@route, @route[0], @route[@route.size - 1])
    and promises.keeps_depth(@route, @depths, @vessel, @depth_cm)
    and promises.has_no_route(@depths, @vessel, @route[0], @route[@route.size - 1], @depth_cm + 1)
}

pub fn Crossing.limiting_cell(self, edit workspace: Workspace) -> Cell {
  proved require @is_deepest(), @can_use(workspace)

  claim never panics
  claim terminates
  claim workspace.keeps_distances_of(old workspace)
  claim promises.passes_over(@route, @vessel, result) and @depths.at(result)?.depth_cm == @depth_cm
  claim promises.is_limiting(result, @route, @depths, @vessel, @depth_cm)

  var trial = Trial { depth_cm: @depth_cm, cells: @shallowest_cells(), first: 0 }
  proof dredging_all_deepens(self, trial.cells)
  proof dredging_none_does_not(self, trial.cells, trial.cells.size)

  // One pass is enough, unless there are more cells than ranks.
  while trial.first < trial.cells.size - 1 {
    // Dredging the cells from `first` on is still enough.
    invariant trial.first < trial.cells.size and @dredging_deepens(trial.cells, trial.first)
    decreases trial.cells.size - trial.first

    spared = @count_spared(trial, edit workspace)
    next = trial.first + spared
    proof if next >= trial.cells.size { dredging_none_does_not(self, trial.cells, next) }
    trial.first = next
    if spared < top_rank { break }
  }

  trial.cells[trial.first]
}

fn Crossing.shallowest_cells(self) -> List<Cell> {
  proved require promises.keeps_depth(@route, @depths, @vessel, @depth_cm)

  claim never panics
  claim promises.are_shallowest(result, @route, @depths, @vessel, @depth_cm)

  Sweep { depths: @depths, vessel: @vessel, route: @route }.shallow_cells(Int(@depth_cm) + 1)
}

// Returns how many of the trial's cells, from its first on, can be left as they are if the rest are
// dredged.
fn Crossing.count_spared(self, trial: Trial, edit workspace: Workspace) -> i32 {
  proved require trial.depth_cm == @depth_cm, trial.is_on(@depths)
  proved require @dredging_deepens(trial.cells, trial.first), @can_use(workspace)

  claim never panics
  claim result >= 0 and @dredging_deepens(trial.cells, trial.first + result)
  claim result == top_rank or not @dredging_deepens(trial.cells, trial.first + result + 1)
  claim workspace.keeps_distances_of(old workspace)

  workspace.run(trial)
  proof best_rank_is_spared(self, trial, workspace.least_ranks, workspace.best_ranks)
  workspace.best_ranks.at(@route[@route.size - 1])
}

// The workspace is for this harbor, vessel and entrance.
pub spec fn Crossing.can_use(self, workspace: Workspace) -> Bool {
  identical(workspace.approach.depths, @depths)
    and workspace.approach.vessel == @vessel
    and @route.first() == workspace.approach.start
}
