// Why a search over ranks finds the first cell that has to be dredged.

part of shoal

spec fn Crossing.dredging_deepens(self, cells: [Cell], first: Int) -> Bool {
  promises.dredging_deepens(cells, first, @route, @depths, @vessel, @depth_cm)
}

proof fn best_rank_is_spared(
  crossing: Crossing,
  trial: Trial,
  least: Field<i32>,
  best: Field<i32>,
) {
  require crossing.route.size > 0, trial.depth_cm == crossing.depth_cm

  spec start = crossing.route[0]
  spec goal = crossing.route[crossing.route.size - 1]
  spec rank = best.at(goal)

  require trial.are_least_ranks(least, crossing.depths, crossing.vessel),
    crossing.dredging_deepens(trial.cells, trial.first)
  require deepest.bounds_routes(best, least, start), deepest.has_routes(best, least, start)

  claim rank >= 0 and crossing.dredging_deepens(trial.cells, trial.first + rank)
  claim rank == top_rank or not crossing.dredging_deepens(trial.cells, trial.first + rank + 1)

  prove every path: Path {
    if is_route(path.points, start, goal) {
      any point in path.points { least.at(point) <= rank }
    }
  } by {
    deepest.no_route_is_deeper(best, least, path.points, start, goal)
  }
}

proof fn dredging_all_deepens(crossing: Crossing, cells: [Cell]) {
  require crossing.is_deepest()
  require promises.are_shallowest(
    cells, crossing.route, crossing.depths, crossing.vessel, crossing.depth_cm,
  )
  claim crossing.dredging_deepens(cells, 0)
}

proof fn dredging_none_does_not(crossing: Crossing, cells: [Cell], first: Int) {
  require crossing.is_deepest(), first >= cells.size
  claim not crossing.dredging_deepens(cells, first)
}
