// Why a search over ranks finds the first cell that has to be dredged.

part of shoal

spec fn Crossing.dredging_deepens(self, cells: [Cell], first: Int) -> Bool {
  promises.dredging_deepens(cells, first, @route, @depths, @vessel, @depth_cm)
}

// A cell's rank says how many cells can be spared, from `first` on, and still leave it deep enough.
spec fn Crossing.are_ranks(self, ranks: Bed, cells: [Cell], first: Int) -> Bool {
  every column: Int {
    every row: Int {
      every from in first..=first + top_rank {
        (ranks.depth(column, row) >= from - first)
          == (@depths.depth(column, row) > @depth_cm
            or promises.is_listed_from(cells, from, column, row))
      }
    }
  }
}

// The same, for all the cells under the vessel at each waypoint.
spec fn are_least_ranks(
  least: Field<i32>,
  cells: [Cell],
  first: Int,
  depths: Grid,
  vessel: Footprint,
  depth: Int,
) -> Bool {
  every point: Waypoint {
    every from in first..=first + top_rank {
      (least.at(point) >= from - first)
        == promises.dredging_clears(cells, from, point, depths, vessel, depth)
    }
  }
}

proof fn ranks_under_the_vessel(
  crossing: Crossing,
  cells: [Cell],
  first: Size,
  ranks: Bed,
  least: Field<i32>,
) {
  require crossing.are_ranks(ranks, cells, first),
    clearance.are_least_depths(least, ranks, crossing.vessel)
  claim are_least_ranks(least, cells, first, crossing.depths, crossing.vessel, crossing.depth_cm)
}

proof fn best_rank_is_spared(
  crossing: Crossing,
  cells: [Cell],
  first: Size,
  least: Field<i32>,
  best: Field<i32>,
) {
  require crossing.route.size > 0

  spec start = crossing.route[0]
  spec goal = crossing.route[crossing.route.size - 1]
  spec rank = best.at(goal)

  require are_least_ranks(least, cells, first, crossing.depths, crossing.vessel, crossing.depth_cm),
    crossing.dredging_deepens(cells, first)
  require search.bounds_routes(best, least, start), search.has_routes(best, least, start)

  claim rank >= 0 and crossing.dredging_deepens(cells, first + rank)
  claim rank == top_rank or not crossing.dredging_deepens(cells, first + rank + 1)

  prove every path: Path {
    if is_route(path.points, start, goal) {
      any point in path.points { least.at(point) <= rank }
    }
  } by {
    search.no_route_is_deeper(best, least, path.points, start, goal)
  }
}

proof fn dredging_all_deepens(crossing: Crossing, cells: [Cell]) {
  require crossing.is_deepest()
  require promises.are_shallowest(
    cells, crossing.route, crossing.depths, crossing.vessel, crossing.depth_cm,
  )
  claim crossing.dredging_deepens(cells, 0)
}

proof fn dredging_none_does_not(crossing: Crossing, cells: [Cell], first: Int) {
  require crossing.is_deepest(), first >= cells.size
  claim not crossing.dredging_deepens(cells, first)
}
