// Where a channel may be dredged, and how much work each move along it takes.

part proofs/work

import ./bed as beds { Bed }
import ./clearance
import ./footprint { Footprint, Offset }
import ./grid { Cell, Depth, Grid, impassable }
import ./lattice { Field, Move, Path, Waypoint, route_length }

// What a request for dredging plans asks for, apart from where the routes go.
pub data Job { depths: read Grid, vessel: Footprint, depth_cm: Depth, protected: [Cell] }

pub spec fn Job.cut(self, cell: Cell) -> Int {
  max(0, @depth_cm - @depths.depth(cell.column, cell.row))
}

pub spec fn Job.total_cut(self, cells: [Cell]) -> Int {
  claim result >= 0

  cells.sum(cell => @cut(cell))
}

// The cell is surveyed, and isn't a protected one that needs a cut.
pub spec fn Job.may_cross(self, column: Int, row: Int) -> Bool {
  depth = @depths.depth(column, row)
  is_protected = any cell in @protected { cell.column == column and cell.row == row }
  depth > impassable and not (is_protected and depth < @depth_cm)
}

pub spec fn Job.allows(self, point: Waypoint) -> Bool {
  opaque
  every column: Int {
    every row: Int {
      if @vessel.covers(point.x, point.y, column, row) { @may_cross(column, row) }
    }
  }
}

// The sum of the cuts under the vessel that weren't under it at the previous waypoint, if any.
pub spec fn Job.work_at(self, point: Waypoint, previous: Waypoint?) -> Int {
  opaque

  claim result >= 0

  @total_cut(@depths.all_cells().filter(cell => @vessel.newly_covers(point, previous, cell)))
}

pub spec fn Job.route_work(self, route: [Waypoint]) -> Int {
  claim result >= 0

  last = route.last() else return 0
  @route_work(route[..route.size - 1]) + @work_at(last, route.get(route.size - 2))
}

pub spec fn Job.allows_route(self, route: [Waypoint], start: Waypoint, goal: Waypoint) -> Bool {
  lattice.is_route(route, start, goal) and every point in route { @allows(point) }
}

pub spec fn Job.has_no_route(self, start: Waypoint, goal: Waypoint) -> Bool {
  opaque
  every path: Path { not @allows_route(path.points, start, goal) }
}

// No route that may be dredged takes less work, and none that takes as little is shorter.
pub spec fn Job.is_cheapest(self, route: [Waypoint], start: Waypoint, goal: Waypoint) -> Bool {
  opaque
  every path: Path {
    if @allows_route(path.points, start, goal) {
      (@route_work(route), route_length(route))
        <= (@route_work(path.points), route_length(path.points))
    }
  }
}

// A job, laid out for the search.
pub type Site {
  pub readonly job: Job,
  // Here a protected cell that would need a cut is impassable.
  bed: Bed,
  // The least depth of that bed under the vessel at each waypoint.
  pub readonly least: Field<i32>,
  // The vessel's leading edge for each move from a corner, and for each from a center.
  corner_edges: List<List<Offset>>,
  center_edges: List<List<Offset>>,
}
  claim is_bed_of(@bed, @job)
  claim @least.outside == impassable and is_least_of(@least, @bed, @job.vessel)
  claim are_edges(@corner_edges, @job.vessel, 0) and are_edges(@center_edges, @job.vessel, 1)

pub fn Site.new(job: Job) -> Site {
  proved require every cell in job.protected { job.depths.has(cell) }

  claim never panics
  claim identical(result.job, job)

  var bed = Bed(job.depths)
  bed.close_if_shallower(job.protected, job.depth_cm)
  least = clearance.least_depths(bed, bed.water(), job.vessel)
  corner_edges = Move.all.map(move => job.vessel.leading_edge(Waypoint { x: 0, y: 0 }, move))
  center_edges = Move.all.map(move => job.vessel.leading_edge(Waypoint { x: 1, y: 1 }, move))
  Site { job, bed, least, corner_edges, center_edges }
}

// Each cell under the vessel is deep enough, or may be dredged.
pub fn Site.is_open(self, point: Waypoint) -> Bool {
  claim result == @job.allows(point)

  @least.at(point) > impassable
}

// Returns the sum of the cuts that come under the vessel in a move between open waypoints.
pub fn Site.work(self, from: Waypoint, move: Move) -> i128 {
  proved require @is_open(from), @is_open(from.after(move))

  claim never panics
  claim result == @job.work_at(from.after(move), from) and result <= 1 << 100

  if @least.at(from.after(move)) >= @job.depth_cm {
    proof deep_water_takes_no_work(self, from, from.after(move))
    return 0
  }

  edge = if from.x % 2 == 0 { @corner_edges[Int(move)][..] } else { @center_edges[Int(move)][..] }
  (column, row) = (from.x / 2, from.y / 2)
  proof edge_has_the_work(self, from, move, edge)
  sum_cuts(@bed, @job.depth_cm, edge, column, row)
}

fn sum_cuts(bed: Bed, depth_cm: Depth, edge: [Offset], column: Int, row: Int) -> i128 {
  proved require is_on_bed(bed, edge, column, row)

  claim never panics
  claim result == edge_cut(bed, depth_cm, edge, column, row) and result <= 1 << 100

  var total: i128 = 0
  for offset in edge {
    // This has its own line, or it would be worked out in 128 bits too, which is slower.
    cut = max(0, Int(depth_cm) - bed.cells[row + offset.rows][column + offset.columns])
    total += cut
  }

  total
}
