// Where a channel may be dredged, and how much work each move along it takes.

import ./bed as beds { Bed }
import ./clearance
import ./footprint { Footprint, Offset }
import ./grid { Cell, Depth, Grid, impassable }
import ./lattice { Field, Move, Waypoint }

// What a request for dredging plans asks for, apart from where the routes go.
pub data Job { depths: read Grid, vessel: Footprint, depth_cm: Depth, protected: [Cell] }

// A job, laid out for the search.
pub type Site {
  depth_cm: Depth,
  // Here a protected cell that would need a cut is impassable.
  bed: Bed,
  // The least depth of that bed under the vessel at each waypoint.
  pub readonly least: Field<i32>,
  // The vessel's leading edge for each move from a corner, and for each from a center.
  corner_edges: List<List<Offset>>,
  center_edges: List<List<Offset>>,
}

pub fn Site.new(job: Job) -> Site {
  var bed = Bed(job.depths)
  bed.close_if_shallower(job.protected, job.depth_cm)
  least = clearance.least_depths(bed, job.vessel)
  corner_edges = Move.all.map(move => job.vessel.leading_edge(Waypoint { x: 0, y: 0 }, move))
  center_edges = Move.all.map(move => job.vessel.leading_edge(Waypoint { x: 1, y: 1 }, move))
  Site { depth_cm: job.depth_cm, bed, least, corner_edges, center_edges }
}

// Each cell under the vessel is deep enough, or may be dredged.
pub fn Site.is_open(self, point: Waypoint) -> Bool { @least.at(point) > impassable }

// Returns the sum of the cuts that come under the vessel in a move between open waypoints.
pub fn Site.work(self, from: Waypoint, move: Move) -> i128 {
  if @least.at(from.after(move)) >= @depth_cm { return 0 }

  edge = if from.x % 2 == 0 { @corner_edges[Int(move)][..] } else { @center_edges[Int(move)][..] }
  (column, row) = (from.x / 2, from.y / 2)
  var total: i128 = 0
  for offset in edge {
    // This has its own line, or it would be worked out in 128 bits too, which is slower.
    cut = max(0, Int(@depth_cm) - @bed.cells[row + offset.rows][column + offset.columns])
    total += cut
  }

  total
}
