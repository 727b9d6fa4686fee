// Where a vessel fits, and how deep a route from the entrance can be. A request works this out once
// for all its berths, whether it asks for passages or for dredging plans.

import ./bed as beds { Bed }
import ./clearance
import ./deepest
import ./footprint { Footprint }
import ./grid { Grid, impassable }
import ./lattice { Field, Path, Waypoint, is_route }
import ./promises
import ./stretches { Stretches }

pub type Approach {
  pub readonly depths: read Grid,
  pub readonly water: Stretches,
  pub readonly vessel: Footprint,
  pub readonly start: Waypoint,
  // The least depth under the vessel at each waypoint.
  pub readonly least: Field<i32>,
  // The depth of the deepest route from the start to each waypoint.
  pub readonly deepest: Field<i32>,
}
  claim @water.covers_chart(@depths) and @water.covers_field(@least, impassable)
  claim every point: Waypoint {
    every depth: Int {
      (@least.at(point) >= depth) == promises.has_depth(point, @depths, @vessel, depth)
    }
  }

  claim @least.outside == impassable and @least.at(@start) > impassable
  claim deepest.bounds_routes(@deepest, @least, @start)
    and deepest.has_routes(@deepest, @least, @start)

// Returns none if the vessel doesn't fit at the start.
pub fn Approach.of(depths: Grid, vessel: Footprint, start: Waypoint) -> Approach? {
  claim never panics
  claim (result is not none) == promises.has_depth(start, depths, vessel, promises.surveyed)
  claim if result is some(made) {
    identical(made.depths, depths) and made.vessel == vessel and made.start == start
  }

  bed = Bed(depths)
  water = bed.water()
  least = clearance.least_depths(bed, water, vessel)
  if least.at(start) == impassable { return none }

  reached = deepest.deepest_from(least, start, lattice.filled_like(least, impassable))
  Approach { depths, water, vessel, start, least, deepest: reached }
}

pub fn Approach.fits_at(self, point: Waypoint) -> Bool {
  claim result == promises.has_depth(point, @depths, @vessel, promises.surveyed)

  @least.at(point) > impassable
}

pub fn Approach.reaches(self, goal: Waypoint) -> Bool {
  claim result == not promises.has_no_route(@depths, @vessel, @start, goal, promises.surveyed)

  proof none_is_deeper(self, goal, @deepest.at(goal))
  @deepest.at(goal) > impassable
}

pub proof fn none_is_deeper(approach: Approach, goal: Waypoint, depth: Int) {
  require approach.deepest.at(goal) <= depth
  claim promises.has_no_route(approach.depths, approach.vessel, approach.start, goal, depth + 1)

  prove every path: Path {
    if is_route(path.points, approach.start, goal) {
      not promises.keeps_depth(path.points, approach.depths, approach.vessel, depth + 1)
    }
  } by {
    deepest.no_route_is_deeper(approach.deepest, approach.least, path.points, approach.start, goal)
  }
}
