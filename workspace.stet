// The memory that a request's passages reuse from one berth to the next.
//
// Each berth may need several searches, and each search fills in a grid as large as the chart. To
// make those afresh would cost every berth time for all the land. But no search writes on land. So
// a request makes each grid once, when it's first needed, and before each later search it wipes
// only the water. The searches know nothing of this: each fills in the blank field that it's given.

import ./approach as approaches { Approach }
import ./bed as beds { Bed }
import ./clearance
import ./deepest
import ./footprint { Span }
import ./grid { Depth, impassable }
import ./lattice { Field, Waypoint, same_shape }
import ./promises
import ./shortest
import ./stretches { Stretches }
import ./trial as trials { Trial }

// Each grid holds the result of its latest search, until the next one overwrites it.
pub type Workspace {
  pub readonly approach: read Approach,
  // How far each waypoint is from the start.
  pub readonly distances: Field<Int>,
  // The trial that the next three hold the results of.
  latest_trial: Trial?,
  // The rank of each cell.
  ranks: Bed?,
  // The least rank under the vessel at each waypoint.
  pub readonly least_ranks: Field<i32>,
  // The rank of the best route to each waypoint.
  pub readonly best_ranks: Field<i32>,
}
  // The land is blank in every grid.
  claim @approach.water.covers_field(@distances, shortest.unreached)
  claim if @ranks is some(bed) { bed.is_land_outside(@approach.water) }
  claim @approach.water.covers_field(@least_ranks, impassable)
  claim @approach.water.covers_field(@best_ranks, impassable)
  // A trial's results are never stale.
  claim if @latest_trial is some(trial) { are_results(trial, @least_ranks, @best_ranks, @approach) }

pub fn Workspace.new(approach: Approach) -> Workspace {
  claim identical(result.approach, approach)

  Workspace {
    approach,
    distances: Field { lines: [], outside: shortest.unreached },
    latest_trial: none,
    ranks: none,
    least_ranks: Field { lines: [], outside: impassable },
    best_ranks: Field { lines: [], outside: impassable },
  }
}

// Fills in `distances`, by routes that are at least `depth` deep, as far as these goals. Without
// `inline`, the search's loop takes about 1% more instructions.
pub inline fn Workspace.find_distances(edit self, depth: Depth, take goals: List<Waypoint>) {
  proved require depth <= @approach.least.at(@approach.start)

  claim never panics except [shortest.route_is_too_long]
  claim identical(@approach, old @approach)
  claim shortest.keeps_to_depth(@distances, @approach.least, depth)
    and shortest.can_be_traced(@distances, @approach.start)
  claim every goal in goals {
    shortest.none_is_shorter(@distances.at(goal), @approach.least, @approach.start, goal, depth)
  }

  wipe(edit @distances, @approach.water)
  reshape(edit @distances, @approach.least)
  @distances = shortest.distances_from(@approach.least, @approach.start, depth, goals, @distances)
}

// Fills in `least_ranks` and `best_ranks`. Routes over one shoal often cross the same cells of it,
// and then the latest trial's results are there already.
pub fn Workspace.run(edit self, trial: Trial) {
  proved require trial.is_on(@approach.depths)
  proved require promises.dredging_clears(
    trial.cells, trial.first, @approach.start, @approach.depths, @approach.vessel, trial.depth_cm,
  )

  claim never panics
  claim @keeps_distances_of(old self)
  claim are_results(trial, @least_ranks, @best_ranks, @approach)

  if @latest_trial is some(latest) and latest == trial { return }

  var ranks = @ranks.take() else Bed.of_land(@approach.depths.columns, @approach.depths.rows)
  trial.record_ranks(edit ranks, @approach.depths, @approach.water)

  wipe(edit @least_ranks, @approach.water)
  @least_ranks = clearance.least_depths(ranks, @approach.water, @approach.vessel, @least_ranks)
  proof trials.ranks_under_the_vessel(
    trial, ranks, @least_ranks, @approach.depths, @approach.vessel,
  )

  wipe(edit @best_ranks, @approach.water)
  reshape(edit @best_ranks, @least_ranks)
  @best_ranks = deepest.deepest_from(@least_ranks, @approach.start, @best_ranks)

  @ranks = ranks
  @latest_trial = trial
}

pub spec fn Workspace.keeps_distances_of(self, earlier: Workspace) -> Bool {
  identical(@approach, earlier.approach) and identical(@distances, earlier.distances)
}

pub spec fn are_results(
  trial: Trial,
  least: Field<i32>,
  best: Field<i32>,
  approach: Approach,
) -> Bool {
  opaque
  trial.are_least_ranks(least, approach.depths, approach.vessel)
    and deepest.bounds_routes(best, least, approach.start)
    and deepest.has_routes(best, least, approach.start)
}

// Makes a used field blank again, and takes no time for the land.
fn wipe<T: Plain + Equal>(edit field: Field<T>, water: Stretches) {
  proved require water.covers_field(field, field.outside)

  claim field.is_all(old field.outside)

  prove every y, line in field.lines {
    every i, held in line { held == field.outside or water.has(i, y / 2) }
  } by {
    prove field.at(Waypoint { x: 2 * i + y % 2, y }) == held
  }

  for y, edit line in field.lines {
    if water.rows.get(y / 2) is some(spans) { fill_spans(edit line, spans, field.outside) }
  }
}

// A line may end before the spans do.
fn fill_spans<T: Plain + Equal>(edit line: [T], spans: [Span], value: T) {
  proved require every span in spans { 0 <= span.start < span.end }

  claim every i in 0..line.size {
    line[i] == if stretches.is_in(spans, i) { value } else { (old line)[i] }
  }

  for span in spans {
    if span.start < line.size { line[span.start..min(span.end, line.size)].fill(value) }
  }
}

// Gives a blank field the shape of another. That's quick if it has that shape already.
fn reshape<T: Plain + Equal>(edit field: Field<T>, other: Field<i32>) {
  proved require field.is_all(field.outside)

  claim field.is_all(old field.outside) and same_shape(field, other)

  field.lines.truncate(other.lines.size)
  field.lines.grow_to(other.lines.size, [])
  for y, line in other.lines {
    field.lines[y].truncate(line.size)
    field.lines[y].grow_to(line.size, field.outside)
  }
}
