// Finds the passage to each berth, with the shoal that limits it and the old surveys under it.

import ./clearance
import ./footprint { Footprint }
import ./grid { Cell, Date, Grid, impassable }
import ./lattice { Field, Waypoint, center_of }
import ./search

// A survey from before the request's `old_before`.
pub data OldSurvey { date: Date, id: Int }
pub OldSurvey is Ordered

pub data Passage {
  // The least depth anywhere in the clearance width. No route to the berth is deeper.
  depth_cm: i32,
  // A cell in the clearance width that has exactly that depth.
  limiting_cell: Cell,
  // From the center of the entrance's cell to the center of the berth's, in steps of at most a
  // cell.
  route: List<Waypoint>,
  // The old surveys that govern a cell in the clearance width, oldest first, and then by id.
  old_surveys: List<OldSurvey>,
}

// What was found for one berth.
pub type Answer =
  | found(Passage)
  // At the entrance itself, the clearance width takes in unsurveyed water or the chart's edge.
  | entrance_blocked
  // The same, at the berth.
  | berth_blocked
  // The vessel fits at both ends, but no surveyed water between them is wide enough.
  | unreachable

pub fn find_all(
  depths: Grid,
  vessel: Footprint,
  entrance: Cell,
  berths: [Cell],
  old_before: Date,
) -> List<Answer> {
  least = clearance.least_depths(depths, vessel)
  start = center_of(entrance)
  if least.at(start) == impassable { return berths.map(_ => Answer.entrance_blocked) }

  deepest = search.deepest_from(least, start)
  approach = Approach { depths, vessel, start, least, deepest }
  approach.answers(berths.map(center_of), old_before)
}

// The work that all of a request's berths share.
type Approach {
  depths: read Grid,
  vessel: Footprint,
  start: Waypoint,
  // The least depth under the vessel at each waypoint.
  least: Field<i32>,
  // The depth of the deepest route from the start to each waypoint.
  deepest: Field<i32>,
}

fn Approach.answers(self, goals: [Waypoint], old_before: Date) -> List<Answer> {
  var answers = goals.map(goal => if @least.at(goal) == impassable {
    Answer.berth_blocked
  } else {
    Answer.unreachable
  })

  for first, goal in goals {
    depth_cm = @deepest.at(goal)
    if depth_cm == impassable or answers[first] is :found(_) { continue }

    // Berths behind the same shoal have the same depth, so they share the search for a short route.
    alike = goals.filter(other => @deepest.at(other) == depth_cm)
    distances = search.distances_from(@least, @start, depth_cm, alike)
    for index in first..goals.size {
      if @deepest.at(goals[index]) != depth_cm { continue }
      answers[index] = :found(@passage_to(goals[index], distances, old_before))
    }
  }

  answers
}

fn Approach.passage_to(self, goal: Waypoint, distances: Field<Int>, old_before: Date) -> Passage {
  depth_cm = @deepest.at(goal)
  route = search.trace_route(distances, @start, goal)
  limiting_cell = @limiting_cell(route, depth_cm)
  old_surveys = old_surveys_under(@depths, @vessel, route, old_before)
  Passage { depth_cm, limiting_cell, route, old_surveys }
}

// The route may cut across a shoal that it could have gone around, if an equally shallow one bars
// the way later. So this looks where it leaves for good the deeper water that joins the entrance.
fn Approach.limiting_cell(self, route: [Waypoint], depth_cm: i32) -> Cell {
  last_deeper = route.find_last_where(point => @deepest.at(point) > depth_cm)
  on_shoal = route[if last_deeper is some(index) { index + 1 } else { 0 }]
  cells = @vessel.new_cells(on_shoal, none)
  cells.first_where(cell => @depths.at(cell)?.depth_cm == depth_cm)
    else panic("a waypoint's depth is that of a cell under it")
}

fn old_surveys_under(
  depths: Grid,
  vessel: Footprint,
  route: [Waypoint],
  old_before: Date,
) -> List<OldSurvey> {
  var found = Set<OldSurvey>()
  for index, point in route {
    for cell in vessel.new_cells(point, route.get(index - 1)) {
      shown = depths.at(cell) else panic("a route stays in surveyed water")
      if shown.date < old_before {
        found.add(OldSurvey { date: shown.date, id: shown.survey_id })
      }
    }
  }

  found.keys().sorted()
}
