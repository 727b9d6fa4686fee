// Finds the passage to each berth, with the shoal that limits it and the old surveys under it.

part proofs/passage

import ./approach as approaches { Approach }
import ./footprint { Footprint }
import ./grid { Cell, Date, Depth, Grid, impassable }
import ./lattice { Field, Path, Waypoint, center_of }
import ./promises
import ./search
import ./shoal { Crossing, Trial }

// A survey from before the request's `old_before`.
pub data OldSurvey { date: Date, id: Int }
pub OldSurvey is Ordered

pub data Passage {
  // The least depth anywhere in the clearance width. No route to the berth is deeper.
  depth_cm: i32,
  // Of the cells in the clearance width that have exactly that depth, the first that has to be
  // dredged. Dredging it and the later ones deepens the passage, and only the later ones doesn't.
  limiting_cell: Cell,
  // From the center of the entrance's cell to the center of the berth's, in steps of at most a
  // cell.
  route: List<Waypoint>,
  // The old surveys that govern a cell in the clearance width, oldest first, and then by id.
  old_surveys: List<OldSurvey>,
}

// What was found for one berth.
pub type Answer =
  | found(Passage)
  // At the entrance itself, the clearance width takes in unsurveyed water or the chart's edge.
  | entrance_blocked
  // The same, at the berth.
  | berth_blocked
  // The vessel fits at both ends, but no surveyed water between them is wide enough.
  | unreachable

pub fn find_all(
  depths: Grid,
  vessel: Footprint,
  entrance: Cell,
  berths: [Cell],
  old_before: Date,
) -> List<Answer> {
  claim never panics except [search.route_is_too_long]
  claim result.size == berths.size and every i, answer in result {
    promises.is_right(answer, depths, vessel, center_of(entrance), center_of(berths[i]), old_before)
  }

  approach = Approach.of(depths, vessel, center_of(entrance))
    else return berths.map(_ => Answer.entrance_blocked)
  answer_all(approach, berths.map(center_of), old_before)
}

spec fn is_right(approach: Approach, answer: Answer, goal: Waypoint, old_before: Date) -> Bool {
  promises.is_right(answer, approach.depths, approach.vessel, approach.start, goal, old_before)
}

spec fn can_reuse(approach: Approach, distances: Field<Int>, trial: Trial?) -> Bool {
  approach.water.covers_field(distances, search.unreached)
    and shoal.is_trial_of(trial, approach.depths, approach.water, approach.vessel, approach.start)
}

fn answer_all(approach: Approach, goals: [Waypoint], old_before: Date) -> List<Answer> {
  claim never panics except [search.route_is_too_long]
  claim result.size == goals.size
    and every i, answer in result { is_right(approach, answer, goals[i], old_before) }

  var answers = List.filled(goals.size, Answer.unreachable)

  // Each depth's searches reuse the memory of the last, so the land is only filled in once.
  var distances = lattice.blank(search.unreached), trial: Trial? = none
  for first, goal in goals {
    invariant answers.size == goals.size and every i, answer in answers {
      if i < first or answer is :found(_) { is_right(approach, answer, goals[i], old_before) }
    }

    depth_cm = approach.deepest.at(goal)
    if depth_cm == impassable {
      answers[first] = obstacle(approach, goal)
    } else if answers[first] is not :found(_) {
      proof start_is_as_deep(approach, goal)
      answer_all_at(approach, depth_cm, goals, old_before, edit answers, edit distances, edit trial)
    }
  }

  answers
}

fn obstacle(approach: Approach, goal: Waypoint) -> Answer {
  require approach.deepest.at(goal) == impassable

  claim every old_before: Date { is_right(approach, result, goal, old_before) }

  proof approaches.none_is_deeper(approach, goal, approach.deepest.at(goal))
  if approach.fits_at(goal) { :unreachable } else { :berth_blocked }
}

// Berths behind the same shoal have the same depth, so they share the search for a short route.
fn answer_all_at(
  approach: Approach,
  depth_cm: Depth,
  goals: [Waypoint],
  old_before: Date,
  edit answers: [Answer],
  edit distances: Field<Int>,
  edit trial: Trial?,
) {
  require answers.size == goals.size
  proved require depth_cm <= approach.least.at(approach.start),
    can_reuse(approach, distances, trial)

  claim never panics except [search.route_is_too_long]
  claim can_reuse(approach, distances, trial)
  claim every i, goal in goals {
    if approach.deepest.at(goal) == depth_cm {
      is_right(approach, answers[i], goal, old_before)
    } else {
      answers[i] == (old answers)[i]
    }
  }

  alike = goals.filter(goal => approach.deepest.at(goal) == depth_cm)
  spare = approach.water.wiped(replace(edit distances, lattice.blank(search.unreached)))
  distances = search.distances_from(approach.least, approach.start, depth_cm, alike, spare)
  for index, goal in goals {
    if approach.deepest.at(goal) != depth_cm { continue }
    answers[index] = :found(passage_to(approach, goal, distances, old_before, edit trial))
  }
}

fn passage_to(
  approach: Approach,
  goal: Waypoint,
  distances: Field<Int>,
  old_before: Date,
  edit trial: Trial?,
) -> Passage {
  require approach.deepest.at(goal) > impassable
  proved require search.keeps_to_depth(distances, approach.least, approach.deepest.at(goal))
  proved require search.can_be_traced(distances, approach.start)
  proved require search.none_is_shorter(
    distances.at(goal),
    approach.least,
    approach.start,
    goal,
    approach.deepest.at(goal),
  )
  proved require shoal.is_trial_of(
    trial, approach.depths, approach.water, approach.vessel, approach.start,
  )

  claim never panics
  claim is_right(approach, :found(result), goal, old_before)
  claim shoal.is_trial_of(trial, approach.depths, approach.water, approach.vessel, approach.start)

  depth_cm = approach.deepest.at(goal)

  // No route is deeper than the first search says.
  proof approaches.none_is_deeper(approach, goal, depth_cm)

  // Some route has this depth, so there's one to trace.
  proof goal_is_reached(approach, goal, distances.at(goal))
  proof shortest_under_the_vessel(approach, goal, distances.at(goal), depth_cm)
  route = search.trace_route(distances, approach.start, goal)
  crossing = Crossing {
    depths: approach.depths,
    water: approach.water,
    vessel: approach.vessel,
    route,
    depth_cm,
  }

  limiting_cell = crossing.limiting_cell(edit trial)
  old_surveys = old_surveys_under(approach.depths, approach.vessel, route, old_before)
  Passage { depth_cm, limiting_cell, route, old_surveys }
}

pub fn old_surveys_under(
  depths: Grid,
  vessel: Footprint,
  route: [Waypoint],
  old_before: Date,
) -> List<OldSurvey> {
  proved require promises.keeps_depth(route, depths, vessel, impassable + 1)

  claim never panics
  claim every survey: OldSurvey {
    result.has(survey)
      == (survey.date < old_before and promises.relies_on(route, depths, vessel, survey))
  }

  claim promises.are_in_order(result)

  var found = Set<OldSurvey>()
  for index, point in route {
    invariant every survey: OldSurvey {
      if found.has(survey) {
        survey.date < old_before and promises.relies_on(route, depths, vessel, survey)
      }
    }

    invariant every i in 0..index {
      every cell: Cell {
        if vessel.covers(route[i].x, route[i].y, cell.column, cell.row) {
          is_noted(cell, depths, old_before, found)
        }
      }
    }

    proof surveyed_water_has_room(depths, vessel, point)
    proof if index > 0 { surveyed_water_has_room(depths, vessel, route[index - 1]) }
    note_old_surveys(vessel.new_cells(point, route.get(index - 1)), depths, old_before, edit found)
  }

  found.keys().sorted()
}

fn note_old_surveys(cells: [Cell], depths: Grid, old_before: Date, edit found: Set<OldSurvey>) {
  proved require every cell in cells { depths.at(cell) is not none }

  claim never panics
  claim every cell in cells { is_noted(cell, depths, old_before, found) }
  claim every survey: OldSurvey {
    found.has(survey)
      == ((old found).has(survey)
        or (survey.date < old_before
          and any cell in cells { promises.governs(survey, depths, cell) }))
  }

  for cell in cells {
    shown = depths.at(cell) else panic("a route stays in surveyed water")
    if shown.date < old_before {
      found.add(OldSurvey { date: shown.date, id: shown.survey_id })
    }
  }
}

spec fn is_noted(cell: Cell, depths: Grid, old_before: Date, found: Set<OldSurvey>) -> Bool {
  shown = depths.at(cell) else return true
  shown.date >= old_before or found.has(OldSurvey { date: shown.date, id: shown.survey_id })
}
