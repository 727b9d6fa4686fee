// Finds the passage to each berth, with the shoal that limits it and the old surveys under it.

part proofs/passage

import ./approach as approaches { Approach }
import ./footprint { Footprint }
import ./grid { Cell, Date, Depth, Grid, impassable }
import ./lattice { Field, Path, Waypoint, center_of }
import ./promises
import ./shoal { Crossing }
import ./shortest
import ./survey as surveys { OldSurvey }
import ./sweep { Sweep }
import ./workspace as workspaces { Workspace }

pub data Passage {
  // The least depth anywhere in the clearance width. No route to the berth is deeper.
  depth_cm: i32,
  // Of the cells in the clearance width that have exactly that depth, the first that has to be
  // dredged. Dredging it and the later ones deepens the passage, and only the later ones doesn't.
  limiting_cell: Cell,
  // From the center of the entrance's cell to the center of the berth's, in steps of at most a
  // cell.
  route: List<Waypoint>,
  // The old surveys that govern a cell in the clearance width, oldest first, and then by id.
  old_surveys: List<OldSurvey>,
}

// What was found for one berth.
pub type Answer =
  | found(Passage)
  // At the entrance itself, the clearance width takes in unsurveyed water or the chart's edge.
  | entrance_blocked
  // The same, at the berth.
  | berth_blocked
  // The vessel fits at both ends, but no surveyed water between them is wide enough.
  | unreachable

pub fn find_all(
  depths: Grid,
  vessel: Footprint,
  entrance: Cell,
  berths: [Cell],
  old_before: Date,
) -> List<Answer> {
  claim never panics except [shortest.route_is_too_long]
  claim result.size == berths.size and every i, answer in result {
    promises.is_right(answer, depths, vessel, center_of(entrance), center_of(berths[i]), old_before)
  }

  approach = Approach.of(depths, vessel, center_of(entrance))
    else return berths.map(_ => Answer.entrance_blocked)
  answer_all(approach, berths.map(center_of), old_before)
}

spec fn is_right(approach: Approach, answer: Answer, goal: Waypoint, old_before: Date) -> Bool {
  promises.is_right(answer, approach.depths, approach.vessel, approach.start, goal, old_before)
}

fn answer_all(approach: Approach, goals: [Waypoint], old_before: Date) -> List<Answer> {
  claim never panics except [shortest.route_is_too_long]
  claim result.size == goals.size
    and every i, answer in result { is_right(approach, answer, goals[i], old_before) }

  // A berth's passage waits here if it was found along with an earlier berth's.
  not_yet: Passage? = none
  var found = List.filled(goals.size, not_yet)
  var answers = List<Answer>(), workspace = Workspace(approach)
  for index, goal in goals {
    invariant answers.size == index
      and every i, answer in answers { is_right(approach, answer, goals[i], old_before) }

    invariant found.size == goals.size and every i, waiting in found {
      if waiting is some(held) { is_right(approach, :found(held), goals[i], old_before) }
    }

    depth_cm = approach.deepest.at(goal)
    if depth_cm == impassable {
      answers.push(obstacle(approach, goal))
      continue
    }

    if found[index] is none {
      proof start_is_as_deep(approach, goal)
      find_all_at(edit workspace, depth_cm, goals, old_before, edit found)
    }

    answers.push(:found(found[index].take() else panic("the goal has this depth")))
  }

  answers
}

fn obstacle(approach: Approach, goal: Waypoint) -> Answer {
  require approach.deepest.at(goal) == impassable

  claim every old_before: Date { is_right(approach, result, goal, old_before) }

  proof approaches.none_is_deeper(approach, goal, approach.deepest.at(goal))
  if approach.fits_at(goal) { :unreachable } else { :berth_blocked }
}

// Berths behind the same shoal have the same depth, so they share the search for a short route.
fn find_all_at(
  edit workspace: Workspace,
  depth_cm: Depth,
  goals: [Waypoint],
  old_before: Date,
  edit found: [Passage?],
) {
  require found.size == goals.size
  proved require depth_cm <= workspace.approach.least.at(workspace.approach.start)

  claim never panics except [shortest.route_is_too_long]
  claim identical(workspace.approach, old workspace.approach)
  claim every i, goal in goals {
    if workspace.approach.deepest.at(goal) == depth_cm {
      found[i] is some(held) and is_right(workspace.approach, :found(held), goal, old_before)
    } else {
      found[i] == (old found)[i]
    }
  }

  alike = goals.filter(goal => workspace.approach.deepest.at(goal) == depth_cm)
  workspace.find_distances(depth_cm, alike)
  for index, goal in goals {
    if workspace.approach.deepest.at(goal) != depth_cm { continue }
    found[index] = passage_to(edit workspace, goal, old_before)
  }
}

// The workspace has the distances for this goal's depth.
fn passage_to(edit workspace: Workspace, goal: Waypoint, old_before: Date) -> Passage {
  require workspace.approach.deepest.at(goal) > impassable
  proved require has_distances_to(workspace, goal)

  claim never panics
  claim is_right(workspace.approach, :found(result), goal, old_before)
  claim workspace.keeps_distances_of(old workspace)

  approach = workspace.approach
  depth_cm = approach.deepest.at(goal)

  // No route is deeper than the first search says.
  proof approaches.none_is_deeper(approach, goal, depth_cm)

  // Some route has this depth, so there's one to trace.
  proof goal_is_reached(approach, goal, workspace.distances.at(goal))
  proof shortest_under_the_vessel(approach, goal, workspace.distances.at(goal), depth_cm)
  route = shortest.trace_route(workspace.distances, approach.start, goal)
  crossing = Crossing { depths: approach.depths, vessel: approach.vessel, route, depth_cm }
  limiting_cell = crossing.limiting_cell(edit workspace)
  old_surveys =
    Sweep { depths: approach.depths, vessel: approach.vessel, route }.old_surveys(old_before)
  Passage { depth_cm, limiting_cell, route, old_surveys }
}
