// What the searches' results, which are about waypoints, say about the cells under the vessel.

part of passage

spec fn has_distances_to(workspace: Workspace, goal: Waypoint) -> Bool {
  approach = workspace.approach
  depth = approach.deepest.at(goal)
  shortest.keeps_to_depth(workspace.distances, approach.least, depth)
    and shortest.can_be_traced(workspace.distances, approach.start)
    and shortest.none_is_shorter(
      workspace.distances.at(goal),
      approach.least,
      approach.start,
      goal,
      depth,
    )
}

proof fn shortest_under_the_vessel(
  approach: Approach,
  goal: Waypoint,
  distance: Int,
  depth: Depth,
) {
  require shortest.none_is_shorter(distance, approach.least, approach.start, goal, depth)
  claim promises.is_shortest(
    distance, approach.depths, approach.vessel, approach.start, goal, depth,
  )

  prove every path: Path {
    if promises.keeps_depth(path.points, approach.depths, approach.vessel, depth) {
      every point in path.points { approach.least.at(point) >= depth }
    }
  }
}

proof fn start_is_as_deep(approach: Approach, goal: Waypoint) {
  require approach.deepest.at(goal) > impassable
  claim approach.deepest.at(goal) <= approach.least.at(approach.start)
}

// The first search found a route of this depth, so the second finds one too.
proof fn goal_is_reached(approach: Approach, goal: Waypoint, distance: Int) {
  spec depth = approach.deepest.at(goal)

  require depth > impassable,
    shortest.none_is_shorter(distance, approach.least, approach.start, goal, depth)

  claim distance != shortest.unreached
}
