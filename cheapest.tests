import ./footprint { Footprint }
import ./grid { Grid }
import ./tests/by_hand { march_2026, written }

// The vessel is one cell wide, and needs a depth of 9.
fn route_across(rows: [Str], goal: Waypoint) -> List<(Int, Int)>? {
  var depths = Grid(rows[0].words().count(), rows.size)
  written(1, march_2026, rows).lay_on(edit depths)
  site = Site(works.Job { depths, vessel: Footprint(1, 1), depth_cm: 9, protected: [] })
  start = Waypoint { x: 1, y: 1 }
  costs = costs_from(site, start, [goal])
  if costs.at(goal) == unreached { return none }
  trace_route(site, costs, start, goal).map(point => (point.x, point.y))
}

test "a route over open water turns once" {
  expect route_across(["9 9 9 9 9", "9 9 9 9 9", "9 9 9 9 9"], Waypoint { x: 8, y: 4 })
    == [(1, 1), (2, 2), (3, 3), (4, 4), (6, 4), (8, 4)]
}

test "a route goes the long way to save any work, but not to save none" {
  goal = Waypoint { x: 5, y: 1 }
  expect route_across(["9 7 9", "9 . 9", "9 8 9"], goal)?.size == 7
  expect route_across(["9 7 9", "8 . 9", "9 8 9"], goal) == [(1, 1), (3, 1), (5, 1)]
}

test "there's no route from or through unsurveyed water" {
  expect route_across([each(". 9 9", "9 . 9", "9 9 .")], Waypoint { x: 5, y: 1 }) is none
}
