import ./footprint { Footprint }
import ./grid { Cell, Date, Grid, Sounding }

// A digit is a depth. The vessel is one cell wide, and needs a depth of 9.
fn route_across(picture: [Str], goal: Waypoint) -> List<(Int, Int)>? {
  var depths = Grid(picture[0].size, picture.size)
  date = Date { year: 2026, month: 1, day: 1 }
  for row, line in picture {
    for column, mark in line.bytes {
      depth = mark.to_digit(10) else continue
      cell = Cell { column: i32(column), row: i32(row) }
      depths.offer(cell, Sounding { survey_id: 1, date, depth_cm: i32(depth) })
    }
  }

  site = Site(works.Job { depths, vessel: Footprint(1, 1), depth_cm: 9, protected: [] })
  start = Waypoint { x: 1, y: 1 }
  costs = costs_from(site, start, [goal])
  if costs.at(goal) == unreached { return none }
  trace_route(site, costs, start, goal).map(point => (point.x, point.y))
}

test "a route over open water turns once" {
  expect route_across(["99999", "99999", "99999"], Waypoint { x: 8, y: 4 })
    == [(1, 1), (2, 2), (3, 3), (4, 4), (6, 4), (8, 4)]
}

test "a route goes the long way to save any work, but not to save none" {
  goal = Waypoint { x: 5, y: 1 }
  expect route_across(["979", "9.9", "989"], goal)?.size == 7
  expect route_across(["979", "8.9", "989"], goal) == [(1, 1), (3, 1), (5, 1)]
}

test "there's no route from or through unsurveyed water" {
  expect route_across([each(".99", "9.9", "99.")], Waypoint { x: 5, y: 1 }) is none
}
