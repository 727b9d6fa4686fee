// Dredging plans for small harbors that are written out by hand.

import ../dredging { DredgingPlan }
import ../grid { Date }
import ../harbor { Chart, Request }
import ../lattice { Waypoint }
import ../survey { OldSurvey }
import ./by_hand {
  Trip, around_an_island, at, chart_of, march_2026, may_2019, november_2026, two_bars, written,
}

// The total volume, and then each shoal's volume and cuts.
fn summary(plan: DredgingPlan) -> Text {
  var text = "{plan.volume_m3}"
  for shoal in plan.shoals {
    cuts = shoal.cuts.map(cut => "({cut.cell.column},{cut.cell.row}) by {cut.cut_cm}")
    text.add(" | {shoal.volume_m3}: {cuts.join(", ")}")
  }

  text
}

test "two bars are two shoals, in the order that the vessel meets them" {
  trip = Trip { chart: chart_of([two_bars]), entrance: at(0, 0), berth: at(5, 0) }
  expect summary(trip.plan(1200)) == "190 | 50: (1,0) by 50 | 140: (3,0) by 40, (4,0) by 100"
  expect trip.plan(1200).shoals[1].cuts.map(cut => cut.depth_cm) == [1160, 1100]
  expect summary(trip.plan(1150)) == "50 | 50: (4,0) by 50"
  expect summary(trip.plan(1100)) == "0" and trip.plan(1100).route.size == 6

  back = Trip { ..trip, entrance: at(5, 0), berth: at(0, 0) }
  expect summary(back.plan(1200)) == "190 | 140: (3,0) by 40, (4,0) by 100 | 50: (1,0) by 50"
}

test "a survey of the finished cuts leaves nothing to dredge, until it's withdrawn" {
  var trip = Trip { chart: Chart.new(6, 1, 1000), entrance: at(0, 0), berth: at(5, 0) }
  trip.chart.add(written(1, may_2019, [two_bars]))
  trip.chart.add(written(2, march_2026, ["1400 . 1400 . . 1400"]))
  first = trip.plan(1200)
  expect summary(first) == "190 | 50: (1,0) by 50 | 140: (3,0) by 40, (4,0) by 100"
  expect first.old_surveys == [OldSurvey { date: may_2019, id: 1 }]

  trip.chart.add(written(3, november_2026, [". 1200 . 1200 1200 ."]))
  expect trip.passage().depth_cm == 1200
  expect summary(trip.plan(1200)) == "0" and trip.plan(1200).old_surveys.is_empty()

  expect trip.chart.withdraw(3)
  expect trip.plan(1200) == first
}

test "the deepest way isn't always the cheapest" {
  trip = around_an_island()
  expect trip.passage().depth_cm == 1000 and trip.passage().limiting_cell.row == 2
  expect summary(trip.plan(1200)) == "300 | 300: (2,0) by 300"
  expect summary(trip.plan(1040)) == "120 | 120: (1,2) by 40, (2,2) by 40, (3,2) by 40"
}

test "a protected cell is crossed only if it needs no cut" {
  trip = around_an_island()
  expect summary(trip.plan(1200, [at(2, 0)]))
    == "600 | 600: (1,2) by 200, (2,2) by 200, (3,2) by 200"
  expect trip.ask_for_plan(1200, [at(2, 0), at(2, 2)]) is :protected

  uncut = trip.plan(1000, [at(2, 0), at(2, 2)])
  expect summary(uncut) == "0" and uncut.route.any(point => (point.x, point.y) == (5, 5))
}

test "protected cells may repeat or be unsurveyed, but have to be on the chart" {
  trip = around_an_island()
  expect trip.plan(1200, [at(2, 1), at(2, 1)]) == trip.plan(1200)
  expect trip.ask_for_plan(1200, [at(2, 0), at(5, 0), at(0, -1)]) fails :protected_off_chart(1)
}

test "a wide vessel needs cuts beside its route, and at both ends" {
  chart = chart_of([
    "1400 1400 1400 1100 1400 1400",
    "1400 1400 1150 1400 1400 1400",
    " -50 1400 1400 1400 1400 1190",
  ])
  expect summary(Trip { chart, entrance: at(1, 1), berth: at(4, 1), width_cm: 3000 }.plan(1200))
    == "1410 | 150: (3,0) by 100, (2,1) by 50 | 1250: (0,2) by 1250 | 10: (5,2) by 10"
}

test "a cell that's left and met again counts twice for the route, and once in the plan" {
  chart = chart_of([
    "1400 1400 1400 1400 1400 1400",
    "1400 1400 1400 1400 1400 1400",
    "1400 1400 1400 1190 1400 1400",
    "1400 1400 1100 1400 1400 1400",
    "   .    . 1400 1400 1400 1400",
    "   .    . 1400 1400 1400 1400",
  ])

  // (2,3) is under the vessel at both ends, and going around (3,2) means leaving it.
  trip = Trip { chart, entrance: at(1, 2), berth: at(3, 4), width_cm: 1500 }
  expect summary(trip.plan(1200)) == "110 | 110: (3,2) by 10, (2,3) by 100"
  expect summary(trip.plan(1200, [at(3, 2)])) == "100 | 100: (2,3) by 100"
}

test "each volume is rounded up on its own" {
  chart = chart_of(["1199 1400 1199"], cell_cm: 100)
  expect summary(Trip { chart, entrance: at(0, 0), berth: at(2, 0), width_cm: 100 }.plan(1200))
    == "1 | 1: (0,0) by 1 | 1: (2,0) by 1"
}

test "what stops a passage comes before a protected cell" {
  trip = Trip { chart: chart_of(["900 . 1400"]), entrance: at(0, 0), berth: at(0, 0) }
  berths = [at(2, 0), at(1, 0), at(0, 0)]
  expect trip.chart.dredging_plans(trip.request(), berths, 1200, [at(0, 0)])
    == [:unreachable, :berth_blocked, :protected]

  from_land = Request { ..trip.request(), entrance: at(1, 0) }
  expect trip.chart.dredging_plans(from_land, berths, 1200, [at(0, 0)])
    == [:entrance_blocked, :entrance_blocked, :entrance_blocked]
  expect trip.chart.dredging_plans(trip.request(), [], 1200, []).is_empty()
}

test "an impossible depth is refused, and so is all that a request for passages refuses" {
  trip = around_an_island()
  expect trip.ask_for_plan(-2_147_483_648) fails :invalid_depth
  expect Trip { ..trip, width_cm: 0 }.ask_for_plan(1200) fails :invalid_request(:invalid_width)
  expect Trip { ..trip, entrance: at(5, 0) }.ask_for_plan(1200) fails :invalid_request(
    :entrance_off_chart
  )
  expect Trip { ..trip, berth: at(0, 3) }.ask_for_plan(1200) fails :invalid_request(
    :berth_off_chart(0)
  )

  undated = Request { ..trip.request(), old_before: Date { year: 2025, month: 2, day: 29 } }
  expect trip.chart.dredging_plans(undated, [], 1200, []) fails :invalid_request(:invalid_date)
}

test "a volume is exact up to 64 bits, and too much after that" {
  chart = chart_of(["0"], cell_cm: 2_000_000_000)
  trip = Trip { chart, entrance: at(0, 0), berth: at(0, 0), width_cm: 1 }
  expect trip.plan(2_000_000).volume_m3 == 8_000_000_000_000_000_000
  expect trip.plan(2_305_843).volume_m3 == 9_223_372_000_000_000_000
  expect trip.ask_for_plan(each(2_305_844, 3_000_000, 2_147_483_647)) is :too_much
}

test "shoals that each fit can be too much together" {
  chart = chart_of(["0 2000000 0"], cell_cm: 2_000_000_000)
  expect Trip { chart, entrance: at(0, 0), berth: at(2, 0), width_cm: 1 }.ask_for_plan(2_000_000)
    is :too_much
}

test "a cut can be too deep for 32 bits, and a required depth can be negative" {
  trip = Trip { chart: chart_of(["0 -2147483647"]), entrance: at(0, 0), berth: at(1, 0) }
  expect summary(trip.plan(2_147_483_647))
    == "6442450941 | 6442450941: (0,0) by 2147483647, (1,0) by 4294967294"
  expect summary(trip.plan(-2_147_483_646)) == "1 | 1: (1,0) by 1"
  expect summary(trip.plan(-2_147_483_647)) == "0"
}

test "a vessel far wider than the chart is turned away at once" {
  chart = chart_of(["900"], cell_cm: 1)
  trip = Trip { chart, entrance: at(0, 0), berth: at(0, 0), width_cm: 2_147_483_647 }
  expect trip.ask_for_plan(1200) is :entrance_blocked
}

fn cells_along(route: [Waypoint]) -> List<(Int, Int)> {
  route.map(point => (point.x / 2, point.y / 2))
}

test "of two equally good routes, a passage and a plan may take different ones" {
  chart = chart_of(["1400 1400 1400", "1400    . 1400", "1400 1400 1400"])
  across = Trip { chart, entrance: at(0, 1), berth: at(2, 1) }
  expect across.passage().depth_cm == 1400 and across.passage().limiting_cell == at(0, 1)
  expect cells_along(across.passage().route) == [(0, 1), (0, 2), (1, 2), (2, 2), (2, 1)]
  expect summary(across.plan(1400)) == "0"
  expect cells_along(across.plan(1400).route) == [(0, 1), (0, 0), (1, 0), (2, 0), (2, 1)]

  down = Trip { chart, entrance: at(1, 0), berth: at(1, 2) }
  expect cells_along(down.passage().route) == [(1, 0), (0, 0), (0, 1), (0, 2), (1, 2)]
  expect down.plan(1400).route == down.passage().route
}

test "an old survey that turns the route away isn't listed, for a passage or a plan" {
  var chart = chart_of(["1400   . 1400", "1400 900 1400"])
  chart.add(written(2, Date { year: 1990, month: 6, day: 15 }, [". 200"]))
  trip = Trip { chart, entrance: at(0, 0), berth: at(2, 0) }
  expect trip.passage().depth_cm == 900 and trip.passage().limiting_cell == at(1, 1)
  expect summary(trip.plan(1200)) == "300 | 300: (1,1) by 300"
  expect trip.passage().old_surveys.is_empty() and trip.plan(1200).old_surveys.is_empty()
}
