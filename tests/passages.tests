// Passages through small harbors that are written out by hand.

import ../grid { Cell, Date }
import ../harbor { Chart, Request }
import ../passage { Answer, Passage }
import ../survey { Reading, Survey }
import ./by_hand { Trip, at, chart_of, new_year, november_2026, request_from, written }

fn ask(chart: Chart, entrance: Cell, berth: Cell, width_cm: i32 = 1000) -> Answer {
  Trip { chart, entrance, berth, width_cm }.ask_for_passage()
}

fn find(chart: Chart, entrance: Cell, berth: Cell, width_cm: i32 = 1000) -> Passage {
  Trip { chart, entrance, berth, width_cm }.passage()
}

test "a narrow vessel takes the deep cut, and a wide one has to cross the bar" {
  chart = chart_of([
    "900 900 900 700 900 900 900",
    "900 900 900 600 900 900 900",
    "900 900 900 700 900 900 900",
    "900 900 900   . 900 900 900",
    "900 900 900 800 900 900 900",
  ])
  narrow = find(chart, at(1, 1), at(5, 1))
  expect narrow.depth_cm == 800 and narrow.limiting_cell == at(3, 4)
  wide = find(chart, at(1, 1), at(5, 1), width_cm: 1001)
  expect wide.depth_cm == 600 and wide.limiting_cell == at(3, 1)
}

test "a vessel fits a channel of exactly its width" {
  chart = chart_of([
    "900 900 900 900   .   . 900 900 900 900",
    "900 900 900 900 900 900 900 900 900 900",
    "900 900 900 900 900 900 900 900 900 900",
    "900 900 900 900   .   . 900 900 900 900",
  ])
  expect find(chart, at(1, 1), at(8, 2), width_cm: 2000).depth_cm == 900
  expect ask(chart, at(1, 1), at(8, 2), width_cm: 2001) is :unreachable
}

test "no vessel slips between cells that meet at a corner" {
  expect ask(chart_of(["900 .", ". 900"]), at(0, 0), at(1, 1), width_cm: 1) is :unreachable
  expect find(chart_of(["900 200", "300 900"]), at(0, 0), at(1, 1), width_cm: 1).depth_cm == 300
}

test "each berth gets its own answer" {
  chart = chart_of(["900 700 500 . 900"])
  berths = [at(2, 0), at(3, 0), at(4, 0), at(0, 0)]
  answers = chart.passages(request_from(at(0, 0)), berths)
  expect answers is [:found(far), :berth_blocked, :unreachable, :found(near)]
    and far.depth_cm == 500
    and near.depth_cm == 900
    and near.route.size == 1
  expect ask(chart, at(0, 0), at(1, 0), width_cm: 1001) is :entrance_blocked
  expect ask(chart, at(3, 0), at(3, 0)) is :entrance_blocked
  expect chart.passages(request_from(at(0, 0)), []).is_empty()
}

test "the limiting cell is on the bar, and not on a shoal that could be avoided" {
  chart = chart_of(["900 500 900 500 900 500 900", "900 900 900 500 900 900 900"])
  expect find(chart, at(0, 0), at(6, 0)).limiting_cell == at(3, 0)
}

test "a shoal that could be avoided isn't named, though the route crosses it just before the bar" {
  chart = chart_of(["900 500 900 900 500 900 900", "900 900 900 900 500 900 900"])
  found = find(chart, at(0, 0), at(6, 0))
  expect found.route.all(point => point.y == 1) and found.limiting_cell == at(4, 0)
}

test "a rock on a shortcut isn't named, when deeper water leads around it to the real limit" {
  chart = chart_of([
    "900 500 900 500",
    "900   .   . 900",
    "900 900 900 900",
  ])
  found = find(chart, at(0, 0), at(3, 0))
  expect found.route.all(point => point.y == 1)
  expect found.limiting_cell == at(3, 0)
}

test "a rock that a wide vessel could avoid isn't named, though it's still over it at the gate" {
  chart = chart_of([
    "900 900 900 900 900 900   . 900 900 900",
    "900 900 900 900 900 900   . 900 900 900",
    "900 900 900 900 900 900   . 900 900 900",
    "900 900 900 500 900 900 900 900 900 900",
    "900 900 900 900 900 900 500 900 900 900",
    "900 900 900 900 900 900 900 900 900 900",
    "900 900 900 900 900 900 900 900 900 900",
  ])
  expect find(chart, at(2, 1), at(8, 4), width_cm: 3000).limiting_cell == at(6, 4)
}

test "berths of one depth each get their own limiting cell, in any order" {
  chart = chart_of(["900 500 900 500 900 500 900 500 900"])
  answers = chart.passages(request_from(at(4, 0)), [at(8, 0), at(7, 0), at(0, 0), at(8, 0)])
  limits =
    answers.filter_map(answer => if answer is :found(found) { found.limiting_cell } else { none })
  expect limits == [at(5, 0), at(5, 0), at(3, 0), at(5, 0)]
}

test "the limiting cell isn't always the one to dredge" {
  chart = chart_of(["1400 1400 1000 1400", "1400 1000 1000 1400"])
  var trip = Trip { chart, entrance: at(0, 1), berth: at(3, 1) }
  expect trip.passage().depth_cm == 1000 and trip.passage().limiting_cell == at(1, 1)

  trip.chart.add(written(2, november_2026, ["", ". 1400"]))
  expect trip.passage().depth_cm == 1000 and trip.passage().limiting_cell == at(2, 1)

  expect trip.chart.withdraw(2)
  trip.chart.add(written(2, november_2026, [". . 1400"]))
  expect trip.passage().depth_cm == 1400
}

// From 16 cells of land on, the bay cuts its row into two stretches.
test "berths on both sides of a bay each get their own depth and limit" {
  land: i32 = each(15, 16, 17)
  chart = chart_of(["1400 1100 {". ".repeat(land)} 1000 1200", "1300 ".repeat(land + 4)])
  berths = [at(land + 2, 0), at(1, 0), at(land + 3, 0), at(land + 3, 1)]
  found = chart.passages(request_from(at(0, 0)), berths).filter_map(answer => {
    if answer is :found(each_found) { each_found } else { none }
  })

  expect found.map(each_found => each_found.depth_cm) == [1000, 1100, 1200, 1300]
  expect found.map(each_found => each_found.limiting_cell)
    == [berths[0], berths[1], berths[2], at(0, 1)]
}

test "of two bars the one nearer to the entrance is named, even under the entrance itself" {
  expect find(chart_of(["900 500 900 500 900"]), at(0, 0), at(4, 0)).limiting_cell == at(1, 0)
  expect find(chart_of(["900 500 900 500 900"]), at(4, 0), at(0, 0)).limiting_cell == at(3, 0)
  expect find(chart_of(["500 900 900 500 900"]), at(0, 0), at(4, 0)).limiting_cell == at(0, 0)
}

test "of equal cells under the vessel, the lowest row is named, and then the lowest column" {
  chart = chart_of(["900 500 500", "500 900 500", "500 500 500"])
  expect find(chart, at(1, 1), at(1, 1), width_cm: 3000).limiting_cell == at(1, 0)
}

test "old surveys count only where they govern a cell in the clearance width" {
  rows = [
    "900 900   . 900 900",
    "900 900 900 900 900",
    "900   . 900   . 900",
    "  .   .   .   .   .",
  ]

  // A survey from the request's own date isn't old.
  var chart = chart_of(rows, date: new_year(2025))
  chart.add(written(2, new_year(2024), [". . 900"]))
  chart.add(written(3, new_year(2019), ["", "", ". 900 . 900"]))
  chart.add(written(4, new_year(2010), ["900 900 900 900 900"; 4]))
  expect find(chart, at(1, 1), at(3, 1)).old_surveys.is_empty()
  expect find(chart, at(1, 1), at(3, 1), width_cm: 3000).old_surveys.map(survey => survey.id)
    == [3, 2]
}

test "old surveys are listed once each, oldest first, and then by id" {
  var chart = chart_of([". . . . . ."])
  chart.add(written(7, new_year(2020), ["900 . . . . 900"]))
  chart.add(written(-3, new_year(2020), [". 900"]))
  chart.add(written(2, Date { year: 2020, month: 1, day: 2 }, [". . 900"]))
  chart.add(written(5, new_year(2020), [". . . 900"]))
  chart.add(written(9, Date { year: 2019, month: 12, day: 31 }, [". . . . 900"]))
  listed = find(chart, at(0, 0), at(5, 0)).old_surveys
  expect listed.map(survey => survey.id) == [9, -3, 5, 7, 2]
}

test "withdrawing a dredging survey brings the old passage back" {
  var chart = chart_of(["900 400 900", "900 500 900"])
  before = find(chart, at(0, 0), at(2, 0))
  chart.add(written(2, november_2026, [". 800 ."]))
  expect find(chart, at(0, 0), at(2, 0)).depth_cm == 800
  expect chart.withdraw(2)
  expect find(chart, at(0, 0), at(2, 0)) == before
}

test "a bad request is refused" {
  chart = chart_of(["900 900"])
  good = request_from(at(0, 0))
  expect chart.passages(request_from(at(0, 0), each(0, -1)), []) fails :invalid_width
  expect chart.passages(request_from(at(-1, 0)), []) fails :entrance_off_chart
  expect chart.passages(good, [at(1, 0), at(2, 0)]) fails :berth_off_chart(1)
  undated = Request { ..good, old_before: Date { year: 0, month: 0, day: 0 } }
  expect chart.passages(undated, []) fails :invalid_date
}

test "any depth gives a passage, from a drying bank to the ends of an int32_t" {
  depth_cm: i32 = each(i32.min_value() + 1, -40, 0, i32.max_value())
  var chart = Chart.new(2, 1, 1000)
  readings = [at(0, 0), at(1, 0)].map(cell => Reading { cell, depth_cm })
  chart.add(Survey { id: Int.min_value(), date: new_year(0), readings })
  found = find(chart, at(0, 0), at(1, 0))
  expect found.depth_cm == depth_cm and found.limiting_cell == at(0, 0)
  expect found.old_surveys.map(survey => survey.id) == [Int.min_value()]
}

test "the widest vessel fits the largest cell, and not the smallest" {
  cell_cm: i32 = each(1, i32.max_value())
  var chart = Chart.new(1, 1, cell_cm)
  chart.add(written(1, new_year(2025), ["900"]))
  expect ask(chart, at(0, 0), at(0, 0), width_cm: 1) is :found(_)
  widest = ask(chart, at(0, 0), at(0, 0), width_cm: i32.max_value())
  if cell_cm == 1 { expect widest is :entrance_blocked } else { expect widest is :found(_) }
}
