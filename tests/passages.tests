// Passages through small harbors that are drawn by hand.

import ../grid { Cell, Date }
import ../harbor { Chart, Request }
import ../passage { Answer, Passage }
import ../survey { Reading, Survey }

fn new_year(year: u16) -> Date { Date { year, month: 1, day: 1 } }

fn at(column: i32, row: i32) -> Cell { Cell { column, row } }

// A digit is a depth in meters, and anything else wasn't measured.
fn drawn(id: Int, year: u16, picture: [Str]) -> Survey {
  var readings = List<Reading>()
  for row, line in picture {
    for column, mark in line.bytes {
      meters = mark.to_digit(10) else continue
      readings.push(Reading { cell: at(i32(column), i32(row)), depth_cm: 100 * i32(meters) })
    }
  }

  Survey { id, date: new_year(year), readings }
}

// The cells are 1 m on a side.
fn chart_of(picture: [Str]) -> Chart {
  var chart = Chart.new(i32(picture[0].size), i32(picture.size), 100)
  chart.add(drawn(1, 2025, picture))
  chart
}

fn request_from(entrance: Cell, width_cm: i32) -> Request {
  Request { entrance, width_cm, old_before: new_year(2025) }
}

fn ask(chart: Chart, entrance: Cell, berth: Cell, width_cm: i32) -> Answer {
  chart.passages(request_from(entrance, width_cm), [berth])[0]
}

fn find(chart: Chart, entrance: Cell, berth: Cell, width_cm: i32) -> Passage {
  :found(found) = ask(chart, entrance, berth, width_cm) else panic("there's no passage")
  found
}

test "a narrow vessel takes the deep cut, and a wide one has to cross the bar" {
  chart = chart_of([
    "9997999",
    "9996999",
    "9997999",
    "999.999",
    "9998999",
  ])
  narrow = find(chart, at(1, 1), at(5, 1), 100)
  expect narrow.depth_cm == 800 and narrow.limiting_cell == at(3, 4)
  wide = find(chart, at(1, 1), at(5, 1), 101)
  expect wide.depth_cm == 600 and wide.limiting_cell == at(3, 1)
}

test "a vessel fits a channel of exactly its width" {
  chart = chart_of([
    "9999..9999",
    "9999999999",
    "9999999999",
    "9999..9999",
  ])
  expect find(chart, at(1, 1), at(8, 2), 200).depth_cm == 900
  expect ask(chart, at(1, 1), at(8, 2), 201) is :unreachable
}

test "no vessel slips between cells that meet at a corner" {
  expect ask(chart_of(["9.", ".9"]), at(0, 0), at(1, 1), 1) is :unreachable
  expect find(chart_of(["92", "39"]), at(0, 0), at(1, 1), 1).depth_cm == 300
}

test "each berth gets its own answer" {
  chart = chart_of(["975.9"])
  berths = [at(2, 0), at(3, 0), at(4, 0), at(0, 0)]
  answers = chart.passages(request_from(at(0, 0), 100), berths)
  expect answers is [:found(far), :berth_blocked, :unreachable, :found(near)]
    and far.depth_cm == 500
    and near.depth_cm == 900
    and near.route.size == 1
  expect ask(chart, at(0, 0), at(1, 0), 101) is :entrance_blocked
  expect ask(chart, at(3, 0), at(3, 0), 100) is :entrance_blocked
  expect chart.passages(request_from(at(0, 0), 100), []).is_empty()
}

test "the limiting cell is on the bar, and not on a shoal that could be avoided" {
  chart = chart_of(["9595959", "9995999"])
  expect find(chart, at(0, 0), at(6, 0), 100).limiting_cell == at(3, 0)
}

test "a shoal that could be avoided isn't named, though the route crosses it just before the bar" {
  chart = chart_of(["9599599", "9999599"])
  found = find(chart, at(0, 0), at(6, 0), 100)
  expect found.route.all(point => point.y == 1) and found.limiting_cell == at(4, 0)
}

test "a rock on a shortcut isn't named, when deeper water leads around it to the real limit" {
  chart = chart_of([
    "9595",
    "9..9",
    "9999",
  ])
  found = find(chart, at(0, 0), at(3, 0), 100)
  expect found.route.all(point => point.y == 1)
  expect found.limiting_cell == at(3, 0)
}

test "a rock that a wide vessel could avoid isn't named, though it's still over it at the gate" {
  chart = chart_of([
    "999999.999",
    "999999.999",
    "999999.999",
    "9995999999",
    "9999995999",
    "9999999999",
    "9999999999",
  ])
  expect find(chart, at(2, 1), at(8, 4), 300).limiting_cell == at(6, 4)
}

test "berths of one depth each get their own limiting cell, in any order" {
  chart = chart_of(["959595959"])
  answers = chart.passages(request_from(at(4, 0), 100), [at(8, 0), at(7, 0), at(0, 0), at(8, 0)])
  limits =
    answers.filter_map(answer => if answer is :found(found) { found.limiting_cell } else { none })
  expect limits == [at(5, 0), at(5, 0), at(3, 0), at(5, 0)]
}

test "of two bars the one nearer to the entrance is named, even under the entrance itself" {
  expect find(chart_of(["95959"]), at(0, 0), at(4, 0), 100).limiting_cell == at(1, 0)
  expect find(chart_of(["95959"]), at(4, 0), at(0, 0), 100).limiting_cell == at(3, 0)
  expect find(chart_of(["59959"]), at(0, 0), at(4, 0), 100).limiting_cell == at(0, 0)
}

test "of equal cells under the vessel, the lowest row is named, and then the lowest column" {
  chart = chart_of(["955", "595", "555"])
  expect find(chart, at(1, 1), at(1, 1), 300).limiting_cell == at(1, 0)
}

test "old surveys count only where they govern a cell in the clearance width" {
  var chart = chart_of(["99.99", "99999", "9.9.9", "....."])
  chart.add(drawn(2, 2024, ["..9"]))
  chart.add(drawn(3, 2019, ["", "", ".9.9"]))
  chart.add(drawn(4, 2010, ["99999", "99999", "99999", "99999"]))
  expect find(chart, at(1, 1), at(3, 1), 100).old_surveys.is_empty()
  expect find(chart, at(1, 1), at(3, 1), 300).old_surveys.map(survey => survey.id) == [3, 2]
}

test "old surveys are listed once each, oldest first, and then by id" {
  var chart = chart_of(["......"])
  chart.add(drawn(7, 2020, ["9....9"]))
  chart.add(drawn(-3, 2020, [".9"]))
  chart.add(Survey { ..drawn(2, 2020, ["..9"]), date: Date { year: 2020, month: 1, day: 2 } })
  chart.add(drawn(5, 2020, ["...9"]))
  chart.add(Survey { ..drawn(9, 2019, ["....9"]), date: Date { year: 2019, month: 12, day: 31 } })
  listed = find(chart, at(0, 0), at(5, 0), 100).old_surveys
  expect listed.map(survey => survey.id) == [9, -3, 5, 7, 2]
}

test "withdrawing a dredging survey brings the old passage back" {
  var chart = chart_of(["949", "959"])
  before = find(chart, at(0, 0), at(2, 0), 100)
  chart.add(drawn(2, 2026, [".8."]))
  expect find(chart, at(0, 0), at(2, 0), 100).depth_cm == 800
  expect chart.withdraw(2)
  expect find(chart, at(0, 0), at(2, 0), 100) == before
}

test "a bad request is refused" {
  chart = chart_of(["99"])
  good = request_from(at(0, 0), 100)
  expect chart.passages(request_from(at(0, 0), each(0, -1)), []) fails :invalid_width
  expect chart.passages(request_from(at(-1, 0), 100), []) fails :entrance_off_chart
  expect chart.passages(good, [at(1, 0), at(2, 0)]) fails :berth_off_chart(1)
  undated = Request { ..good, old_before: Date { year: 0, month: 0, day: 0 } }
  expect chart.passages(undated, []) fails :invalid_date
}

test "any depth gives a passage, from a drying bank to the ends of an int32_t" {
  depth_cm: i32 = each(i32.min_value() + 1, -40, 0, i32.max_value())
  var chart = Chart.new(2, 1, 100)
  readings = [at(0, 0), at(1, 0)].map(cell => Reading { cell, depth_cm })
  chart.add(Survey { id: Int.min_value(), date: new_year(0), readings })
  found = find(chart, at(0, 0), at(1, 0), 100)
  expect found.depth_cm == depth_cm and found.limiting_cell == at(0, 0)
  expect found.old_surveys.map(survey => survey.id) == [Int.min_value()]
}

test "the widest vessel fits the largest cell, and not the smallest" {
  cell_cm: i32 = each(1, i32.max_value())
  var chart = Chart.new(1, 1, cell_cm)
  chart.add(drawn(1, 2025, ["9"]))
  expect ask(chart, at(0, 0), at(0, 0), 1) is :found(_)
  widest = ask(chart, at(0, 0), at(0, 0), i32.max_value())
  if cell_cm == 1 { expect widest is :entrance_blocked } else { expect widest is :found(_) }
}
