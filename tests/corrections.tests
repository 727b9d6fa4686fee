// Corrections to the surveys of small harbors that are written out by hand.

import ../grid { Date, Sounding }
import ../harbor { Chart }
import ../survey { OldSurvey, Reading, Survey }
import ./by_hand {
  Trip, around_an_island, at, chart_of, march_2026, may_2019, november_2026, two_bars, written,
}

// The depths of a chart's first cells, as `written` takes them.
fn first_row(chart: Chart, columns: Int) -> Text {
  words = List.filled_by(columns, column => {
    if chart.sounding(at(i32(column), 0)) is some(shown) { "{shown.depth_cm}" } else { "." }
  })

  words.join(" ")
}

fn over_two_bars() -> Trip {
  Trip { chart: chart_of([two_bars]), entrance: at(0, 0), berth: at(5, 0) }
}

test "cells, passages and plans all use the corrected readings" {
  var trip = over_two_bars()
  trip.chart.correct(1, -30)
  for column, depth_cm in [1370, 1120, 1370, 1130, 1070, 1370] {
    expect trip.chart.sounding(at(i32(column), 0))
      == Sounding { survey_id: 1, date: march_2026, depth_cm: i32(depth_cm) }
  }

  expect trip.passage().depth_cm == 1070 and trip.passage().limiting_cell == at(4, 0)
  expect trip.plan(1200).volume_m3 == 280
  expect trip.plan(1200).shoals.map(shoal => shoal.volume_m3) == [80, 200]
}

test "corrections add up" {
  var trip = over_two_bars()
  steps = [(50, 1150, 50), (-20, 1130, 100), (0, 1130, 100), (-30, 1100, 190)]
  for (amount_cm, depth_cm, volume_m3) in steps {
    trip.chart.correct(1, i32(amount_cm))
    expect trip.passage().depth_cm == depth_cm and trip.plan(1200).volume_m3 == volume_m3
  }

  expect trip.chart == over_two_bars().chart
}

test "a correction can change the route" {
  var trip = around_an_island()
  trip.chart.add(written(2, november_2026, [". . 1020"]))
  expect trip.passage().depth_cm == 1020
  expect trip.passage().route.any(point => (point.x, point.y) == (5, 1))

  trip.chart.correct(2, -30)
  expect first_row(trip.chart, 5) == "1400 1400 990 1400 1400"
  expect trip.passage().depth_cm == 1000 and trip.passage().limiting_cell == at(1, 2)
  expect trip.passage().route.any(point => (point.x, point.y) == (5, 5))
}

test "an old survey stays old, and is corrected even where a newer one covers it" {
  var trip = Trip { chart: Chart.new(3, 1, 1000), entrance: at(0, 0), berth: at(2, 0) }
  trip.chart.add(written(1, may_2019, ["1200 1200 1250"]))
  trip.chart.add(written(2, march_2026, [". 1300 ."]))
  trip.chart.correct(1, -200)
  expect first_row(trip.chart, 3) == "1000 1300 1050"
  expect trip.passage().depth_cm == 1000 and trip.passage().limiting_cell == at(0, 0)
  expect trip.passage().old_surveys == [OldSurvey { date: may_2019, id: 1 }]

  expect trip.chart.withdraw(2)
  expect first_row(trip.chart, 3) == "1000 1000 1050"
}

test "a depth may pass through zero, and a survey with no readings takes any amount" {
  var trip = Trip { chart: chart_of(["20 . 900"]), entrance: at(0, 0), berth: at(2, 0) }
  trip.chart.correct(1, -50)
  expect first_row(trip.chart, 3) == "-30 . 850"
  expect trip.chart.passages(trip.request(), [trip.berth]) == [:unreachable]

  trip.chart.add(written(2, november_2026, []))
  trip.chart.correct(2, each(-2_147_483_648, 2_147_483_647))
  expect first_row(trip.chart, 3) == "-30 . 850"
}

test "of surveys from one day, the one that's shallower once corrected governs" {
  var chart = chart_of(["1000 1000 1000"])
  chart.add(written(2, march_2026, ["1020 1050 1080"]))
  before = chart
  chart.correct(1, 50)
  expect first_row(chart, 3) == "1020 1050 1050"
  expect [0, 1, 2].map(column => chart.sounding(at(i32(column), 0))?.survey_id) == [2, 1, 1]

  chart.correct(1, -50)
  expect chart == before

  // A survey that governs no cell can come to.
  chart.correct(2, -60)
  expect first_row(chart, 3) == "960 990 1000"
}

test "a correction is refused at the first reading that would be too deep" {
  row = "1400 2147483600 2147483640"
  var chart = chart_of([row])
  expect chart.correct(1, 48) fails :invalid_depth(1)
  expect chart.correct(1, 8) fails :invalid_depth(2)
  expect chart == chart_of([row])

  chart.correct(1, 7)
  expect first_row(chart, 3) == "1407 2147483607 2147483647"
  expect chart.correct(1, 1) fails :invalid_depth(2)
}

test "a correction can't make a reading look unsurveyed" {
  var chart = chart_of(["-2147483600"])
  expect chart.correct(1, each(-48, -49, -2_147_483_648)) fails :invalid_depth(0)
  chart.correct(1, -47)
  expect first_row(chart, 1) == "-2147483647"
}

test "the least amount is accepted if every reading is positive" {
  var chart = chart_of(["1 2147483647"])
  chart.correct(1, -2_147_483_648)
  expect first_row(chart, 2) == "-2147483647 -1"
  expect chart.correct(1, -2_147_483_648) fails :invalid_depth(0)
}

test "readings are counted as they were given, with those that govern no cell" {
  var chart = chart_of(["900 900"])
  readings: List<Reading> = [
    Reading { cell: at(1, 0), depth_cm: 500 },
    Reading { cell: at(1, 0), depth_cm: 2_147_483_647 },
    Reading { cell: at(0, 0), depth_cm: 2_147_483_647 },
  ]
  chart.add(Survey { id: 2, date: each(may_2019, november_2026), readings })
  expect chart.correct(2, 1) fails :invalid_depth(1)
}

test "only a survey that's in the chart can be corrected, and its corrections leave with it" {
  var chart = chart_of([two_bars])
  amount_cm: i32 = each(0, 5)
  expect chart.correct(9, amount_cm) fails :no_such_survey
  chart.correct(1, amount_cm)
  expect chart.withdraw(1)
  expect chart.correct(1, amount_cm) fails :no_such_survey

  chart.add(written(1, march_2026, [two_bars]))
  expect chart == chart_of([two_bars])
}
