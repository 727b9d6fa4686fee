import ./survey { Reading }

const here = Cell { column: 1, row: 0 }
const there = Cell { column: 2, row: 1 }

fn in_year(year: u16) -> Date { Date { year, month: 6, day: 15 } }

fn survey_of(id: Int, date: Date, depths: [(Cell, i32)]) -> Survey {
  Survey { id, date, readings: depths.map(((cell, depth_cm)) => Reading { cell, depth_cm }) }
}

fn chart_with(all: [Survey]) -> Chart {
  var chart = Chart.new(3, 2, 100)
  for survey in all { chart.add(survey) }
  chart
}

test "a chart needs cells, and they need a size" {
  expect Chart.new(each(0, -1), 2, 100) fails :no_cells
  expect Chart.new(2, 0, 100) fails :no_cells
  expect Chart.new(2, 2, 0) fails :invalid_cell_size
}

test "a cell has no depth until it's surveyed" {
  chart = chart_with([survey_of(1, in_year(2026), [(here, 900)])])
  expect chart.sounding(there) is none
  expect chart.sounding(Cell { column: each(-1, 3), row: 0 }) is none
}

test "each cell of a large chart shows its own reading" {
  (columns, rows) = each((300, 40), (40, 300))
  readings = List.filled_by(columns * rows, i => {
    Reading { cell: Cell { column: i32(i % columns), row: i32(i / columns) }, depth_cm: i32(i) }
  })

  var chart = Chart.new(i32(columns), i32(rows), 100)
  chart.add(Survey { id: 1, date: in_year(2026), readings })
  for reading in readings {
    expect chart.sounding(reading.cell)?.depth_cm == reading.depth_cm
  }
}

test "the newest survey's shallowest reading governs, whichever survey comes first" {
  silted = survey_of(1, in_year(2020), [(here, 500), (there, -40)])
  dredged = survey_of(2, in_year(2026), [(here, 1210), (here, 1180), (here, 1250)])
  chart = chart_with(if each(true, false) { [silted, dredged] } else { [dredged, silted] })
  expect chart.sounding(here) == Sounding { survey_id: 2, date: in_year(2026), depth_cm: 1180 }
  expect chart.sounding(there) == Sounding { survey_id: 1, date: in_year(2020), depth_cm: -40 }
}

test "dates are compared by year, month and day" {
  later = each(
    Date { year: 2026, month: 6, day: 16 },
    Date { year: 2026, month: 7, day: 1 },
    Date { year: 9999, month: 1, day: 1 },
  )
  chart =
    chart_with([survey_of(2, later, [(here, 900)]), survey_of(1, in_year(2026), [(here, 500)])])
  expect chart.sounding(here)?.survey_id == 2
}

test "a survey's date has to be on the calendar" {
  year: u16 = each(0, 1900, 2000, 2024, 2026, 9999)
  february = if year is 0 | 2000 | 2024 { 29 } else { 28 }
  for month, days in [0, 31, february, 31, 30, 31, 30, 31, 31, 30, 31, 30, 31, 0] {
    for day in 0..=32 {
      var chart = chart_with([])
      survey = survey_of(1, Date { year, month: u8(month), day: u8(day) }, [])
      if 1 <= day <= days {
        chart.add(survey)
      } else {
        expect chart.add(survey) fails :invalid_date
      }
    }
  }
}

test "a year has at most four digits" {
  var chart = chart_with([])
  expect chart.add(survey_of(1, in_year(each(10_000, 65_535)), [])) fails :invalid_date
}

test "of surveys from one day the shallower governs, and then the lower id" {
  first = survey_of(1, in_year(2026), [(here, 900), (there, 700)])
  second = survey_of(2, in_year(2026), [(here, 800), (there, 700)])
  chart = chart_with(if each(true, false) { [first, second] } else { [second, first] })
  expect chart.sounding(here)?.survey_id == 2
  expect chart.sounding(there)?.survey_id == 1
}

test "a refused survey leaves nothing behind" {
  var chart = chart_with([survey_of(1, in_year(2026), [])])
  outside = Cell { column: 0, row: each(-1, 2) }
  expect chart.add(survey_of(1, in_year(2027), [(here, 900)])) fails :duplicate_id
  expect chart.add(survey_of(2, Date { year: 2026, month: 2, day: 29 }, [
    (here, 900),
  ])) fails :invalid_date
  expect chart.add(survey_of(2, in_year(2026), [(here, 900), (outside, 900)])) fails :off_chart(1)
  expect chart.add(survey_of(2, in_year(2026), [(here, i32.min_value())])) fails :invalid_depth(0)
  expect chart.sounding(here) is none
  chart.add(survey_of(2, Date { year: 2024, month: 2, day: 29 }, [(here, 900)]))
}

test "withdrawing a survey uncovers what was under it, and frees its id" {
  under = survey_of(1, in_year(2020), [(here, 500)])
  over = survey_of(2, in_year(2026), [(here, 1200), (there, 1200)])
  var chart = chart_with([under, over])
  expect chart.withdraw(2)
  expect chart.sounding(here)?.depth_cm == 500
  expect chart.sounding(there) is none
  expect not chart.withdraw(2)
  expect chart == chart_with([under])
  chart.add(over)
  expect chart.sounding(here)?.depth_cm == 1200
}

// With so few values, generated surveys often overlap and tie.
type Few = u8 where it < 3
type Change = add(Few, Few, List<(Few, Few)>) | correct(Few, Few) | withdraw(Few)

test "after any changes, a chart is the one that its remaining surveys would make" (
  changes: List<Change>,
) {
  var chart = chart_with([]), kept = List<Survey>()
  for change in changes {
    match change {
      :add(id, year, depths) => {
        readings = depths.map(((column, depth)) => (Cell { column, row: 0 }, i32(depth)))
        survey = survey_of(id, in_year(year), readings)
        if kept.any(held => held.id == id) {
          expect chart.add(survey) fails :duplicate_id
        } else {
          chart.add(survey)
          kept.push(survey)
        }
      }
      :correct(id, choice) => {
        amount_cm = i32(choice) - 1
        if edit kept.first_where(held => held.id == id) is some(survey) {
          chart.correct(id, amount_cm)
          for edit reading in survey.readings { reading.depth_cm += amount_cm }
        } else {
          expect chart.correct(id, amount_cm) fails :no_such_survey
        }
      }
      :withdraw(id) => {
        expect chart.withdraw(id) == kept.any(held => held.id == id)
        kept.retain(held => held.id != id)
      }
    }

    expect chart == chart_with(kept)
    for column in 0..3 {
      cell = Cell { column: i32(column), row: 0 }
      expect chart.sounding(cell)?.depth_cm == depth_by_the_spec(kept, cell)
    }
  }
}

fn depth_by_the_spec(all: [Survey], cell: Cell) -> i32? {
  covering = all.filter(survey => survey.readings.any(reading => reading.cell == cell))
  newest = try covering.map(survey => survey.date.year).max()
  readings =
    covering.filter(survey => survey.date.year == newest).flat_map(survey => survey.readings)
  readings.filter(reading => reading.cell == cell).map(reading => reading.depth_cm).min()
}
