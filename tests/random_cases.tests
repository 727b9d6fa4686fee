// Helpers for the tests that compare random harbors with the plain model. They make a chart by
// random adds, corrections and withdrawals, and a request to put to it.

import random
import ../grid { Cell, Date }
import ../harbor { Chart, Request }
import ../survey { OldSurvey, Reading, Survey }
import ./plain { Point, Waters, center }

data Harbor { columns: Int, rows: Int, cell_cm: Int }

// A harbor is squarish, or a long channel either way.
fn random_harbor(edit rng: random.Rng) -> Harbor {
  (columns, rows) = [(28, 28), (130, 6), (6, 130)][rng.below(3)]
  Harbor {
    columns: columns - rng.below(columns / 2),
    rows: rows - rng.below(rows / 2),
    cell_cm: [1, 7, 100, 333, 2500, 100_000_000][rng.below(6)],
  }
}

fn Harbor.random_cell(self, edit rng: random.Rng) -> Cell {
  Cell { column: i32(rng.below(@columns)), row: i32(rng.below(@rows)) }
}

// There are only eight, so they often tie.
fn random_date(edit rng: random.Rng) -> Date {
  Date { year: u16(2020 + rng.below(2)), month: u8(1 + rng.below(2)), day: u8(1 + rng.below(2)) }
}

// A survey covers the harbor or a patch of it. It misses some cells, and reads others twice.
fn Harbor.random_survey(self, edit rng: random.Rng, id: Int) -> Survey {
  is_whole = rng.below(3) == 0
  (a, b) = (@random_cell(edit rng), @random_cell(edit rng))
  hole_rarity = [3, 30, 1000][rng.below(3)]
  shoal_rarity = [2, 10, 100][rng.below(3)]
  bed = 100 * rng.below(4)
  var readings = List<Reading>()
  for row in 0..@rows {
    for column in 0..@columns {
      is_in_patch =
        (column - a.column) * (column - b.column) <= 0 and (row - a.row) * (row - b.row) <= 0
      if not (is_whole or is_in_patch) or rng.below(hole_rarity) == 0 { continue }
      for _ in 0..1 + rng.below(2) {
        depth = if rng.below(shoal_rarity) == 0 { bed - 100 * rng.below(3) } else { bed }
        readings.push(Reading {
          cell: Cell { column: i32(column), row: i32(row) },
          depth_cm: i32(depth),
        })
      }
    }
  }

  rng.shuffle(edit readings)
  Survey { id, date: random_date(edit rng), readings }
}

// Returns the chart, and the surveys that it should have.
fn Harbor.random_history(self, edit rng: random.Rng) -> (Chart, List<Survey>) {
  var chart = Chart.new(i32(@columns), i32(@rows), i32(@cell_cm)), kept = List<Survey>()
  for _ in 0..12 {
    id = rng.below(8) - 2
    if kept.any(held => held.id == id) {
      expect chart.withdraw(id)
      kept.retain(held => held.id != id)
    } else {
      survey = @random_survey(edit rng, id)
      chart.add(survey)
      kept.push(survey)
    }

    // Whole meters keep ties between surveys common.
    if not kept.is_empty() and rng.below(3) == 0 {
      edit survey = kept[rng.below(kept.size)]
      amount_cm = 100 * (rng.below(5) - 2)
      chart.correct(survey.id, i32(amount_cm))
      survey = plain.corrected(survey, amount_cm)
    }
  }

  (chart, kept)
}

// Usually picks a cell where the vessel fits, or few requests would get as far as a search.
fn Harbor.random_end(self, edit rng: random.Rng, depths: Map<Point, Int>) -> Cell {
  for _ in 0..6 {
    cell = @random_cell(edit rng)
    if depths.has(center(cell)) { return cell }
  }

  @random_cell(edit rng)
}

// What the model knows of a request.
pub data Model { waters: Waters, depths: Map<Point, Int>, start: Point, old_before: Date }

pub fn Model.expect_old_surveys(self, route: [Point], listed: [OldSurvey]) {
  under = route.flat_map(point => @waters.under(point)).map(cell => @waters.shown[cell])
  expected = under
    .filter(shown => day_number(shown.date) < day_number(@old_before))
    .map(shown => (day_number(shown.date), shown.survey_id))
  expect listed.map(survey => (day_number(survey.date), survey.id))
    == Set.of(expected).keys().sorted()
}

fn day_number(date: Date) -> Int { 10_000 * Int(date.year) + 100 * Int(date.month) + date.day }

pub data Case { chart: Chart, request: Request, berths: List<Cell>, model: Model }

// Makes a chart, whose cells it compares with the model's, and a request to put to it.
pub fn random_case(edit rng: random.Rng) -> Case {
  harbor = random_harbor(edit rng)
  (chart, kept) = harbor.random_history(edit rng)
  shown = plain.soundings(kept)
  for row in -1..=harbor.rows {
    for column in -1..=harbor.columns {
      cell = Cell { column: i32(column), row: i32(row) }
      expect chart.sounding(cell) == shown.get(cell)
    }
  }

  // Widths at which the rim just touches a cell are common, and so are those a centimeter wider.
  span = harbor.cell_cm * (1 + rng.below(min(harbor.columns, harbor.rows) / 3 + 1))
  width_cm = [span, span + 1, 1 + rng.below(span)][rng.below(3)]
  waters = Waters { shown, cell_cm: harbor.cell_cm, width_cm }
  depths = waters.depths()
  entrance = harbor.random_end(edit rng, depths)
  var berths = List<Cell>()
  for _ in 0..3 { berths.push(harbor.random_end(edit rng, depths)) }

  old_before = random_date(edit rng)
  request = Request { entrance, width_cm: i32(width_cm), old_before }
  model = Model { waters, depths, start: center(entrance), old_before }
  Case { chart, request, berths, model }
}
