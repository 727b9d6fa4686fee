// A grid of harbor depths, assembled from overlapping surveys.

import ./grid { Grid, Positive }
import ./survey as surveys

pub type Cell = grid.Cell
pub type Date = grid.Date
pub type Sounding = grid.Sounding
pub type Reading = surveys.Reading
pub type Survey = surveys.Survey

// Why a chart wasn't made.
pub type ChartError = no_cells | invalid_cell_size

// Why a survey wasn't added.
pub type SurveyError =
  | duplicate_id
  | invalid_date
  // The reading at this index is outside the grid.
  | off_chart(Size)

// The surveys that are in force, and the depths that they give.
pub type Chart { cell_cm: Positive, surveys: List<Survey>, depths: Grid }
  // No reading is newer than what its cell shows, or as new and shallower.
  claim every survey in @surveys { survey.is_heeded(@depths) }
  // No depth is made up, or left over from a survey that's gone.
  claim every cell: Cell {
    if @depths.at(cell) is some(shown) {
      any survey in @surveys { survey.measured(cell, shown) }
    }
  }

// Makes an unsurveyed chart of square cells, each `cell_cm` on a side.
export fn Chart.new(columns: i32, rows: i32, cell_cm: i32) -> Chart fails ChartError {
  claim succeeds == (columns > 0 and rows > 0 and cell_cm > 0)
  claim if succeeds { result.surveys.is_empty() and result.cell_cm == cell_cm }
  claim if succeeds {
    result.depths.columns == columns and result.depths.rows == rows
  }

  if columns < 1 or rows < 1 { fail :no_cells }
  if cell_cm < 1 { fail :invalid_cell_size }
  Chart { cell_cm, surveys: [], depths: Grid(columns, rows) }
}

// Adds a copy of the survey. One that's refused changes nothing.
export fn Chart.add(edit self, survey: Survey) fails SurveyError {
  claim fails == ((old self).refusal(survey) is not none)
  claim if succeeds { @surveys == old @surveys + [survey] } else { identical(self, old self) }

  if @refusal(survey) is some(reason) { fail reason }
  survey.lay_on(edit @depths)
  prove every held in @surveys { held.is_heeded(@depths) } by {
    surveys.stays_heeded(held, old @depths, @depths)
  }

  @surveys.push(survey)
}

fn Chart.refusal(self, survey: Survey) -> SurveyError? {
  if @surveys.any(held => held.id == survey.id) { return :duplicate_id }
  if not survey.date.is_valid() { return :invalid_date }
  if survey.readings.find_where(reading => not @depths.has(reading.cell)) is some(index) {
    return :off_chart(index)
  }

  none
}

// Returns a cell's depth and the survey that governs it, or none if the cell is unsurveyed or off
// the chart.
export fn Chart.sounding(self, cell: Cell) -> Sounding? { @depths.at(cell) }
