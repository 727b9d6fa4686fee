// Dated sets of depth measurements, and how they are laid on the grid.

import ./grid { Cell, Date, Grid, Sounding, impassable }

// One measurement, in centimeters below the chart's datum. A bank that dries is negative.
pub data Reading { cell: Cell, depth_cm: i32 }

// The caller chooses the id. The readings may be in any order, with any number for one cell.
pub data Survey { id: Int, date: Date, readings: List<Reading> }

// A survey from before the request's `old_before`.
pub data OldSurvey { date: Date, id: Int }
pub OldSurvey is Ordered

pub fn Survey.sounding(self, reading: Reading) -> Sounding {
  Sounding { survey_id: @id, date: @date, depth_cm: reading.depth_cm }
}

// Returns the index of the first reading that would have no real depth with this much added.
pub fn Survey.find_uncorrectable(self, amount_cm: i32) -> Size? {
  @readings.find_where(reading => not reading.can_take(amount_cm))
}

fn Reading.can_take(self, amount_cm: i32) -> Bool {
  impassable < Int(@depth_cm) + amount_cm <= i32.max_value()
}

// Adds the amount to each reading.
pub fn Survey.correct(edit self, amount_cm: i32) {
  proved require @find_uncorrectable(amount_cm) is none

  for edit reading in @readings { reading.depth_cm += amount_cm }
}

// The sounding is one of this survey's readings of the cell.
pub spec fn Survey.measured(self, cell: Cell, sounding: Sounding) -> Bool {
  sounding.survey_id == @id and sounding.date == @date and any reading in @readings {
    reading.cell == cell and reading.depth_cm == sounding.depth_cm
  }
}

// The grid shows this reading, or else a newer one, or else one from the same day that's shallower,
// or as shallow with a lower id.
pub spec fn Survey.is_heeded_at(self, reading: Reading, depths: Grid) -> Bool {
  shown = depths.at(reading.cell) else return false
  (@date, shown.depth_cm, shown.survey_id) <= (shown.date, reading.depth_cm, @id)
}

pub spec fn Survey.is_heeded(self, depths: Grid) -> Bool {
  every reading in @readings { @is_heeded_at(reading, depths) }
}

// Each reading is on the grid, and can't be mistaken for unsurveyed water.
pub spec fn Survey.fits(self, depths: Grid) -> Bool {
  every reading in @readings { depths.has(reading.cell) and reading.depth_cm > impassable }
}

// Offers each reading to its cell. Doing that a second time changes nothing.
pub fn Survey.lay_on(self, edit depths: Grid) {
  proved require @fits(depths)

  claim never panics
  claim depths.supersedes(old depths) and @explains(old depths, depths) and @is_heeded(depths)

  for reading in @readings { depths.offer(reading.cell, @sounding(reading)) }
}

pub fn lay_all(surveys: [Survey], edit depths: Grid) {
  proved require every survey in surveys { survey.fits(depths) }
  proved require account_for(surveys, depths)

  claim never panics
  claim depths.columns == old depths.columns and depths.rows == old depths.rows
  claim account_for(surveys, depths) and every survey in surveys { survey.is_heeded(depths) }

  for survey in surveys { survey.lay_on(edit depths) }
}

// Each sounding on the grid is a reading from one of these surveys.
pub spec fn account_for(surveys: [Survey], depths: Grid) -> Bool {
  every cell: Cell {
    if depths.at(cell) is some(shown) {
      any survey in surveys { survey.measured(cell, shown) }
    }
  }
}

// Each cell that changed now shows a reading from this survey.
pub spec fn Survey.explains(self, before: Grid, after: Grid) -> Bool {
  every cell: Cell {
    after.at(cell) == before.at(cell) or (after.at(cell) is some(shown) and @measured(cell, shown))
  }
}
