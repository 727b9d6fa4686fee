// What a correction does to a chart's answers. Nothing calls these functions. They make the calls
// that a port would, so that a claim can compare the results.

part of harbor

spec fn has_reading_of(survey: Survey, cell: Cell) -> Bool {
  any reading in survey.readings { reading.cell == cell }
}

// A correction changes no cell that the survey didn't measure.
pub fn correcting_spares_other_cells(
  take chart: Chart,
  survey_id: Int,
  amount_cm: i32,
  cell: Cell,
) -> ProofOnly<Bool> {
  claim if succeeds { result }

  spec is_measured = any survey in chart.surveys {
    survey.id == survey_id and has_reading_of(survey, cell)
  }

  before = chart.sounding(cell)
  chart.correct(survey_id, amount_cm)
  after = chart.sounding(cell)
  proof_only(is_measured or after == before)
}

// A cell that the survey governs becomes that much deeper, and is still the survey's. The exception
// is a cell that's made deeper, if another survey measured it on the same day.
pub fn correcting_shifts_governed_cells(
  take chart: Chart,
  amount_cm: i32,
  cell: Cell,
) -> ProofOnly<Bool> {
  claim if succeeds { result }

  before = chart.sounding(cell) else return proof_only(true)
  spec has_rival = any survey in chart.surveys {
    survey.id != before.survey_id and survey.date == before.date and has_reading_of(survey, cell)
  }

  chart.correct(before.survey_id, amount_cm)
  after = chart.sounding(cell) else return proof_only(false)
  proof_only(
    after.date == before.date
      and if has_rival and amount_cm > 0 {
        before.depth_cm <= after.depth_cm <= before.depth_cm + amount_cm
      } else {
        after.survey_id == before.survey_id and after.depth_cm == before.depth_cm + amount_cm
      }
  )
}

// Once a correction is accepted its opposite is too, and restores the whole chart, from which every
// answer comes.
pub fn the_opposite_undoes_a_correction(
  take chart: Chart,
  survey_id: Int,
  amount_cm: i32,
  opposite_cm: i32,
) -> Bool {
  proved require opposite_cm == -amount_cm

  claim if succeeds { result }

  before = chart
  chart.correct(survey_id, amount_cm)
  chart.correct(survey_id, opposite_cm) catch _ { return false }
  proof history_leaves_no_trace(chart, before)
  chart == before
}
