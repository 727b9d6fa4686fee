// A grid of harbor depths, assembled from overlapping surveys, that finds the deepest passage to
// each berth and the shoal that limits it, and plans the dredging for a required depth.

part correction_laws, plan_laws, proofs/plan_laws

import ./cheapest
import ./dredging { DredgingAnswer, DredgingPlan }
import ./footprint { Footprint }
import ./grid { Cell, Date, Grid, Positive, Sounding }
import ./lattice { Path, Waypoint, center_of, is_route }
import ./passage { Answer }
import ./patches
import ./plan_promises
import ./promises
import ./shortest
import ./survey as surveys { Survey }
import ./work { Job }

// Why a chart wasn't made.
pub type ChartError = no_cells | invalid_cell_size

// Why a survey wasn't added.
pub type SurveyError =
  | duplicate_id
  | invalid_date
  // The reading at this index is outside the grid.
  | off_chart(Size)
  // The reading at this index has the depth INT32_MIN, which is reserved for unsurveyed water.
  | invalid_depth(Size)

// Why a survey wasn't corrected.
pub type CorrectionError =
  | no_such_survey
  // The reading at this index would be outside -INT32_MAX to INT32_MAX.
  | invalid_depth(Size)

pub data Request {
  // The cell in whose center the vessel starts.
  entrance: Cell,
  // The width of water that the vessel needs, including its margin on both sides.
  width_cm: i32,
  // A survey from before this day is old.
  old_before: Date,
}

// Why a request wasn't answered.
pub type RequestError =
  | invalid_width
  | invalid_date
  | entrance_off_chart
  // The berth at this index is outside the grid.
  | berth_off_chart(Size)

// Why a request for dredging plans wasn't answered.
pub type DredgingError =
  // A request for passages would be refused too, for this reason.
  | invalid_request(RequestError)
  // The required depth is INT32_MIN, which no reading may have.
  | invalid_depth
  // The protected cell at this index is outside the grid.
  | protected_off_chart(Size)

// The surveys that are in force, and the depths that they give.
pub type Chart { cell_cm: Positive, surveys: List<Survey>, depths: Grid }
  // No reading is newer than what its cell shows, or as new and shallower.
  claim every survey in @surveys { survey.is_heeded(@depths) }
  // No depth is made up, or left over from a survey that's gone.
  claim surveys.account_for(@surveys, @depths)
  // A withdrawal can lay any reading on the grid again.
  claim every survey in @surveys { survey.fits(@depths) }
  // An id names one survey.
  claim @surveys.all_distinct(survey => survey.id)

// Makes an unsurveyed chart of square cells, each `cell_cm` on a side.
export fn Chart.new(columns: i32, rows: i32, cell_cm: i32) -> Chart fails ChartError {
  claim never panics
  claim terminates
  claim succeeds == (columns > 0 and rows > 0 and cell_cm > 0)
  claim if succeeds { result.surveys.is_empty() and result.cell_cm == cell_cm }
  claim if succeeds {
    result.depths.columns == columns and result.depths.rows == rows
  }

  claim if fails :no_cells { columns < 1 or rows < 1 }
  claim if fails :invalid_cell_size { cell_cm < 1 }

  if columns < 1 or rows < 1 { fail :no_cells }
  if cell_cm < 1 { fail :invalid_cell_size }
  Chart { cell_cm, surveys: [], depths: Grid(columns, rows) }
}

// Adds a copy of the survey. One that's refused changes nothing.
export fn Chart.add(edit self, survey: Survey) fails SurveyError {
  spec is_new = every held in old @surveys { held.id != survey.id }
  spec has_good_readings = every reading in survey.readings {
    (old @depths).has(reading.cell) and reading.depth_cm > grid.impassable
  }

  claim never panics
  claim terminates
  claim succeeds == (is_new and survey.date.is_valid() and has_good_readings)
  claim if succeeds { @surveys == old @surveys + [survey] } else { identical(self, old self) }
  claim @has_shape_of(old self)

  // A refusal gives a true reason, and points to the first reading that has that fault.
  claim if fails :duplicate_id { not is_new }
  claim if fails :invalid_date { not survey.date.is_valid() }
  claim if fails :off_chart(index) {
    survey.readings.find_where(reading => not (old @depths).has(reading.cell)) == index
  }

  claim if fails :invalid_depth(index) {
    survey.readings.find_where(reading => reading.depth_cm == i32.min_value()) == index
  }

  if @refusal(survey) is some(reason) { fail reason }
  survey.lay_on(edit @depths)

  @surveys.push(survey)
}

fn Chart.refusal(self, survey: Survey) -> SurveyError? {
  if @surveys.any(held => held.id == survey.id) { return :duplicate_id }
  if not survey.date.is_valid() { return :invalid_date }
  if survey.readings.find_where(reading => not @depths.has(reading.cell)) is some(index) {
    return :off_chart(index)
  }

  if survey.readings.find_where(reading => reading.depth_cm == grid.impassable) is some(index) {
    return :invalid_depth(index)
  }

  none
}

// Takes a survey out, and gives its cells back to the surveys under it. Returns false if the chart
// has no survey with this id.
export fn Chart.withdraw(edit self, survey_id: Int) -> Bool {
  claim never panics
  claim terminates
  claim result == (old @surveys).any(survey => survey.id == survey_id)
  claim @surveys == (old @surveys).filter(survey => survey.id != survey_id)
  claim @has_shape_of(old self)

  count = @surveys.size
  @surveys.retain(survey => survey.id != survey_id)
  if @surveys.size == count { return false }

  @depths.erase(survey_id)
  surveys.lay_all(@surveys, edit @depths)
  true
}

// Adds `amount_cm` to each of a survey's readings, as when it was reduced with the wrong tide. The
// survey keeps its id and its date. A correction that's refused changes nothing.
export fn Chart.correct(edit self, survey_id: Int, amount_cm: i32) fails CorrectionError {
  claim never panics
  claim terminates
  claim never allocates
  claim succeeds == any survey in old @surveys {
    survey.id == survey_id
      and every reading in survey.readings { promises.is_real_depth(reading.depth_cm + amount_cm) }
  }

  claim @has_shape_of(old self)
  claim if fails { identical(self, old self) }
  claim if succeeds {
    @surveys.size == old @surveys.size and every i, before in old @surveys {
      promises.is_corrected(@surveys[i], before, if before.id == survey_id { amount_cm } else { 0 })
    }
  }

  claim if fails :no_such_survey {
    every survey in @surveys { survey.id != survey_id }
  }

  claim if fails :invalid_depth(index) {
    any survey in @surveys {
      survey.id == survey_id
        and survey.readings.find_where(reading => {
          not promises.is_real_depth(reading.depth_cm + amount_cm)
        }) == index
    }
  }

  at = @surveys.find_where(survey => survey.id == survey_id) else fail :no_such_survey
  if @surveys[at].find_uncorrectable(amount_cm) is some(index) { fail :invalid_depth(index) }
  @surveys[at].correct(amount_cm)

  // Every survey is laid again, since another from the same day may now be the shallower.
  @depths.erase(survey_id)
  surveys.lay_all(@surveys, edit @depths)
}

// Returns a cell's depth and the survey that governs it, or none if the cell is unsurveyed or off
// the chart.
export fn Chart.sounding(self, cell: Cell) -> Sounding? {
  claim never panics
  claim terminates
  claim promises.is_right_sounding(result, @surveys, cell)

  // Routes are planned on the same depths.
  claim result == @depths.sounding(cell.column, cell.row)

  @depths.at(cell)
}

// Returns an answer for each berth, in order. One call for all of them is faster than one for each.
export fn Chart.passages(self, request: Request, berths: [Cell]) -> List<Answer>
    fails RequestError {
  claim never panics except [shortest.route_is_too_long]
  claim terminates
  claim succeeds
    == (request.width_cm > 0
      and request.old_before.is_valid()
      and @depths.has(request.entrance)
      and berths.all(berth => @depths.has(berth)))
  claim if succeeds {
    disc = Footprint(request.width_cm, @cell_cm)
    start = center_of(request.entrance)
    result.size == berths.size and every i, answer in result {
      promises.is_right(answer, @depths, disc, start, center_of(berths[i]), request.old_before)
    }
  }

  claim if fails :invalid_width { request.width_cm < 1 }
  claim if fails :invalid_date { not request.old_before.is_valid() }
  claim if fails :entrance_off_chart { not @depths.has(request.entrance) }
  claim if fails :berth_off_chart(index) {
    berths.find_where(berth => not @depths.has(berth)) == index
  }

  if request.refusal(berths, @depths) is some(reason) { fail reason }
  vessel = Footprint(request.width_cm, @cell_cm)
  passage.find_all(@depths, vessel, request.entrance, berths, request.old_before)
}

// Returns, for each berth in order, what to dredge for a route that's `depth_cm` deep, without
// cutting a protected cell. Each berth is planned on its own, and the chart isn't changed.
export fn Chart.dredging_plans(
  self,
  request: Request,
  berths: [Cell],
  depth_cm: i32,
  protected_cells: [Cell],
) -> List<DredgingAnswer> fails DredgingError {
  claim never panics except [cheapest.cost_is_too_great]
  claim terminates
  claim succeeds
    == (request.width_cm > 0
      and request.old_before.is_valid()
      and @depths.has(request.entrance)
      and berths.all(berth => @depths.has(berth))
      and depth_cm > i32.min_value()
      and protected_cells.all(cell => @depths.has(cell)))
  claim if succeeds {
    disc = Footprint(request.width_cm, @cell_cm)
    asked = Job { depths: @depths, vessel: disc, depth_cm, protected: protected_cells }
    start = center_of(request.entrance)
    result.size == berths.size and every i, answer in result {
      plan_promises.is_right(
        answer,
        asked,
        @cell_cm,
        start,
        center_of(berths[i]),
        request.old_before,
      )
    }
  }

  claim if fails :invalid_request(reason) {
    match reason {
      :invalid_width => request.width_cm < 1
      :invalid_date => not request.old_before.is_valid()
      :entrance_off_chart => not @depths.has(request.entrance)
      :berth_off_chart(index) => berths.find_where(berth => not @depths.has(berth)) == index
    }
  }

  claim if fails :invalid_depth { depth_cm == i32.min_value() }
  claim if fails :protected_off_chart(index) {
    protected_cells.find_where(cell => not @depths.has(cell)) == index
  }

  if request.refusal(berths, @depths) is some(reason) { fail :invalid_request(reason) }
  if depth_cm == grid.impassable { fail :invalid_depth }
  if protected_cells.find_where(cell => not @depths.has(cell)) is some(index) {
    fail :protected_off_chart(index)
  }

  vessel = Footprint(request.width_cm, @cell_cm)
  job = Job { depths: @depths, vessel, depth_cm, protected: protected_cells }
  dredging.plan_all(job, @cell_cm, request.entrance, berths, request.old_before)
}

fn Request.refusal(self, berths: [Cell], depths: Grid) -> RequestError? {
  if @width_cm < 1 { return :invalid_width }
  if not @old_before.is_valid() { return :invalid_date }
  if not depths.has(@entrance) { return :entrance_off_chart }
  if berths.find_where(berth => not depths.has(berth)) is some(index) {
    return :berth_off_chart(index)
  }

  none
}

pub spec fn Chart.has_shape_of(self, other: Chart) -> Bool {
  @cell_cm == other.cell_cm
    and @depths.columns == other.depths.columns
    and @depths.rows == other.depths.rows
}

// A chart's depths, from which every answer comes, depend only on which surveys are in force. So
// neither their order nor a survey that was withdrawn leaves any trace.
pub proof fn history_leaves_no_trace(a: Chart, b: Chart) {
  require a.has_shape_of(b)
  require every survey in a.surveys { b.surveys.has(survey) }
  require every survey in b.surveys { a.surveys.has(survey) }

  claim identical(a.depths, b.depths)

  grid.same_cells_same_grid(a.depths, b.depths)
}

// `never_added` is any chart that has just the other surveys, however it came by them.
pub fn withdrawing_is_never_adding(take chart: Chart, survey_id: Int, never_added: Chart) -> Bool {
  proved require chart.has_shape_of(never_added)
  proved require never_added.surveys == chart.surveys.filter(survey => survey.id != survey_id)

  claim result

  _ = chart.withdraw(survey_id)
  proof history_leaves_no_trace(chart, never_added)
  chart == never_added
}
