// Adds, corrects and withdraws random surveys, and compares what the exports say with the plain
// model.

import random
import ../grid { Cell, Date }
import ../harbor { Chart, Request }
import ../passage { Answer, Passage }
import ../survey { OldSurvey, Reading, Survey }
import ./plain { Point, Waters, center }

data Harbor { columns: Int, rows: Int, cell_cm: Int }

// A harbor is squarish, or a long channel either way.
fn random_harbor(edit rng: random.Rng) -> Harbor {
  (columns, rows) = [(28, 28), (130, 6), (6, 130)][rng.below(3)]
  Harbor {
    columns: columns - rng.below(columns / 2),
    rows: rows - rng.below(rows / 2),
    cell_cm: [1, 7, 100, 333, 2500, 100_000_000][rng.below(6)],
  }
}

fn Harbor.random_cell(self, edit rng: random.Rng) -> Cell {
  Cell { column: i32(rng.below(@columns)), row: i32(rng.below(@rows)) }
}

// There are only eight, so they often tie.
fn random_date(edit rng: random.Rng) -> Date {
  Date { year: u16(2020 + rng.below(2)), month: u8(1 + rng.below(2)), day: u8(1 + rng.below(2)) }
}

// A survey covers the harbor or a patch of it. It misses some cells, and reads others twice.
fn Harbor.random_survey(self, edit rng: random.Rng, id: Int) -> Survey {
  is_whole = rng.below(3) == 0
  (a, b) = (@random_cell(edit rng), @random_cell(edit rng))
  hole_rarity = [3, 30, 1000][rng.below(3)]
  shoal_rarity = [2, 10, 100][rng.below(3)]
  bed = 100 * rng.below(4)
  var readings = List<Reading>()
  for row in 0..@rows {
    for column in 0..@columns {
      is_in_patch =
        (column - a.column) * (column - b.column) <= 0 and (row - a.row) * (row - b.row) <= 0
      if not (is_whole or is_in_patch) or rng.below(hole_rarity) == 0 { continue }
      for _ in 0..1 + rng.below(2) {
        depth = if rng.below(shoal_rarity) == 0 { bed - 100 * rng.below(3) } else { bed }
        readings.push(Reading {
          cell: Cell { column: i32(column), row: i32(row) },
          depth_cm: i32(depth),
        })
      }
    }
  }

  rng.shuffle(edit readings)
  Survey { id, date: random_date(edit rng), readings }
}

// Returns the chart, and the surveys that it should have.
fn Harbor.random_history(self, edit rng: random.Rng) -> (Chart, List<Survey>) {
  var chart = Chart.new(i32(@columns), i32(@rows), i32(@cell_cm)), kept = List<Survey>()
  for _ in 0..12 {
    id = rng.below(8) - 2
    if kept.any(held => held.id == id) {
      expect chart.withdraw(id)
      kept.retain(held => held.id != id)
    } else {
      survey = @random_survey(edit rng, id)
      chart.add(survey)
      kept.push(survey)
    }

    // Whole meters keep ties between surveys common.
    if not kept.is_empty() and rng.below(3) == 0 {
      edit survey = kept[rng.below(kept.size)]
      amount_cm = 100 * (rng.below(5) - 2)
      chart.correct(survey.id, i32(amount_cm))
      survey = plain.corrected(survey, amount_cm)
    }
  }

  (chart, kept)
}

// What the model knows of a request.
pub data Plan { waters: Waters, depths: Map<Point, Int>, start: Point, old_before: Date }

fn Plan.expect_right(self, answer: Answer, goal: Point) {
  match answer {
    :entrance_blocked => expect not @depths.has(@start)
    :berth_blocked => expect @depths.has(@start) and not @depths.has(goal)
    :unreachable => {
      expect @depths.has(@start) and @depths.has(goal)
      expect not plain.distances(@depths, @start, Int.min_value()).has(goal)
    }
    :found(found) => {
      route = found.route.map(point => (point.x, point.y))
      expect route.first() == @start and route.last() == goal
      expect route.map(point => @depths[point]).min() == Int(found.depth_cm)
      @expect_shortest(route, found.depth_cm)
      @expect_limit(route, found)
      @expect_old_surveys(route, found.old_surveys)
    }
  }
}

fn Plan.expect_shortest(self, route: [Point], depth: Int) {
  distances = plain.distances(@depths, @start, depth)
  for i in 1..route.size {
    (from, to) = (route[i - 1], route[i])
    step = (to.0 - from.0, to.1 - from.1)
    expect plain.steps.has(step) and distances[to] == distances[from] + plain.length(step)

    // Followed back from the berth, it holds its course for as long as that costs no distance.
    onward = (from.0 - step.0, from.1 - step.1)
    if distances.get(onward) == distances[from] - plain.length(step) {
      expect route[i - 2] == onward
    }
  }
}

fn Plan.expect_limit(self, route: [Point], found: Passage) {
  goal = route[route.size - 1]
  expect not plain.distances(@depths, @start, found.depth_cm + 1).has(goal)

  under = Set.of(route.flat_map(point => @waters.under(point))).keys()
  shallowest = under.filter(cell => @waters.shown[cell].depth_cm == found.depth_cm)
  index = shallowest.find(found.limiting_cell) else panic("the cell isn't one of the shallowest")
  expect @dredging_deepens(shallowest[index..], goal, found.depth_cm)
  expect not @dredging_deepens(shallowest[index + 1..], goal, found.depth_cm)
}

// Takes a centimeter off each of these cells, and looks for a route that's deeper than `depth`.
fn Plan.dredging_deepens(self, cells: [Cell], goal: Point, depth: Int) -> Bool {
  var dredged = copy @waters
  for cell in cells { dredged.shown[cell].depth_cm += 1 }
  plain.distances(dredged.depths(), @start, depth + 1).has(goal)
}

pub fn Plan.expect_old_surveys(self, route: [Point], listed: [OldSurvey]) {
  under = route.flat_map(point => @waters.under(point)).map(cell => @waters.shown[cell])
  expected = under
    .filter(shown => day_number(shown.date) < day_number(@old_before))
    .map(shown => (day_number(shown.date), shown.survey_id))
  expect listed.map(survey => (day_number(survey.date), survey.id))
    == Set.of(expected).keys().sorted()
}

fn day_number(date: Date) -> Int { 10_000 * Int(date.year) + 100 * Int(date.month) + date.day }

// Usually picks a cell where the vessel fits, or few requests would get as far as a search.
fn Harbor.random_end(self, edit rng: random.Rng, depths: Map<Point, Int>) -> Cell {
  for _ in 0..6 {
    cell = @random_cell(edit rng)
    if depths.has(center(cell)) { return cell }
  }

  @random_cell(edit rng)
}

pub data Case { chart: Chart, request: Request, berths: List<Cell>, model: Plan }

// Makes a chart, whose cells it compares with the model's, and a request to put to it.
pub fn random_case(edit rng: random.Rng) -> Case {
  harbor = random_harbor(edit rng)
  (chart, kept) = harbor.random_history(edit rng)
  shown = plain.soundings(kept)
  for row in -1..=harbor.rows {
    for column in -1..=harbor.columns {
      cell = Cell { column: i32(column), row: i32(row) }
      expect chart.sounding(cell) == shown.get(cell)
    }
  }

  // Widths at which the rim just touches a cell are common, and so are those a centimeter wider.
  span = harbor.cell_cm * (1 + rng.below(min(harbor.columns, harbor.rows) / 3 + 1))
  width_cm = [span, span + 1, 1 + rng.below(span)][rng.below(3)]
  waters = Waters { shown, cell_cm: harbor.cell_cm, width_cm }
  depths = waters.depths()
  entrance = harbor.random_end(edit rng, depths)
  var berths = List<Cell>()
  for _ in 0..3 { berths.push(harbor.random_end(edit rng, depths)) }

  old_before = random_date(edit rng)
  request = Request { entrance, width_cm: i32(width_cm), old_before }
  model = Plan { waters, depths, start: center(entrance), old_before }
  Case { chart, request, berths, model }
}

// Returns the answers, once they've been compared.
fn compare_with_the_model(seed: u32) -> List<Answer> {
  var rng = random.new(seed)
  case = random_case(edit rng)
  answers = case.chart.passages(case.request, case.berths)
  expect answers.size == case.berths.size
  for i, berth in case.berths { case.model.expect_right(answers[i], center(berth)) }
  answers
}

test "after adds, corrections and withdrawals, each kind of answer agrees with the model" {
  set_time_limit(120s)
  var answers = List<Answer>()
  for seed in 0..150 { answers.append(compare_with_the_model(u32(seed))) }

  expect answers.has(:entrance_blocked)
    and answers.has(:berth_blocked)
    and answers.has(:unreachable)
  expect answers.count(answer => answer is :found(_)) > answers.size / 3
  expect answers.any(answer => answer is :found(found) and found.route.size > 80)
  expect answers.any(answer => answer is :found(found) and found.old_surveys.size > 2)
}

test "so do the answers after any other history" (seed: u32) {
  set_time_limit(120s)
  _ = compare_with_the_model(seed)
}
