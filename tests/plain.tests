// A plain model of a whole chart, from its surveys to its answers, written from the rules that the
// owner gave. It shares no code with the library, and measures in whole half centimeters.

import ../grid { Cell, Sounding }
import ../survey { Reading, Survey }

// An x and a y, in half cells.
pub type Point = (Int, Int)

pub const steps: List<Point> = [
  (2, 0),
  (-2, 0),
  (0, 2),
  (0, -2),
  (1, 1),
  (1, -1),
  (-1, 1),
  (-1, -1),
]

pub fn length(step: Point) -> Int {
  if step.0 == 0 or step.1 == 0 { 99 } else { 70 }
}

pub fn center(cell: Cell) -> Point { (2 * cell.column + 1, 2 * cell.row + 1) }

// Lays the readings from the least to the most important, each over the last.
pub fn soundings(surveys: [Survey]) -> Map<Cell, Sounding> {
  var laid = List<(Cell, Sounding)>()
  for survey in surveys {
    for reading in survey.readings {
      sounding = Sounding { survey_id: survey.id, date: survey.date, depth_cm: reading.depth_cm }
      laid.push((reading.cell, sounding))
    }
  }

  laid.sort_by(((_, shown)) => {
    (shown.date.year, shown.date.month, shown.date.day, -shown.depth_cm, -shown.survey_id)
  })

  var governing = Map<Cell, Sounding>()
  for (cell, sounding) in laid { governing[cell] = sounding }
  governing
}

// The survey as its file would be rewritten.
pub fn corrected(survey: Survey, amount_cm: Int) -> Survey {
  readings = survey.readings.map(reading => {
    Reading { cell: reading.cell, depth_cm: i32(amount_cm + reading.depth_cm) }
  })

  Survey { id: survey.id, date: survey.date, readings }
}

pub data Waters { shown: Map<Cell, Sounding>, cell_cm: Int, width_cm: Int }

// The cells under a vessel, by row and then column, with any that are beyond the chart's edge.
pub fn Waters.under(self, point: Point) -> List<Cell> {
  reach = @width_cm / (2 * @cell_cm) + 1
  var cells = List<Cell>()
  for row in point.1 / 2 - reach..=point.1 / 2 + reach {
    for column in point.0 / 2 - reach..=point.0 / 2 + reach {
      across = @cell_cm * (point.0 - point.0.clamp(2 * column, 2 * column + 2))
      along = @cell_cm * (point.1 - point.1.clamp(2 * row, 2 * row + 2))
      if across * across + along * along < @width_cm * @width_cm {
        cells.push(Cell { column: i32(column), row: i32(row) })
      }
    }
  }

  cells
}

// Returns none if a cell under the vessel is unsurveyed.
pub fn Waters.depth_at(self, point: Point) -> Int? {
  var least = Int.max_value()
  for cell in @under(point) { least = min(least, (try @shown.get(cell)).depth_cm) }
  least
}

// The depth at each center and corner where the vessel fits.
pub fn Waters.depths(self) -> Map<Point, Int> {
  var depths = Map<Point, Int>()
  for cell, _ in @shown {
    for point in [center(cell), (2 * cell.column, 2 * cell.row)] {
      if @depth_at(point) is some(depth) { depths[point] = depth }
    }
  }

  depths
}

// How far each point is from `start`, by routes that are at least `depth` deep. It shortens routes
// until none gets any shorter.
pub fn distances(depths: Map<Point, Int>, start: Point, depth: Int) -> Map<Point, Int> {
  var known = Map<Point, Int>(), offers = Deque<(Point, Int)>()
  offers.push_back((start, 0))
  while offers.pop_front() is some((point, distance)) {
    here = depths.get(point) else continue
    if here < depth or (known.get(point) is some(best) and best <= distance) { continue }
    known[point] = distance
    for step in steps {
      offers.push_back(((point.0 + step.0, point.1 + step.1), distance + length(step)))
    }
  }

  known
}

pub data Dredger { waters: Waters, depth_cm: Int, protected: List<Cell> }

pub fn Dredger.cut(self, cell: Cell) -> Int { max(0, @depth_cm - @waters.shown[cell].depth_cm) }

fn Dredger.may_cross(self, cell: Cell) -> Bool {
  @waters.shown.has(cell) and (@cut(cell) == 0 or not @protected.has(cell))
}

// Work, and then length.
pub type Cost = (Int, Int)

pub fn Dredger.cost_after(self, cost: Cost, from: Point, step: Point) -> Cost? {
  under = @waters.under((from.0 + step.0, from.1 + step.1))
  if not under.all(cell => @may_cross(cell)) { return none }
  before = @waters.under(from)
  met = under.filter(cell => not before.has(cell))
  (cost.0 + met.sum(cell => @cut(cell)), cost.1 + length(step))
}

// The least cost of a route to each point. It improves routes until none gets any better.
pub fn Dredger.costs(self, start: Point) -> Map<Point, Cost> {
  var known = Map<Point, Cost>(), changed = Set.of([start])
  if not @waters.under(start).all(cell => @may_cross(cell)) { return known }
  known[start] = (@waters.under(start).sum(cell => @cut(cell)), 0)
  while not changed.is_empty() {
    for from in replace(edit changed, Set()) {
      for step in steps {
        to = (from.0 + step.0, from.1 + step.1)
        cost = @cost_after(known[from], from, step) else continue
        if known.get(to) is some(best) and best <= cost { continue }
        known[to] = cost
        changed.add(to)
      }
    }
  }

  known
}

// Numbers the cells to be cut as the vessel meets them, and then has each take the lowest number
// beside it, until none changes.
pub fn Dredger.shoals(self, route: [Point]) -> List<List<Cell>> {
  under = Set.of(route.flat_map(point => @waters.under(point))).keys()
  cells = under.filter(cell => @cut(cell) > 0)
  var numbers = List.filled_by(cells.size, i => i), is_changed = true
  while replace(edit is_changed, false) {
    for i, a in cells {
      for j, b in cells {
        if numbers[j] < numbers[i]
            and max((a.column - b.column).abs(), (a.row - b.row).abs()) == 1 {
          numbers[i] = numbers[j]
          is_changed = true
        }
      }
    }
  }

  var shoals = Map<Int, List<Cell>>()
  for i, cell in cells { shoals.get_or_insert(numbers[i], []).push(cell) }
  shoals.values().map(shoal => shoal.sorted_by(cell => (cell.row, cell.column)))
}

pub fn Dredger.volume_m3(self, cells: [Cell]) -> i128 {
  (i128(cells.sum(cell => @cut(cell))) * @waters.cell_cm * @waters.cell_cm + 999_999) / 1_000_000
}
