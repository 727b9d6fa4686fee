// A plain model of a whole chart, from its surveys to its answers, written from SPEC.md and
// NOTES.md. It shares no code with the library, and measures in whole half centimeters.

import ../grid { Cell, Sounding }
import ../survey { Survey }

// An x and a y, in half cells.
pub type Point = (Int, Int)

pub const steps: List<Point> = [
  (2, 0),
  (-2, 0),
  (0, 2),
  (0, -2),
  (1, 1),
  (1, -1),
  (-1, 1),
  (-1, -1),
]

pub fn length(step: Point) -> Int {
  if step.0 == 0 or step.1 == 0 { 99 } else { 70 }
}

pub fn center(cell: Cell) -> Point { (2 * cell.column + 1, 2 * cell.row + 1) }

// Lays the readings from the least to the most important, each over the last.
pub fn soundings(surveys: [Survey]) -> Map<Cell, Sounding> {
  var laid = List<(Cell, Sounding)>()
  for survey in surveys {
    for reading in survey.readings {
      sounding = Sounding { survey_id: survey.id, date: survey.date, depth_cm: reading.depth_cm }
      laid.push((reading.cell, sounding))
    }
  }

  laid.sort_by(((_, shown)) => {
    (shown.date.year, shown.date.month, shown.date.day, -shown.depth_cm, -shown.survey_id)
  })

  var governing = Map<Cell, Sounding>()
  for (cell, sounding) in laid { governing[cell] = sounding }
  governing
}

pub data Waters { shown: Map<Cell, Sounding>, cell_cm: Int, width_cm: Int }

// The cells under a vessel, by row and then column, with any that are beyond the chart's edge.
pub fn Waters.under(self, point: Point) -> List<Cell> {
  reach = @width_cm / (2 * @cell_cm) + 1
  var cells = List<Cell>()
  for row in point.1 / 2 - reach..=point.1 / 2 + reach {
    for column in point.0 / 2 - reach..=point.0 / 2 + reach {
      across = @cell_cm * (point.0 - point.0.clamp(2 * column, 2 * column + 2))
      along = @cell_cm * (point.1 - point.1.clamp(2 * row, 2 * row + 2))
      if across * across + along * along < @width_cm * @width_cm {
        cells.push(Cell { column: i32(column), row: i32(row) })
      }
    }
  }

  cells
}

// Returns none if a cell under the vessel is unsurveyed.
pub fn Waters.depth_at(self, point: Point) -> Int? {
  var least = Int.max_value()
  for cell in @under(point) { least = min(least, (try @shown.get(cell)).depth_cm) }
  least
}

// The depth at each center and corner where the vessel fits.
pub fn Waters.depths(self) -> Map<Point, Int> {
  var depths = Map<Point, Int>()
  for cell, _ in @shown {
    for point in [center(cell), (2 * cell.column, 2 * cell.row)] {
      if @depth_at(point) is some(depth) { depths[point] = depth }
    }
  }

  depths
}

// How far each point is from `start`, by routes that are at least `depth` deep. It shortens routes
// until none gets any shorter.
pub fn distances(depths: Map<Point, Int>, start: Point, depth: Int) -> Map<Point, Int> {
  var known = Map<Point, Int>(), offers = Deque<(Point, Int)>()
  offers.push_back((start, 0))
  while offers.pop_front() is some((point, distance)) {
    here = depths.get(point) else continue
    if here < depth or (known.get(point) is some(best) and best <= distance) { continue }
    known[point] = distance
    for step in steps {
      offers.push_back(((point.0 + step.0, point.1 + step.1), distance + length(step)))
    }
  }

  known
}
